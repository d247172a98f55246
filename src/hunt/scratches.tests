import ../testing/hunts { pass_ticks }

test "a scratch is heard from where the beetle is as it scratches" {
  var hunt = hunt_for([beetle_at(:darkling, -240, 3000)])
  pass_ticks(edit hunt, 23)
  expect hunt.scratches().is_empty()
  pass_ticks(edit hunt, 1)
  reading = hunt.scratches()[0].reading
  expect reading.strength() == 50 and reading.left == reading.right
}

test "two beetles that scratch at once are both heard" {
  var hunt = hunt_for([beetle_at(:darkling, -4000, 3000), beetle_at(:tiger, 0, 3000)])
  pass_ticks(edit hunt, 168)
  heard = hunt.scratches().map(each => (each.kind, each.age_ms, each.reading.right_lead_ms() > 0))
  expect heard == [(:darkling, 0, false), (:tiger, 0, true)]
}

test "a fox that keeps still can compare scratches, and one that turns can't" {
  var hunt = hunt_for([beetle_at(:darkling, -480, 3000)])
  pass_ticks(edit hunt, 24 * 5)
  expect hunt.scratches()[0].history.map(each => each.right_lead_ms()) == [0, 28, 52]
  hunt.make(:turn(:right))
  pass_ticks(edit hunt, 24)
  expect hunt.scratches()[0].history.is_empty()
}

test "each night adds 0.04 m/s to a calm beetle's speed, and it scratches as often as ever" {
  habits: List<(Kind, Int, Size)> = [(:darkling, 200, 24), (:scarab, 320, 27), (:tiger, 440, 21)]
  (kind, speed, scratch_ticks) = each(habits)
  nights_before = each(0..5)
  start = beetle_at(kind, -4000, 0)
  var hunt = hunt_for([start], Night.all[nights_before])
  pass_ticks(edit hunt, 20)
  expect hunt.prey[0].beetle.pose.place.distance(start.pose.place) == speed + 40 * nights_before
  for tick in 21..200 {
    hunt.tick()
    expect hunt.scratches().any(scratch => scratch.age_ms == 0) == (tick % scratch_ticks == 0)
  }
}
