import ../testing/hunts { pass_ticks }

test "the night lasts three minutes, and nothing moves after it" {
  var hunt = Hunt(1)
  pass_ticks(edit hunt, 3599)
  expect hunt.phase is :hunting
  pass_ticks(edit hunt, 1)
  hunt.make(:pounce)
  hunt.carry_on()
  expect hunt.phase is :over and hunt.fox.flight is none
}

test "a full belly ends the night early" {
  var hunt = one_bite_short()
  expect not hunt.is_belly_full()
  _ = hunt.pounce()
  pass_ticks(edit hunt, reveal_ticks)
  hunt.carry_on()
  expect hunt.phase is :over and hunt.is_belly_full()
}

test "a leap that the edge cuts short earns as much as a whole one" {
  var hunt = hunt_for([beetle_at(:darkling, -360, 3700)])
  hunt.fox = Fox(Pose { place: Place { x: 5000, y: 1600 }, heading: sand.north })
  hunt.make(:choose(:long))
  expect hunt.pounce().points == 20 and hunt.fox.pose.place.y == 0 and hunt.score == 20
}

test "the seconds to spare are those on the clock once the fox has landed" {
  (ticks_left, seconds) = each((-5, 0), (0, 0), (1, 1), (20, 1), (21, 2), (1860, 93))
  var hunt = one_bite_short()
  hunt.ticks_to_dawn = ticks_left + 28
  _ = hunt.pounce()
  expect hunt.score == 15 + seconds
  pass_ticks(edit hunt, reveal_ticks)
  hunt.carry_on()
  pass_ticks(edit hunt, 100)
  expect hunt.score == 15 + seconds and hunt.seconds_to_dawn() == seconds
}
