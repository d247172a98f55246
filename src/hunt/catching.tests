import ../testing/hunts { pass_ticks }

test "a pounce catches a beetle where it is on landing, up to the edge of the paws" {
  (right, is_catch) = each((-731, false), (-730, true), (170, true), (171, false))
  var hunt = hunt_for([beetle_at(:darkling, right, 2200)])
  expect hunt.pounce().is_catch == is_catch
  expect hunt.supper.size == if is_catch { 1 } else { 0 }
}

test "of two beetles under the paws, the nearer is caught and the other bolts" {
  var hunt = hunt_for([beetle_at(:darkling, -280, 2300), beetle_at(:scarab, -448, 2200)])
  expect hunt.pounce().others.size == 1
  pass_ticks(edit hunt, reveal_ticks)
  hunt.carry_on()
  expect hunt.supper == [:scarab] and hunt.bolting() == [true, false]
  expect hunt.prey[0].beetle.pose.place.distance(hunt.fox.pose.place) == 100
}

test "of two beetles in the very same place, only one is caught" {
  var hunt = hunt_for([beetle_at(:darkling, -280, 2200), beetle_at(:scarab, -448, 2200)])
  _ = hunt.pounce()
  pass_ticks(edit hunt, reveal_ticks)
  hunt.carry_on()
  expect hunt.supper == [:darkling] and hunt.prey[0].beetle.pose.place == hunt.fox.pose.place
}

test "going on from the trails keeps the other beetles and their readings" {
  (right, survivors) = each((-448, 2), (1000, 3))
  var hunt = hunt_for([
    beetle_at(:darkling, -4000, 0),
    beetle_at(:scarab, right, 2200),
    beetle_at(:tiger, 0, 0),
  ])
  _ = hunt.pounce()
  pass_ticks(edit hunt, reveal_ticks)
  kept = hunt.prey.filter(each => not hunt.supper.has(each.beetle.kind))
  hunt.carry_on()
  expect hunt.phase is :hunting and hunt.scratches().size == survivors
  expect hunt.prey[..survivors].map(each => each.beetle) == kept.map(each => each.beetle)
  expect hunt.scratches() == kept.filter_map(each => each.last_scratch)
}

test "a catch is replaced, and wakes the next kind" {
  var hunt = hunt_for([beetle_at(:darkling, -280, 2200)])
  _ = hunt.pounce()
  pass_ticks(edit hunt, reveal_ticks)
  hunt.carry_on()
  expect hunt.prey.map(each => each.beetle.kind) == [:darkling, :scarab]
  expect hunt.bolting() == [false, false]
}

test "a leap that begins before dawn still counts" {
  var hunt = hunt_for([beetle_at(:darkling, -280, 2200)])
  hunt.ticks_to_dawn = each(1, 28)
  expect hunt.pounce().is_catch
  pass_ticks(edit hunt, reveal_ticks)
  hunt.carry_on()
  expect hunt.phase is :over and hunt.bites() == 1 and hunt.pounces == 1
}
