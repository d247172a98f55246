import ../testing/hunts { pass_ticks }

test "a quiet step scares only what's close, and a hurried one scares more" {
  var hunt = hunt_for([
    beetle_at(:darkling, 0, 1700),
    beetle_at(:scarab, 0, 1701),
    beetle_at(:tiger, 4600, 600),
  ])
  hunt.make(:step)
  expect hunt.bolting() == [true, false, false]
  pass_ticks(edit hunt, 3)
  hunt.make(:step)
  expect hunt.bolting() == [true, true, false]
  expect hunt.ripples.map(each => each.footstep.reach) == [1400, 4550]

  pass_ticks(edit hunt, 24)
  expect hunt.scratches().map(each => each.is_scurry) == [true, true, false]
  expect hunt.ripples.is_empty()
}

test "the night isn't silent until a step's ripple is gone" {
  var hunt = Hunt(1)
  hunt.make(:step)
  pass_ticks(edit hunt, ripple_ticks - 1)
  expect not hunt.is_silent()
  pass_ticks(edit hunt, 1)
  expect hunt.is_silent()
}

test "a beetle digs right under a fox that only turns" {
  var hunt = hunt_for([beetle_at(:darkling, -500, 0)])
  for _ in 0..100 {
    hunt.make(:turn(:left))
    hunt.tick()
    expect hunt.bolting() == [false]
  }
}

test "a landing scares only what it reaches" {
  var hunt = hunt_for([beetle_at(:darkling, 2720, 2200), beetle_at(:scarab, 2553, 2200)])
  _ = hunt.pounce()
  expect hunt.bolting() == [true, false]
}

test "a landing scares every beetle that it reaches, even one that's already bolting" {
  var hunt = hunt_for([
    beetle_at(:darkling, 0, 1000),
    beetle_at(:scarab, -2000, 2500),
    beetle_at(:tiger, 2000, 2500),
  ])
  hunt.make(:step)
  expect hunt.bolting() == [true, false, false]
  _ = hunt.pounce()
  expect hunt.prey.map(each => each.beetle.bolt_ticks_left) == [30, 30, 30]
}

test "the fox rests during the trails, but a beetle that it scared has its whole bolt to run" {
  var hunt = hunt_for([beetle_at(:darkling, 2000, 2200)])
  _ = hunt.pounce()
  pass_ticks(edit hunt, 100)
  hunt.carry_on()
  expect hunt.fox.is_still() and hunt.prey[0].beetle.bolt_ticks_left == 30
}

test "a bolt covers 1.8 m on every night" {
  start = beetle_at(each(Kind.all), 1000, 300)
  var hunt = hunt_for([start], each(Night.all))
  hunt.make(:step)
  while hunt.bolting() == [true] { hunt.tick() }
  expect hunt.prey[0].beetle.pose.place.distance(start.pose.place) == 1800
}

test "a beetle that's scared near the edge doesn't run back to the fox" {
  var hunt = hunt_for([beetle_at(:darkling, -280, 3700)])
  _ = hunt.pounce()
  paws = hunt.fox.pose.place
  expect hunt.prey[0].beetle.pose.place.distance(paws) == 1500
  pass_ticks(edit hunt, reveal_ticks)
  hunt.carry_on()
  pass_ticks(edit hunt, 30)
  expect hunt.prey[0].beetle.pose.place.distance(paws) > 1500
}
