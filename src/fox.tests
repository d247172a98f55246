fn fox_at(x: sand.X) -> Fox {
  Fox(Pose { place: Place { x, y: 1000 }, heading: sand.east })
}

fn Fox.wait(edit self, ticks: Size) {
  for _ in 0..ticks { expect @tick() is none }
}

test "the sooner a step follows the last, the farther it carries" {
  (rest, reach) = each((3, 4550), (6, 3200), (9, 1850), (10, 1400), (500, 1400))
  var fox = fox_at(1000)
  expect fox.step() == Footstep { place: Place { x: 1300, y: 1000 }, reach: 1400 }
  fox.wait(rest)
  expect fox.step() == Footstep { place: Place { x: 1600, y: 1000 }, reach }
}

test "a held key can't outrun the fox's legs" {
  var fox = fox_at(1000)
  _ = fox.step()
  fox.wait(2)
  expect fox.step() is none and fox.pose.place.x == 1300
}

test "the fox doesn't step off the sand" {
  var fox = fox_at(9800)
  expect fox.step() is none and fox.pose.place.x == 9800
}

test "the fox is still a moment after its last step, and can turn without stirring" {
  var fox = fox_at(1000)
  _ = fox.step()
  fox.wait(still_ticks - 1)
  expect not fox.is_still()
  fox.wait(1)
  fox.turn(:left)
  expect fox.is_still() and fox.pose.heading == 23
}

test "a leap takes its time, can't be steered, and lands with a thump" {
  leap = each(Leap.all)
  var fox = fox_at(1000)
  fox.choose_leap(leap)
  fox.pounce()
  for _ in 1..leap.ticks {
    fox.turn(:right)
    fox.choose_leap(:short)
    fox.pounce()
    expect fox.step() is none and fox.tick() is none
  }

  place = Place { x: 1000 + leap.length, y: 1000 }
  expect fox.tick() == Footstep { place, reach: 3000, is_landing: true }
  expect fox.pose == Pose { place, heading: sand.east } and fox.leap == leap
}

test "a leap stops short at the edge" {
  expect fox_at(9000).landing_place() == Place { x: 9990, y: 1000 }
  expect fox_at(9999).landing_place() == Place { x: 9999, y: 1000 }
}

test "every leap lands where it was aimed" (pose: Pose, leap: Leap) {
  var fox = Fox(pose)
  fox.choose_leap(leap)
  aim = fox.landing_place()
  fox.pounce()
  fox.wait(leap.ticks - 1)
  expect fox.tick()?.place == aim
}
