expect direction(east) == Direction { x: 1000, y: 0 }
expect direction(north) == Direction { x: 0, y: -1000 }
expect direction(2) == Direction { x: 866, y: 500 }

expect turned(east, -1) == 23 and turned(23, 1) == east

expect Place { x: 0, y: 0 }.distance(Place { x: 300, y: 400 }) == 500
expect Place { x: 0, y: 0 }.distance(Place { x: width - 1, y: height - 1 }) == 12_558

test "nothing lies ahead at the edge of the sand" {
  place = Place { x: 100, y: 100 }
  expect Pose { place, heading: west }.ahead(100) == Place { x: 0, y: 100 }
  expect Pose { place, heading: each(west, north) }.ahead(101) is none
}

test "east is on the right when facing north, and on the left when facing south" {
  target = Place { x: middle.x + 5, y: middle.y }
  expect Pose { place: middle, heading: north }.right_offset(target) == 5000
  expect Pose { place: middle, heading: south }.right_offset(target) == -5000
}

test "the heading to a place ahead is the heading that led there" {
  heading = each(0..heading_count)
  target = Pose { place: middle, heading }.ahead(2000) else panic("it's on the sand")
  expect middle.heading_to(target) == heading
  expect 1998 <= middle.distance(target) <= 2001
}
