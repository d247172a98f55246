const facing_north = Pose { place: sand.middle, heading: sand.north }

fn heard_from(right: Int, ahead: Int) -> Reading {
  hear(facing_north, Place { x: sand.middle.x + right, y: sand.middle.y - ahead })
}

test "a scratch in line with the nose reaches both ears alike, from in front or behind" {
  pulse = Pulse { strength: 50, lag_ms: 0 }
  expect heard_from(0, each(3000, -3000)) == Reading { left: pulse, right: pulse }
}

test "a scratch to one side reaches the other ear late and faint" {
  (near, far) = (Pulse { strength: 50, lag_ms: 0 }, Pulse { strength: 20, lag_ms: 360 })
  expect heard_from(3000, 0) == Reading { left: far, right: near }
  expect heard_from(-3000, 0) == Reading { left: near, right: far }
}

test "a scratch underfoot fills both meters" {
  pulse = Pulse { strength: 100, lag_ms: 0 }
  expect heard_from(0, 0) == Reading { left: pulse, right: pulse }
}

test "a scratch in the opposite corner still reaches both ears" {
  listener = Pose { place: Place { x: 0, y: 0 }, heading: each(0..sand.heading_count) }
  reading = hear(listener, Place { x: sand.width - 1, y: sand.height - 1 })
  expect reading.strength() == 5 and min(reading.left.strength, reading.right.strength) >= 2
}

// How far to the right of the fox's spine a sound is, by trigonometry.
fn true_degrees(listener: Pose, source: Place) -> F64 {
  bearing = F64(source.y - listener.place.y).atan2(F64(source.x - listener.place.x))
  (bearing - F64(listener.heading * 15).to_radians()).sin().asin().to_degrees()
}

test "the lag follows the true angle" (listener: Pose, source: Place) {
  if listener.place == source { return }
  degrees = true_degrees(listener, source)

  // The slant is off by 4.1 degrees at most, and is then rounded up.
  expect (F64(hear(listener, source).right_lead_ms()) / 4.0 - degrees).abs() < 5.1
}

test "all over the sand, both strengths follow the true distance and angle" {
  listener = Pose { place: Place { x: 3010, y: 2490 }, heading: each(0..sand.heading_count) }
  for x in 0..sand.width by 250 {
    for y in 0..sand.height by 250 {
      meters = F64(x - listener.place.x).hypot(F64(y - listener.place.y)) / 1000.0
      degrees = true_degrees(listener, Place { x, y })
      Reading { left, right } = hear(listener, Place { x, y })

      // A heading's whole numbers put the spine up to 0.01 degrees from where trigonometry has it.
      if degrees.abs() > 0.01 { expect (right.strength > left.strength) == (degrees > 0.0) }
      (near, far) = if right.strength > left.strength { (right, left) } else { (left, right) }
      expect F64(near.strength) == (900.0 / (9.0 + meters * meters)).floor()

      // The slant is within 5.1 degrees, as above, and the strength is rounded down.
      per_degree = F64(near.strength) * 0.6 / 90.0
      error = F64(far.strength) - (F64(near.strength) - per_degree * degrees.abs())
      expect -5.1 * per_degree - 1.0 < error < 5.1 * per_degree
    }
  }
}

test "a reading is over once the far ear's pulse has faded" {
  cases: List<(Reading, Size)> = [
    (heard_from(0, 3000), 600),
    (heard_from(each(-3000, 3000), 0), 960),
  ]
  for (reading, end_ms) in cases {
    expect reading.is_over(end_ms) and not reading.is_over(end_ms - 1)
  }
}

test "a pulse waits for its lag, holds and fades" {
  pulse = Pulse { strength: 80, lag_ms: 100 }
  ages: List<Size> = [50, 100, 500, 600, 700]
  expect ages.map(age => pulse.level(age)) == [0, 80, 80, 40, 0]
}
