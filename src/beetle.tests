const eastward = Pose { place: sand.middle, heading: sand.east }

fn after_ticks(take beetle: Beetle, ticks: Size) -> Beetle {
  for _ in 0..ticks { beetle.tick(extra_pace: 0) }
  beetle
}

fn footstep_to_the_south(distance: Int, reach: Distance) -> Footstep {
  Footstep { place: Place { ..sand.middle, y: sand.middle.y + distance }, reach }
}

expect Kind.all.all(kind => kind.scratch_ticks < bolt_ticks)

test "a darkling keeps straight on" {
  beetle = after_ticks(Beetle(:darkling, eastward), 200)
  expect beetle.pose == Pose { ..eastward, place: Place { x: 7000, y: 3800 } }
}

test "a beetle on a slant is up to 10% slower" {
  pace =
    each(Kind.all.flat_map(kind => [0, 2, 4, 6, 8].map(extra => kind.pace + extra)) + [bolt_pace])
  moved = dug(Pose { ..eastward, heading: each(0..sand.heading_count) }, pace).place
  expect 81 * pace * pace <= 100 * moved.squared_distance(sand.middle) <= 100 * pace * pace
}

test "a scarab comes full circle" {
  expect after_ticks(Beetle(:scarab, eastward), 360).pose.heading == sand.west
  expect after_ticks(Beetle(:scarab, eastward), 720).pose == eastward
}

test "a tiger beetle zigs and then zags" {
  beetle = Beetle(:tiger, Pose { ..eastward, place: Place { x: 0, y: 0 } })
  ages: List<Size> = [159, 160, 319, 320]
  expect ages.map(age => after_ticks(beetle, age).pose.heading) == [0, 4, 4, 0]
}

test "a beetle rebounds from an edge or a corner" {
  (x, y, heading) = each((9999, 500, 10), (500, 7599, 22), (9999, 7599, 14))
  beetle = Beetle(:darkling, Pose { place: Place { x, y }, heading: 2 })
  expect after_ticks(beetle, 1).pose.heading == heading
}

test "no corner traps a beetle" {
  place = Place { x: each(0, sand.width - 1), y: each(0, sand.height - 1) }
  expect dug(Pose { place, heading: each(0..sand.heading_count) }, bolt_pace).place != place
}

test "a footstep that falls a millimeter short goes unnoticed" {
  var beetle = Beetle(:darkling, eastward)
  beetle.react_to(footstep_to_the_south(1401, 1400))
  expect beetle == Beetle(:darkling, eastward)
}

test "a beetle bolts away from a footstep that just reaches it, and then calms down" {
  var beetle = Beetle(:darkling, eastward)
  beetle.react_to(footstep_to_the_south(1400, 1400))
  expect after_ticks(beetle, 29).is_bolting()
  calmed = after_ticks(beetle, 30)
  expect not calmed.is_bolting() and calmed.pose.place == Place { x: 5000, y: 2000 }
}

test "a bolt gains ground in every tick, unless the edge stops it" (
  pose: Pose,
  threat: Place,
  extra_pace: ExtraPace,
) {
  var beetle = Beetle(each(Kind.all), pose)
  beetle.react_to(Footstep { place: threat, reach: sand.max_distance })
  while beetle.is_bolting() {
    before = beetle.pose.place.distance(threat)
    beetle.tick(extra_pace)
    place = beetle.pose.place
    is_at_edge = place.x == 0 or place.x == 9999 or place.y == 0 or place.y == 7599
    expect place.distance(threat) >= before + if is_at_edge { 0 } else { 55 }
  }
}

test "a new beetle is out of leaping range" (seed: u32, fox_place: Place) {
  var rng = random.new(seed)
  expect Beetle.arrive(:scarab, fox_place, edit rng).pose.place.distance(fox_place) >= 3500
}
