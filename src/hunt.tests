// The fox starts in the middle, facing north. This beetle is placed from there, and heads east.
fn beetle_at(kind: beetle.Kind, right: Int, ahead: Int) -> Beetle {
  place = sand.Place { x: sand.middle.x + right, y: sand.middle.y - ahead }
  Beetle(kind, Pose { place, heading: sand.east })
}

fn hunt_for(beetles: [Beetle]) -> Hunt {
  Hunt { prey: beetles.map(each => Prey(each)), rng: random.new(1) }
}

fn Hunt.wait(edit self, count: Size) {
  for _ in 0..count { @tick() }
}

fn Hunt.bolting(self) -> List<Bool> { @prey.map(each => each.beetle.is_bolting()) }

test "a scratch is heard from where the beetle is as it scratches" {
  var hunt = hunt_for([beetle_at(:darkling, -240, 3000)])
  hunt.wait(23)
  expect hunt.scratches().is_empty()
  hunt.wait(1)
  reading = hunt.scratches()[0].reading
  expect reading.strength() == 50 and reading.left == reading.right
}

test "two beetles that scratch at once are both heard" {
  var hunt = hunt_for([beetle_at(:darkling, -4000, 3000), beetle_at(:tiger, 0, 3000)])
  hunt.wait(168)
  heard = hunt.scratches().map(each => (each.kind, each.age_ms, each.reading.right_lead_ms() > 0))
  expect heard == [(:darkling, 0, false), (:tiger, 0, true)]
}

test "a fox that keeps still can compare scratches, and one that turns can't" {
  var hunt = hunt_for([beetle_at(:darkling, -480, 3000)])
  hunt.wait(24 * 5)
  expect hunt.scratches()[0].earlier.map(each => each.right_lead_ms()) == [0, 28, 52]
  hunt.make(:turn(:right))
  hunt.wait(24)
  expect hunt.scratches()[0].earlier.is_empty()
}

test "a quiet step scares only what's close, and a hurried one scares more" {
  var hunt = hunt_for([
    beetle_at(:darkling, 0, 1700),
    beetle_at(:scarab, 0, 1701),
    beetle_at(:tiger, 4600, 600),
  ])
  hunt.make(:step)
  expect hunt.bolting() == [true, false, false]
  hunt.wait(3)
  hunt.make(:step)
  expect hunt.bolting() == [true, true, false]
  expect hunt.ripples.map(each => each.footstep.reach) == [1400, 4550]

  hunt.wait(24)
  expect hunt.scratches().map(each => each.is_scurry) == [true, true, false]
  expect hunt.ripples.is_empty()
}

test "a beetle digs right under a fox that only turns" {
  var hunt = hunt_for([beetle_at(:darkling, -500, 0)])
  for _ in 0..100 {
    hunt.make(:turn(:left))
    hunt.tick()
    expect hunt.bolting() == [false]
  }
}
