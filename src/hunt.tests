import ./testing/hunts { pass_ticks }

// The fox starts in the middle, facing north. This beetle is placed from there, and heads east.
pub fn beetle_at(kind: beetle.Kind, right: Int, ahead: Int) -> Beetle {
  place = sand.Place { x: sand.middle.x + right, y: sand.middle.y - ahead }
  Beetle(kind, Pose { place, heading: sand.east })
}

pub fn hunt_for(beetles: [Beetle], level: Level = :first) -> Hunt {
  Hunt { level, prey: beetles.map(each => Prey(each)), rng: random.new(1) }
}

fn Hunt.bolting(self) -> List<Bool> { @prey.map(each => each.beetle.is_bolting()) }

test "a scratch is heard from where the beetle is as it scratches" {
  var hunt = hunt_for([beetle_at(:darkling, -240, 3000)])
  pass_ticks(edit hunt, 23)
  expect hunt.scratches().is_empty()
  pass_ticks(edit hunt, 1)
  reading = hunt.scratches()[0].reading
  expect reading.strength() == 50 and reading.left == reading.right
}

test "two beetles that scratch at once are both heard" {
  var hunt = hunt_for([beetle_at(:darkling, -4000, 3000), beetle_at(:tiger, 0, 3000)])
  pass_ticks(edit hunt, 168)
  heard = hunt.scratches().map(each => (each.kind, each.age_ms, each.reading.right_lead_ms() > 0))
  expect heard == [(:darkling, 0, false), (:tiger, 0, true)]
}

test "a fox that keeps still can compare scratches, and one that turns can't" {
  var hunt = hunt_for([beetle_at(:darkling, -480, 3000)])
  pass_ticks(edit hunt, 24 * 5)
  expect hunt.scratches()[0].earlier.map(each => each.right_lead_ms()) == [0, 28, 52]
  hunt.make(:turn(:right))
  pass_ticks(edit hunt, 24)
  expect hunt.scratches()[0].earlier.is_empty()
}

test "a quiet step scares only what's close, and a hurried one scares more" {
  var hunt = hunt_for([
    beetle_at(:darkling, 0, 1700),
    beetle_at(:scarab, 0, 1701),
    beetle_at(:tiger, 4600, 600),
  ])
  hunt.make(:step)
  expect hunt.bolting() == [true, false, false]
  pass_ticks(edit hunt, 3)
  hunt.make(:step)
  expect hunt.bolting() == [true, true, false]
  expect hunt.ripples.map(each => each.footstep.reach) == [1400, 4550]

  pass_ticks(edit hunt, 24)
  expect hunt.scratches().map(each => each.is_scurry) == [true, true, false]
  expect hunt.ripples.is_empty()
}

test "the night isn't silent until a step's ripple is gone" {
  var hunt = Hunt(1)
  hunt.make(:step)
  pass_ticks(edit hunt, ripple_ticks - 1)
  expect not hunt.is_silent()
  pass_ticks(edit hunt, 1)
  expect hunt.is_silent()
}

test "a beetle digs right under a fox that only turns" {
  var hunt = hunt_for([beetle_at(:darkling, -500, 0)])
  for _ in 0..100 {
    hunt.make(:turn(:left))
    hunt.tick()
    expect hunt.bolting() == [false]
  }
}

// The usual leap lands 2200 ahead after 28 ticks, in which a darkling digs 280 and a scarab 448.
fn Hunt.pounce(edit self) -> Attempt {
  @make(:pounce)
  pass_ticks(edit self, @fox.leap.ticks)
  :revealing(attempt) = @phase else panic("the fox should have landed")
  attempt
}

test "a pounce catches a beetle where it is on landing, up to the edge of the paws" {
  (right, is_catch) = each((-731, false), (-730, true), (170, true), (171, false))
  var hunt = hunt_for([beetle_at(:darkling, right, 2200)])
  expect hunt.pounce().is_catch == is_catch
  expect hunt.supper.size == if is_catch { 1 } else { 0 }
}

test "of two beetles under the paws, the nearer is caught and the other bolts" {
  var hunt = hunt_for([beetle_at(:darkling, -280, 2300), beetle_at(:scarab, -448, 2200)])
  expect hunt.pounce().others.size == 1
  pass_ticks(edit hunt, reveal_ticks)
  hunt.carry_on()
  expect hunt.supper == [:scarab] and hunt.bolting() == [true, false]
  expect hunt.prey[0].beetle.pose.place.distance(hunt.fox.pose.place) == 100
}

test "of two beetles in the very same place, only one is caught" {
  var hunt = hunt_for([beetle_at(:darkling, -280, 2200), beetle_at(:scarab, -448, 2200)])
  _ = hunt.pounce()
  pass_ticks(edit hunt, reveal_ticks)
  hunt.carry_on()
  expect hunt.supper == [:darkling] and hunt.prey[0].beetle.pose.place == hunt.fox.pose.place
}

test "a landing scares only what it reaches" {
  var hunt = hunt_for([beetle_at(:darkling, 2720, 2200), beetle_at(:scarab, 2553, 2200)])
  _ = hunt.pounce()
  expect hunt.bolting() == [true, false]
}

test "a landing scares every beetle that it reaches, even one that's already bolting" {
  var hunt = hunt_for([
    beetle_at(:darkling, 0, 1000),
    beetle_at(:scarab, -2000, 2500),
    beetle_at(:tiger, 2000, 2500),
  ])
  hunt.make(:step)
  expect hunt.bolting() == [true, false, false]
  _ = hunt.pounce()
  expect hunt.prey.map(each => each.beetle.bolt_ticks_left) == [30, 30, 30]
}

test "each place where the fox froze and heard something is noted once" {
  var hunt = hunt_for([beetle_at(:darkling, -4000, 0)])
  pass_ticks(edit hunt, 50)
  for _ in 0..4 {
    hunt.make(:step)
    pass_ticks(edit hunt, 10)
  }

  pass_ticks(edit hunt, 60)
  expect hunt.stops.map(stop => (stop.place.y, stop.tick)) == [(3800, 23), (2600, 95)]
  expect hunt.pounce().quarry.trail[95].place == Place { x: 1960, y: 3800 }
}

// The fox turns right this many times, gets to a new place, and keeps still there for `ticks`.
data Stay { turns: sand.Heading, is_leap: Bool, ticks: StayTicks }
type StayTicks = Size where 3 <= it <= 50
type Stays = List<Stay> where it.size <= 10

test "each stay of 0.8 s with a scratch in it is a stop, dated by its first scratch" (
  stays: Stays,
) {
  var hunt = hunt_for(Kind.all.first_items(each(1, 3)).map(kind => beetle_at(kind, -4000, 0)))
  var expected = List<Stop>(), now = 0
  for stay in stays {
    for _ in 0..stay.turns { hunt.make(:turn(:right)) }
    while hunt.fox.pose.ahead(300) is none { hunt.make(:turn(:right)) }
    if stay.is_leap {
      _ = hunt.pounce()
      pass_ticks(edit hunt, reveal_ticks)
      hunt.carry_on()
      if hunt.phase is :over { return }
      (expected, now) = ([], 0)
    } else {
      hunt.make(:step)
    }

    var heard = List<Int>()
    for _ in 0..stay.ticks {
      hunt.tick()
      if hunt.scratches().any(scratch => scratch.age_ms == 0) { heard.push(now) }
      now += 1
    }

    place = hunt.fox.pose.place
    rest = if stay.is_leap { reveal_ticks + stay.ticks } else { stay.ticks }
    if rest >= 16 and expected.last()?.place != place and heard.first() is some(tick) {
      expected.push(Stop { place, tick })
    }

    expect hunt.stops == expected
  }
}

test "a scratch that was heard in passing doesn't make a stop of a later stay in that place" {
  // The darkling is too far off for these hurried steps to startle it.
  var hunt = hunt_for([beetle_at(:darkling, -5000, 0)])
  stays: List<(Int, Size)> = [(0, 20), (0, 4), (0, 3), (12, 16)]
  for (turns, rest) in stays {
    for _ in 0..turns { hunt.make(:turn(:right)) }
    hunt.make(:step)
    pass_ticks(edit hunt, rest)
  }

  expect hunt.scratches()[0].listener.place == hunt.fox.pose.place and hunt.fox.is_frozen()
  expect hunt.stops.is_empty()
}

test "the cue is the last scratch before the leap, and none in the air or as the fox lands" {
  // The darkling scratches in every 24th tick, and the leap takes 28.
  cases: List<(Size, Size?)> = [(0, none), (20, none), (23, none), (24, 23), (44, 23), (48, 47)]
  (delay, cue_tick) = each(cases)
  var hunt = hunt_for([beetle_at(:darkling, -4000, 0)])
  pass_ticks(edit hunt, delay)
  expect hunt.pounce().quarry.cue_tick == cue_tick

  pass_ticks(edit hunt, reveal_ticks)
  hunt.carry_on()
  expect hunt.pounce().quarry.cue_tick is none
}

test "a scratch that was heard in passing is a cue, though it makes no stop" {
  var hunt = hunt_for([beetle_at(:darkling, -4000, 0)])
  for _ in 0..3 {
    hunt.make(:step)
    pass_ticks(edit hunt, 10)
  }

  expect hunt.pounce().quarry.cue_tick == 23 and hunt.stops.is_empty()
}

test "nothing moves while the trails are shown, and they can't be skipped" {
  var hunt = hunt_for([beetle_at(:darkling, 2000, 2200)])
  attempt = hunt.pounce()
  landed = hunt.fox
  pass_ticks(edit hunt, reveal_ticks - 1)
  hunt.carry_on()
  hunt.make(each(Move.step, Move.pounce, Move.turn(:left)))
  expect hunt.fox == landed and hunt.prey[0].beetle == attempt.quarry.beetle

  pass_ticks(edit hunt, 1)
  hunt.carry_on()
  expect hunt.phase is :hunting and hunt.prey[0].trail.is_empty() and hunt.stops.is_empty()
}

test "going on from the trails keeps the other beetles and their readings" {
  (right, survivors) = each((-448, 2), (1000, 3))
  var hunt = hunt_for([
    beetle_at(:darkling, -4000, 0),
    beetle_at(:scarab, right, 2200),
    beetle_at(:tiger, 0, 0),
  ])
  _ = hunt.pounce()
  pass_ticks(edit hunt, reveal_ticks)
  kept = hunt.prey.filter(each => not hunt.supper.has(each.beetle.kind))
  hunt.carry_on()
  expect hunt.phase is :hunting and hunt.scratches().size == survivors
  expect hunt.prey[..survivors].map(each => each.beetle) == kept.map(each => each.beetle)
  expect hunt.scratches() == kept.filter_map(each => each.last_scratch)
}

test "a catch is replaced, and wakes the next kind" {
  var hunt = hunt_for([beetle_at(:darkling, -280, 2200)])
  _ = hunt.pounce()
  pass_ticks(edit hunt, reveal_ticks)
  hunt.carry_on()
  expect hunt.prey.map(each => each.beetle.kind) == [:darkling, :scarab]
  expect hunt.bolting() == [false, false]
}

test "the night lasts three minutes, and nothing moves after it" {
  var hunt = Hunt(1)
  pass_ticks(edit hunt, 3599)
  expect hunt.phase is :hunting
  pass_ticks(edit hunt, 1)
  hunt.make(:pounce)
  hunt.carry_on()
  expect hunt.phase is :over and hunt.fox.flight is none
}

test "looking at the trails costs no time" {
  var hunt = Hunt(1)
  _ = hunt.pounce()
  pass_ticks(edit hunt, 500)
  expect hunt.ticks_to_dawn == night_ticks - 28
}

test "the fox rests during the trails, but a beetle that it scared has its whole bolt to run" {
  var hunt = hunt_for([beetle_at(:darkling, 2000, 2200)])
  _ = hunt.pounce()
  pass_ticks(edit hunt, 100)
  hunt.carry_on()
  expect hunt.fox.is_frozen() and hunt.prey[0].beetle.bolt_ticks_left == 30
}

test "a leap that begins before dawn still counts" {
  var hunt = hunt_for([beetle_at(:darkling, -280, 2200)])
  hunt.ticks_to_dawn = each(1, 28)
  expect hunt.pounce().is_catch
  pass_ticks(edit hunt, reveal_ticks)
  hunt.carry_on()
  expect hunt.phase is :over and hunt.bites() == 1 and hunt.pounces == 1
}

// A pounce from here takes the last bite.
pub fn one_bite_short() -> Hunt {
  Hunt {
    ..hunt_for([beetle_at(:darkling, -280, 2200)]),
    supper: [:tiger, :scarab, :scarab],
    pounces: 3,
  }
}

test "a full belly ends the night early" {
  var hunt = one_bite_short()
  expect not hunt.is_belly_full()
  _ = hunt.pounce()
  pass_ticks(edit hunt, reveal_ticks)
  hunt.carry_on()
  expect hunt.phase is :over and hunt.is_belly_full()
}

test "each night adds 0.04 m/s to a calm beetle's speed, and it scratches as often as ever" {
  habits: List<(Kind, Int, Size)> = [(:darkling, 200, 24), (:scarab, 320, 27), (:tiger, 440, 21)]
  (kind, speed, scratch_ticks) = each(habits)
  nights_before = each(0..5)
  start = beetle_at(kind, -4000, 0)
  var hunt = hunt_for([start], Level.all[nights_before])
  pass_ticks(edit hunt, 20)
  expect hunt.prey[0].beetle.pose.place.distance(start.pose.place) == speed + 40 * nights_before
  for tick in 21..200 {
    hunt.tick()
    expect hunt.scratches().any(scratch => scratch.age_ms == 0) == (tick % scratch_ticks == 0)
  }
}

test "a leap that the edge cuts short earns as much as a whole one" {
  var hunt = hunt_for([beetle_at(:darkling, -360, 3700)])
  hunt.fox = Fox(Pose { place: Place { x: 5000, y: 1600 }, heading: sand.north })
  hunt.make(:choose(:long))
  expect hunt.pounce().points == 20 and hunt.fox.pose.place.y == 0 and hunt.score == 20
}

test "the seconds to spare are those on the clock once the fox has landed" {
  (ticks_left, seconds) = each((-5, 0), (0, 0), (1, 1), (20, 1), (21, 2), (1860, 93))
  var hunt = one_bite_short()
  hunt.ticks_to_dawn = ticks_left + 28
  _ = hunt.pounce()
  expect hunt.score == 15 + seconds
  pass_ticks(edit hunt, reveal_ticks)
  hunt.carry_on()
  pass_ticks(edit hunt, 100)
  expect hunt.score == 15 + seconds and hunt.seconds_to_dawn() == seconds
}

test "a bolt covers 1.8 m on every night" {
  start = beetle_at(each(Kind.all), 1000, 300)
  var hunt = hunt_for([start], each(Level.all))
  hunt.make(:step)
  while hunt.bolting() == [true] { hunt.tick() }
  expect hunt.prey[0].beetle.pose.place.distance(start.pose.place) == 1800
}

// These let the screen's tests look under the sand, and meddle there.
pub fn hidden_beetles(hunt: Hunt) -> List<Beetle> { hunt.prey.map(each => each.beetle) }

pub fn darkling_ahead_and_scarab_behind() -> Hunt {
  hunt_for([beetle_at(:darkling, -1000, 2200), beetle_at(:scarab, -3000, -2000)])
}

pub fn starting_at(level: Level) -> Hunt { at_dusk(level, seed: 1, score: 0) }

// Leaves one beetle in the sand, which this leap will catch.
pub fn with_easy_catch(hunt: Hunt, kind: Kind, leap: Leap) -> Hunt {
  quarry = beetle_at(kind, -leap.ticks * (kind.pace + hunt.level.extra_pace), leap.length)
  Hunt { ..hunt, fox: Hunt(1).fox, prey: [Prey(quarry)] }
}

pub fn with_beetles_elsewhere(hunt: Hunt, edit rng: Rng) -> Hunt {
  doubles = hunt.prey.map(each => prey.double_of(each, edit rng))
  Hunt { ..hunt, prey: doubles, rng: random.new(rng.next()) }
}

pub fn with_readings_to_match(hunt: Hunt) -> Hunt {
  Hunt { ..hunt, prey: hunt.prey.map(each => prey.heard_anew(each)) }
}

test "a beetle that's scared near the edge doesn't run back to the fox" {
  var hunt = hunt_for([beetle_at(:darkling, -280, 3700)])
  _ = hunt.pounce()
  paws = hunt.fox.pose.place
  expect hunt.prey[0].beetle.pose.place.distance(paws) == 1500
  pass_ticks(edit hunt, reveal_ticks)
  hunt.carry_on()
  pass_ticks(edit hunt, 30)
  expect hunt.prey[0].beetle.pose.place.distance(paws) > 1500
}
