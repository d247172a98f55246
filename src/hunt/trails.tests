import ../testing/hunts { pass_ticks }

test "each place where the fox kept still and heard something is noted once" {
  var hunt = hunt_for([beetle_at(:darkling, -4000, 0)])
  pass_ticks(edit hunt, 50)
  for _ in 0..4 {
    hunt.make(:step)
    pass_ticks(edit hunt, 10)
  }

  pass_ticks(edit hunt, 60)
  expect hunt.stops.map(stop => (stop.place.y, stop.tick)) == [(3800, 23), (2600, 95)]
  expect hunt.pounce().quarry.trail[95].place == Place { x: 1960, y: 3800 }
}

// The fox turns right this many times, gets to a new place, and keeps still there for `ticks`.
data Stay { turns: sand.Heading, is_leap: Bool, ticks: StayTicks }
type StayTicks = Size where 3 <= it <= 50
type Stays = List<Stay> where it.size <= 10

test "each stay of 0.8 s with a scratch in it is a stop, dated by its first scratch" (
  stays: Stays,
) {
  var hunt = hunt_for(Kind.all.first_items(each(1, 3)).map(kind => beetle_at(kind, -4000, 0)))
  var expected = List<Stop>(), now = 0
  for stay in stays {
    for _ in 0..stay.turns { hunt.make(:turn(:right)) }
    while hunt.fox.pose.ahead(300) is none { hunt.make(:turn(:right)) }
    if stay.is_leap {
      _ = hunt.pounce()
      pass_ticks(edit hunt, reveal_ticks)
      hunt.carry_on()
      if hunt.phase is :over { return }
      (expected, now) = ([], 0)
    } else {
      hunt.make(:step)
    }

    var heard = List<Int>()
    for _ in 0..stay.ticks {
      hunt.tick()
      if hunt.scratches().any(scratch => scratch.age_ms == 0) { heard.push(now) }
      now += 1
    }

    place = hunt.fox.pose.place
    rest = if stay.is_leap { reveal_ticks + stay.ticks } else { stay.ticks }
    if rest >= 16 and expected.last()?.place != place and heard.first() is some(tick) {
      expected.push(Stop { place, tick })
    }

    expect hunt.stops == expected
  }
}

test "a scratch that was heard in passing doesn't make a stop of a later stay in that place" {
  // The darkling is too far off for these hurried steps to startle it.
  var hunt = hunt_for([beetle_at(:darkling, -5000, 0)])
  stays: List<(Int, Size)> = [(0, 20), (0, 4), (0, 3), (12, 16)]
  for (turns, rest) in stays {
    for _ in 0..turns { hunt.make(:turn(:right)) }
    hunt.make(:step)
    pass_ticks(edit hunt, rest)
  }

  expect hunt.scratches()[0].listener.place == hunt.fox.pose.place and hunt.fox.is_still()
  expect hunt.stops.is_empty()
}

test "the star is the last scratch before the leap, and none in the air or as the fox lands" {
  // The darkling scratches in every 24th tick, and the leap takes 28.
  cases: List<(Size, Size?)> = [(0, none), (20, none), (23, none), (24, 23), (44, 23), (48, 47)]
  (delay, star_tick) = each(cases)
  var hunt = hunt_for([beetle_at(:darkling, -4000, 0)])
  pass_ticks(edit hunt, delay)
  expect hunt.pounce().quarry.star_tick == star_tick

  pass_ticks(edit hunt, reveal_ticks)
  hunt.carry_on()
  expect hunt.pounce().quarry.star_tick is none
}

test "a scratch that was heard in passing is a star, though it makes no stop" {
  var hunt = hunt_for([beetle_at(:darkling, -4000, 0)])
  for _ in 0..3 {
    hunt.make(:step)
    pass_ticks(edit hunt, 10)
  }

  expect hunt.pounce().quarry.star_tick == 23 and hunt.stops.is_empty()
}

test "nothing moves while the trails are shown, and they can't be skipped" {
  var hunt = hunt_for([beetle_at(:darkling, 2000, 2200)])
  attempt = hunt.pounce()
  landed = hunt.fox
  pass_ticks(edit hunt, reveal_ticks - 1)
  hunt.carry_on()
  hunt.make(each(Move.step, Move.pounce, Move.turn(:left)))
  expect hunt.fox == landed and hunt.prey[0].beetle == attempt.quarry.beetle

  pass_ticks(edit hunt, 1)
  hunt.carry_on()
  expect hunt.phase is :hunting and hunt.prey[0].trail.is_empty() and hunt.stops.is_empty()
}

test "looking at the trails costs no time" {
  var hunt = Hunt(1)
  _ = hunt.pounce()
  pass_ticks(edit hunt, 500)
  expect hunt.ticks_to_dawn == night_ticks - 28
}
