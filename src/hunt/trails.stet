// What a hunt promises about the trails, the stops and what a pounce reveals.
part of hunt

spec fn tick_keeps_trail_rules(before: Hunt, after: Hunt) -> Bool {
  trails_follow_their_beetles(before, after)
    and stars_follow_the_scratches(before, after)
    and stops_are_where_the_fox_listened(before, after)
    and only_a_landing_reveals(before, after)
}

// Going on can't cut the trails short, and only ends the hunt at dawn, or if the fox is full or
// worn out.
spec fn carry_on_keeps_trail_rules(before: Hunt, after: Hunt) -> Bool {
  if can_resume(before) {
    is_fresh_attempt(after)
  } else {
    after.prey == before.prey
      and after.fox == before.fox
      and after.stops == before.stops
      and if has_shown_all(before) { after.phase is :over } else { after.phase == before.phase }
  }
}

// Each trail grows by where its beetle now is. Unless the fox is hunting, both stand still.
spec fn trails_follow_their_beetles(before: Hunt, after: Hunt) -> Bool {
  every i in 0..after.prey.size {
    if before.phase is :hunting {
      prey.has_left_track(before.prey[i], after.prey[i])
    } else {
      after.prey[i].beetle == before.prey[i].beetle and after.prey[i].trail == before.prey[i].trail
    }
  }
}

// Each beetle's star is at its own latest scratch, until the fox leaves the ground.
spec fn stars_follow_the_scratches(before: Hunt, after: Hunt) -> Bool {
  can_aim = before.phase is :hunting and before.fox.flight is none
  every i in 0..after.prey.size { prey.has_latest_star(before.prey[i], after.prey[i], can_aim) }
}

// A stop is noted just when the fox listens in a new place, and no other stop changes.
spec fn stops_are_where_the_fox_listened(before: Hunt, after: Hunt) -> Bool {
  if has_stopped_to_listen(before, after) {
    after.stops.last() is some(stop)
      and after.stops == before.stops + [stop]
      and marks_a_scratch(stop, after)
  } else {
    after.stops == before.stops
  }
}

// A landing reveals the true beetles. Nothing else reveals any, or changes what was revealed.
spec fn only_a_landing_reveals(before: Hunt, after: Hunt) -> Bool {
  if has_landed(before, after) {
    after.phase is :revealing(shown)
      and shown.age == 0
      and is_true_account(shown, after)
      and after.supper
        == if shown.is_catch { before.supper + [shown.quarry.beetle.kind] } else { before.supper }
  } else if before.phase is :revealing(was) {
    after.phase is :revealing(shown)
      and shown.age == was.age + 1
      and shown == Attempt { ..was, age: shown.age }
  } else {
    after.phase is not :revealing(_)
  }
}

spec fn has_shown_all(hunt: Hunt) -> Bool {
  hunt.phase is :revealing(shown) and shown.age >= reveal_ticks
}

spec fn can_resume(hunt: Hunt) -> Bool {
  has_shown_all(hunt)
    and hunt.ticks_to_dawn > 0
    and not hunt.is_belly_full()
    and not hunt.is_worn_out()
}

// Whether the fox heard its last scratch from where it is now, since the last pounce, and within
// the time that it takes to settle.
spec fn was_heard_here(hunter: Fox, target: Prey) -> Bool {
  target.last_scratch is some(scratch)
    and scratch.listener.place == hunter.pose.place
    and scratch.age_ms < min(target.trail.size, fox.still_ticks) * ticks.ms
}

// Whether the fox is keeping still where it has heard a scratch, somewhere other than at its last
// stop.
spec fn has_stopped_to_listen(before: Hunt, after: Hunt) -> Bool {
  before.phase is :hunting
    and after.fox.is_still()
    and after.prey.any(each => was_heard_here(after.fox, each))
    and before.stops.last()?.place != after.fox.pose.place
}

// Whether the stop is where the fox is, and is as far back in the trails as a scratch heard there.
spec fn marks_a_scratch(stop: Stop, hunt: Hunt) -> Bool {
  stop.place == hunt.fox.pose.place and any each in hunt.prey {
    was_heard_here(hunt.fox, each)
      and each.last_scratch is some(scratch)
      and each.trail.size - 1 - stop.tick == scratch.age_ms / ticks.ms
  }
}

// Whether the attempt has every beetle just as it is, with the nearest as its quarry.
spec fn is_true_account(attempt: Attempt, hunt: Hunt) -> Bool {
  paws = hunt.fox.pose.place
  miss = sand.squared_gap(paws, attempt.quarry.beetle.pose.place)
  is_permutation(attempt.others + [attempt.quarry], hunt.prey)
    and hunt.prey.all(each => miss <= sand.squared_gap(paws, each.beetle.pose.place))
    and attempt.is_catch == is_under_paws(hunt.fox, attempt.quarry)
}

spec fn is_fresh_attempt(hunt: Hunt) -> Bool {
  hunt.phase is :hunting
    and hunt.fox.is_still()
    and hunt.stops.is_empty()
    and hunt.prey.all(each => each.trail.is_empty())
}

// Whether two hunts differ only under the sand, and in what the ears have heard from there.
pub spec fn are_alike_above_ground(a: Hunt, b: Hunt) -> Bool {
  a.phase is not :revealing(_)
    and (a.phase, a.ticks_to_dawn, a.fox, a.pounces) == (b.phase, b.ticks_to_dawn, b.fox, b.pounces)
    and (a.night, a.score, a.catches_in_a_row) == (b.night, b.score, b.catches_in_a_row)
    and a.ripples == b.ripples
    and a.stops == b.stops
    and a.supper == b.supper
}
