// What a hunt promises about the trails, the stops and what a pounce reveals.
part of hunt

// Whether the fox heard its last scratch from where it is now, since the last pounce, and within
// the time that it takes to freeze.
spec fn was_heard_here(hunter: Fox, target: Prey) -> Bool {
  target.last_scratch is some(scratch)
    and scratch.listener.place == hunter.pose.place
    and scratch.age_ms < min(target.trail.size, fox.freeze_ticks) * ticks.ms
}

// Whether the fox is frozen where it has heard a scratch, somewhere other than at its last stop.
spec fn has_stopped_to_listen(before: Hunt, after: Hunt) -> Bool {
  before.phase is :hunting
    and after.fox.is_frozen()
    and after.prey.any(each => was_heard_here(after.fox, each))
    and before.stops.last()?.place != after.fox.pose.place
}

// Whether the stop is where the fox is, and is as far back in the trails as a scratch heard there.
spec fn marks_a_scratch(stop: Stop, hunt: Hunt) -> Bool {
  stop.place == hunt.fox.pose.place and any each in hunt.prey {
    was_heard_here(hunt.fox, each)
      and each.last_scratch is some(scratch)
      and each.trail.size - 1 - stop.tick == scratch.age_ms / ticks.ms
  }
}

// Whether the attempt has every beetle just as it is, with the nearest as its quarry.
spec fn is_true_account(attempt: Attempt, hunt: Hunt) -> Bool {
  paws = hunt.fox.pose.place
  miss = sand.squared_gap(paws, attempt.quarry.beetle.pose.place)
  is_permutation(attempt.others + [attempt.quarry], hunt.prey)
    and hunt.prey.all(each => miss <= sand.squared_gap(paws, each.beetle.pose.place))
    and attempt.is_catch == is_under_paws(hunt.fox, attempt.quarry)
}

spec fn is_fresh_attempt(hunt: Hunt) -> Bool {
  hunt.phase is :hunting
    and hunt.fox.is_frozen()
    and hunt.stops.is_empty()
    and hunt.prey.all(each => each.trail.is_empty())
}

// Whether two nights differ only under the sand, and in what the ears have heard from there.
pub spec fn are_alike_above_ground(a: Hunt, b: Hunt) -> Bool {
  a.phase is not :revealing(_)
    and (a.phase, a.ticks_to_dawn, a.fox, a.pounces) == (b.phase, b.ticks_to_dawn, b.fox, b.pounces)
    and (a.level, a.score, a.catches_in_a_row) == (b.level, b.score, b.catches_in_a_row)
    and a.ripples == b.ripples
    and a.stops == b.stops
    and a.supper == b.supper
}
