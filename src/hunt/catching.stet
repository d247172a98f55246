// What a hunt promises about leaping and catching.
part of hunt

spec fn tick_keeps_catching_rules(before: Hunt, after: Hunt) -> Bool {
  a_leap_keeps_its_aim(before, after) and only_a_landing_catches(before, after)
}

spec fn move_keeps_catching_rules(before: Hunt, after: Hunt, move: Move) -> Bool {
  a_leap_cannot_be_steered(before, after) and a_pounce_is_never_refused(before, after, move)
}

spec fn carry_on_keeps_catching_rules(before: Hunt, after: Hunt) -> Bool {
  uncaught_beetles_stay(before, after) and the_caught_beetle_leaves(before, after)
}

// It does so until it lands there, and a fox on the ground stays put.
spec fn a_leap_keeps_its_aim(before: Hunt, after: Hunt) -> Bool {
  if before.fox.flight is some(flight) {
    flight.to == (after.fox.flight?.to else after.fox.pose.place)
  } else {
    after.fox.flight is none and after.fox.pose == before.fox.pose
  }
}

// A landing catches one beetle if there are any under the paws. Nothing else is ever caught.
spec fn only_a_landing_catches(before: Hunt, after: Hunt) -> Bool {
  if has_landed(before, after) and after.prey.any(each => is_under_paws(after.fox, each)) {
    any each in after.prey {
      is_under_paws(after.fox, each) and after.supper == before.supper + [each.beetle.kind]
    }
  } else {
    after.supper == before.supper
  }
}

spec fn a_leap_cannot_be_steered(before: Hunt, after: Hunt) -> Bool {
  if before.fox.flight is not none { after.fox == before.fox }
}

// It heads for where the fox was aiming.
spec fn a_pounce_is_never_refused(before: Hunt, after: Hunt, move: Move) -> Bool {
  if move is :pounce and after.phase is :hunting {
    after.fox.flight?.to == before.fox.landing_place()
  }
}

// Every beetle but the caught one stays as it was, with its readings.
spec fn uncaught_beetles_stay(before: Hunt, after: Hunt) -> Bool {
  every was in before.prey {
    is_eaten(before, was) or after.prey.any(each => is_undisturbed(was, each))
  }
}

spec fn the_caught_beetle_leaves(before: Hunt, after: Hunt) -> Bool {
  if can_resume(before) {
    every each in after.prey {
      is_newcomer(after.fox, each)
        or before.prey.any(was => is_undisturbed(was, each) and not is_eaten(before, was))
    }
  }
}

spec fn has_landed(before: Hunt, after: Hunt) -> Bool {
  before.fox.flight is not none and after.fox.flight is none
}

spec fn is_under_paws(hunter: Fox, target: Prey) -> Bool {
  sand.squared_gap(hunter.pose.place, target.beetle.pose.place) <= paw_radius * paw_radius
}

spec fn is_eaten(hunt: Hunt, target: Prey) -> Bool {
  hunt.phase is :revealing(attempt) and attempt.is_catch and attempt.quarry.beetle == target.beetle
}

spec fn is_undisturbed(before: Prey, after: Prey) -> Bool {
  after.beetle == before.beetle
    and after.last_scratch == before.last_scratch
    and after.previous_scratch == before.previous_scratch
}

// It's calm, hasn't been heard yet, and is more than 3.5 m from the fox.
spec fn is_newcomer(hunter: Fox, target: Prey) -> Bool {
  not target.beetle.is_bolting()
    and target.last_scratch is none
    and sand.squared_gap(target.beetle.pose.place, hunter.pose.place) > 3500 * 3500
}
