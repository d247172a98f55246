// What a hunt promises about footsteps, their ripples and the beetles that they scare.
part of hunt

spec fn tick_keeps_footstep_rules(before: Hunt, after: Hunt) -> Bool {
  only_a_landing_scares(before, after)
    and a_landing_thumps(before, after)
    and a_landing_scares_all_it_reaches(before, after)
    and ripples_last_their_full_time(before, after)
    and a_still_fox_stays_still(before, after)
}

spec fn move_keeps_footstep_rules(before: Hunt, after: Hunt, move: Move) -> Bool {
  a_step_scares_just_what_it_reaches(before, after, move)
    and beetles_are_at_most_scared(before, after)
    and the_fox_gets_nowhere_without_a_ripple(before, after)
    and no_ripple_is_cut_short(before, after)
    and a_still_fox_steps_softly(before, after, move)
}

// Going on scares nothing: a beetle that's bolting afterward is just as it was before.
spec fn carry_on_keeps_footstep_rules(before: Hunt, after: Hunt) -> Bool {
  every each in after.prey {
    if each.beetle.is_bolting() { before.prey.any(was => was.beetle == each.beetle) }
  }
}

// Only the thump of a landing can scare a beetle in a tick, and only if it reaches it.
spec fn only_a_landing_scares(before: Hunt, after: Hunt) -> Bool {
  every i in 0..after.prey.size {
    is_no_more_scared(before.prey[i], after.prey[i])
      or (has_landed(before, after) and is_reached(after, after.prey[i]))
  }
}

// The thump carries 3 m.
spec fn a_landing_thumps(before: Hunt, after: Hunt) -> Bool {
  if has_landed(before, after) {
    has_new_ripple(after) and after.ripples.last()?.footstep.reach == 3000
  }
}

spec fn a_landing_scares_all_it_reaches(before: Hunt, after: Hunt) -> Bool {
  every each in after.prey {
    if has_landed(before, after) and is_reached(after, each) { beetle.has_just_bolted(each.beetle) }
  }
}

spec fn ripples_last_their_full_time(before: Hunt, after: Hunt) -> Bool {
  every was in before.ripples {
    was.age + 1 >= ripple_ticks or after.ripples.any(ripple => has_spread(was, ripple))
  }
}

spec fn a_still_fox_stays_still(before: Hunt, after: Hunt) -> Bool {
  if before.fox.is_still() { after.fox.is_still() }
}

// No other move affects any beetle.
spec fn a_step_scares_just_what_it_reaches(before: Hunt, after: Hunt, move: Move) -> Bool {
  every i in 0..after.prey.size {
    if move is :step
        and after.ripples.size > before.ripples.size
        and is_reached(after, before.prey[i]) {
      beetle.has_just_bolted(after.prey[i].beetle)
        and is_startled_if_calm(before.prey[i], after.prey[i])
    } else {
      after.prey[i] == before.prey[i]
    }
  }
}

// No beetle is shifted, and no reading, trail or star changes.
spec fn beetles_are_at_most_scared(before: Hunt, after: Hunt) -> Bool {
  every i in 0..after.prey.size { is_at_most_scared(before.prey[i], after.prey[i]) }
}

spec fn the_fox_gets_nowhere_without_a_ripple(before: Hunt, after: Hunt) -> Bool {
  if after.fox.pose.place != before.fox.pose.place {
    after.ripples.size > before.ripples.size and has_new_ripple(after)
  }
}

spec fn no_ripple_is_cut_short(before: Hunt, after: Hunt) -> Bool {
  every ripple in before.ripples { after.ripples.has(ripple) }
}

// A still fox stays so until it leaps or takes a soft step.
spec fn a_still_fox_steps_softly(before: Hunt, after: Hunt, move: Move) -> Bool {
  if before.fox.is_still() and move is not :pounce {
    if after.ripples == before.ripples {
      after.fox.is_still()
    } else {
      after.ripples.last()?.footstep.reach == 1400
    }
  }
}

// A scare starts a bolt, or starts it over.
spec fn is_no_more_scared(before: Prey, after: Prey) -> Bool {
  after.beetle.bolt_ticks_left <= before.beetle.bolt_ticks_left
}

spec fn is_at_most_scared(before: Prey, after: Prey) -> Bool {
  after.beetle.kind == before.beetle.kind
    and after.beetle.pose.place == before.beetle.pose.place
    and beetle.ticks_since_scratch(after.beetle) == beetle.ticks_since_scratch(before.beetle)
    and after.last_scratch == before.last_scratch
    and after.previous_scratch == before.previous_scratch
    and after.trail == before.trail
    and after.star_tick == before.star_tick
}

spec fn is_startled_if_calm(before: Prey, after: Prey) -> Bool {
  after.beetle.is_startled == (before.beetle.is_startled or not before.beetle.is_bolting())
}

// Whether the fox has just put its foot down, and a ripple is starting from there.
spec fn has_new_ripple(hunt: Hunt) -> Bool {
  hunt.ripples.last() is some(ripple)
    and ripple.age == 0
    and ripple.footstep.place == hunt.fox.pose.place
}

spec fn is_reached(hunt: Hunt, target: Prey) -> Bool {
  has_new_ripple(hunt)
    and hunt.ripples.last() is some(ripple)
    and beetle.reaches(ripple.footstep, target.beetle)
}

spec fn has_spread(before: Ripple, after: Ripple) -> Bool {
  after.footstep == before.footstep and after.age == before.age + 1
}
