// What a hunt promises about the beetles' scratches, and what the ears are given.
part of hunt

spec fn tick_keeps_scratch_rules(before: Hunt, after: Hunt) -> Bool {
  scratches_are_heard_truly(before, after)
    and beetles_keep_time(before, after)
    and startled_beetles_are_heard(before, after)
    and no_pulse_is_cut_short(before, after)
}

// A caught beetle doesn't leave before its pulses are over.
spec fn carry_on_keeps_scratch_rules(before: Hunt, after: Hunt) -> Bool {
  every was in before.prey {
    prey.is_silent_in(was, 0) or after.prey.any(each => is_undisturbed(was, each))
  }
}

// Every scratch reaches the ears, from where the beetle and the fox really are.
spec fn scratches_are_heard_truly(before: Hunt, after: Hunt) -> Bool {
  every each in after.prey {
    if before.phase is :hunting and each.beetle.is_scratching() {
      prey.is_heard_truly(each, after.fox.pose)
    }
  }
}

// A beetle scratches just when it's startled or due, and a landing startles none.
spec fn beetles_keep_time(before: Hunt, after: Hunt) -> Bool {
  every i in 0..after.prey.size {
    if before.phase is :hunting {
      beetle.has_kept_time(before.prey[i].beetle, after.prey[i].beetle)
    }
  }
}

// No startled beetle gets away unheard, or sounds calm.
spec fn startled_beetles_are_heard(before: Hunt, after: Hunt) -> Bool {
  every i in 0..after.prey.size { prey.is_heard_if_startled(before.prey[i], after.prey[i]) }
}

// A reading is kept until that beetle has scratched twice more, and by then its pulses are over.
spec fn no_pulse_is_cut_short(before: Hunt, after: Hunt) -> Bool {
  every i in 0..after.prey.size {
    if before.phase is :hunting and after.prey[i].beetle.is_scratching() {
      prey.has_room_to_scratch_in(before.prey[i], 1)
        and prey.has_aged_a_tick(before.prey[i].last_scratch, after.prey[i].previous_scratch)
    } else {
      prey.have_scratches_aged_a_tick(before.prey[i], after.prey[i])
    }
  }
}
