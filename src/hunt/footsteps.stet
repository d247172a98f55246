// What a hunt promises about footsteps, their ripples and the beetles that they scare.
part of hunt

// A scare starts a bolt, or starts it over.
spec fn is_no_more_scared(before: Prey, after: Prey) -> Bool {
  after.beetle.bolt_ticks_left <= before.beetle.bolt_ticks_left
}

spec fn is_at_most_scared(before: Prey, after: Prey) -> Bool {
  after.beetle.kind == before.beetle.kind
    and after.beetle.pose.place == before.beetle.pose.place
    and beetle.ticks_since_scratch(after.beetle) == beetle.ticks_since_scratch(before.beetle)
    and after.last_scratch == before.last_scratch
    and after.previous_scratch == before.previous_scratch
    and after.trail == before.trail
    and after.cue_tick == before.cue_tick
}

spec fn is_startled_if_calm(before: Prey, after: Prey) -> Bool {
  after.beetle.is_startled == (before.beetle.is_startled or not before.beetle.is_bolting())
}

// Whether the fox has just put its foot down, and a ripple is starting from there.
spec fn has_new_ripple(hunt: Hunt) -> Bool {
  hunt.ripples.last() is some(ripple)
    and ripple.age == 0
    and ripple.footstep.place == hunt.fox.pose.place
}

spec fn is_reached(hunt: Hunt, target: Prey) -> Bool {
  has_new_ripple(hunt)
    and hunt.ripples.last() is some(ripple)
    and beetle.reaches(ripple.footstep, target.beetle)
}

spec fn has_spread(before: Ripple, after: Ripple) -> Bool {
  after.footstep == before.footstep and after.age == before.age + 1
}
