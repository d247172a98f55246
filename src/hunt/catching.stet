// What a hunt promises about leaping and catching.
part of hunt

spec fn has_landed(before: Hunt, after: Hunt) -> Bool {
  before.fox.flight is not none and after.fox.flight is none
}

spec fn is_under_paws(hunter: Fox, target: Prey) -> Bool {
  sand.squared_gap(hunter.pose.place, target.beetle.pose.place) <= paw_radius * paw_radius
}

spec fn is_eaten(hunt: Hunt, target: Prey) -> Bool {
  hunt.phase is :revealing(attempt) and attempt.is_catch and attempt.quarry.beetle == target.beetle
}

spec fn is_undisturbed(before: Prey, after: Prey) -> Bool {
  after.beetle == before.beetle
    and after.last_scratch == before.last_scratch
    and after.previous_scratch == before.previous_scratch
}

// It's calm, hasn't been heard yet, and is more than 3.5 m from the fox.
spec fn is_newcomer(hunter: Fox, target: Prey) -> Bool {
  not target.beetle.is_bolting()
    and target.last_scratch is none
    and sand.squared_gap(target.beetle.pose.place, hunter.pose.place) > 3500 * 3500
}
