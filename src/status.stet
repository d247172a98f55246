// The words above and below the sand.
import ./hunt { Attempt, Hunt }
import ./sand { Pose }
import ./fox

pub fn message(night: Hunt) -> Text {
  match night.phase {
    :hunting => advice(night)
    :revealing(attempt) => verdict(attempt, night.fox.pose)
    :over => ""
  }
}

// This is drawn from the fox and its ears alone.
fn advice(night: Hunt) -> Text {
  if night.fox.flight is not none { return "In the air…" }
  if night.ripples.last() is some(ripple) {
    reach = ripple.footstep.reach
    if reach > fox.quiet_reach { return "A hurried step! It carries {meters(reach)}." }
    return "A soft step. It carries {meters(reach)}."
  }

  if not night.fox.is_frozen() { return "Keep still…" }
  if night.pounces == 0 and not night.scratches().is_empty() {
    return "Turn toward the ear that jumps first. Pounce when both reach the leap line."
  }

  "Frozen, and listening."
}

fn verdict(attempt: Attempt, landed: Pose) -> Text {
  kind = attempt.quarry.beetle.kind
  if attempt.is_catch {
    return "Crunch! A {kind.name} beetle: {kind.bites.with_noun("bite", "bites")}."
  }

  place = attempt.quarry.beetle.pose.place
  (ahead, right) = (landed.forward_offset(place), landed.right_offset(place))
  side = if ahead.abs() > right.abs() {
    if ahead > 0 { "ahead of you" } else { "behind you" }
  } else {
    if right > 0 { "to your right" } else { "to your left" }
  }

  "Only sand. The {kind.name} beetle was {meters(landed.place.distance(place))} {side}."
}

fn meters(length: sand.Distance) -> Text {
  tenths = (length + 50) / 100
  "{tenths / 10}.{tenths % 10} m"
}
