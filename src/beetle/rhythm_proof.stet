// A proof that when a beetle scratches has no bearing on where it goes. The game never runs this.
part of beetle

// This isn't a `proof fn`, since that couldn't call the methods that edit a beetle.
pub fn proof_that_rhythm_never_bends_a_path(
  one: Beetle,
  other: Beetle,
  footstep: Footstep?,
  extra_pace: ExtraPace,
) -> Bool {
  claim if differ_only_in_rhythm(one, other) { result }

  var one_later = one, other_later = other
  if footstep is some(heard) {
    one_later.react_to(heard)
    other_later.react_to(heard)
  } else {
    one_later.tick(extra_pace)
    other_later.tick(extra_pace)
  }

  differ_only_in_rhythm(one_later, other_later)
}

fn differ_only_in_rhythm(a: Beetle, b: Beetle) -> Bool {
  (a.kind, a.pose, a.bolt_ticks_left) == (b.kind, b.pose, b.bolt_ticks_left)
    and (a.next_turn, a.age) == (b.next_turn, b.age)
}
