import random { Rng }

// Returns one that has sounded just the same, but has been somewhere else, doing something else.
pub fn double_of(original: Prey, edit rng: Rng) -> Prey {
  var double = Prey(Beetle.arrive(original.beetle.kind, original.beetle.pose.place, edit rng))
  for _ in original.trail {
    double.dig(original.beetle.pose, is_on_ground: true, extra_pace: 0)
  }

  if not original.beetle.is_bolting() {
    double.react_to(Footstep { place: double.beetle.pose.place, reach: 0 })
  }

  Prey {
    ..double,
    last_scratch: original.last_scratch,
    previous_scratch: original.previous_scratch,
  }
}

// Returns one that scratched at the same moment, but was heard from where it is now.
pub fn heard_anew(take changed: Prey) -> Prey {
  if edit changed.last_scratch is some(scratch) {
    scratch.reading = hearing.hear(scratch.listener, changed.beetle.pose.place)
    scratch.is_scurry = changed.beetle.is_bolting()
    scratch.history.clear()
  }

  changed
}

pub fn with_star(original: Prey, star_tick: Size) -> Prey { Prey { ..original, star_tick } }
