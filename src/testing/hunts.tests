// Hunts for tests to start from, and ways to pass the time in them. The helpers that place or read
// the hidden beetles are in src/hunt.tests, since they need a Hunt's private fields.
import ../hunt { Hunt }
import ./by_ear

// With this seed, the darkling is under a long leap for the first four seconds, which earns 20.
pub const easy_seed = 101689

// With this seed, the darkling of the second and third nights heads straight over open sand.
pub const straight_seed = 31

// Each catch wakes another kind of beetle.
pub fn after_catches(count: Size) -> Hunt { by_ear.play(1, does_lead: true, until_catches: count) }

pub fn three_beetles() -> Hunt { after_catches(2) }

pub fn pass_ticks(edit hunt: Hunt, count: Int) {
  for _ in 0..count { hunt.tick() }
}

pub fn pass_ticks_until(edit hunt: Hunt, ticks_to_dawn: Size) {
  while hunt.ticks_to_dawn > ticks_to_dawn { hunt.tick() }
}
