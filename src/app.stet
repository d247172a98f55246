// The state of the interface around a hunt.
import random { Rng }
import ./hunt { Hunt }

pub type App {
  pub night: Hunt,
  // The guide is the first screen, and is also how the game is paused.
  pub is_showing_guide: Bool = true,
  later_seeds: Rng,
}

pub fn App.new(seed: u64) -> App { App { night: Hunt(seed), later_seeds: random.new(seed) } }

pub fn App.start_next_night(edit self) { @night = Hunt(@later_seeds.next()) }
