// The state of the interface around a hunt.
import ./hunt { Hunt }

pub type App {
  pub night: Hunt,
  // The guide is the first screen, and is also how the game is paused.
  pub is_showing_guide: Bool = true,
}

pub fn App.new(seed: u64) -> App { App { night: Hunt(seed) } }
