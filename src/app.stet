// The state of the interface around a hunt.
import ./hunt { Hunt }

pub type App { pub night: Hunt }

pub fn App.new(seed: u64) -> App { App { night: Hunt(seed) } }
