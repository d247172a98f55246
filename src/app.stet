// The state of the interface around a hunt.
import random { Rng }
import ./best { Best }
import ./hunt { Hunt }
import ./ticks

const min_card_ticks = 2 * ticks.per_second
const space_rest = 500ms

pub type App {
  pub night: Hunt,
  pub readonly best: Best,
  // The guide is the first screen, and is also how the game is paused.
  pub is_showing_guide: Bool = true,
  // How long this night's closing card has been on the screen.
  card_ticks: Size = 0,
  is_ending_recorded: Bool = false,
  // Space has gone on from the trails or the guide, and hasn't had its rest since.
  is_space_held_off: Bool = false,
  last_space: Duration = 0s,
  later_seeds: Rng,
}

pub fn App.new(seed: u64, best: Best) -> App {
  App { night: Hunt(seed), best, later_seeds: random.new(seed) }
}

pub fn App.hold_off_space(edit self) { @is_space_held_off = true }

// Call this for every Space, whatever becomes of it. Returns whether it's to be ignored.
pub fn App.note_space(edit self, now: Duration) -> Bool {
  if now - @last_space >= space_rest { @is_space_held_off = false }
  @last_space = now
  @is_space_held_off
}

pub fn App.record_score(edit self) { @best.record(@night.score) }

pub fn App.has_unrecorded_ending(self) -> Bool { @night.phase is :over and not @is_ending_recorded }

pub fn App.mark_ending_recorded(edit self) { @is_ending_recorded = true }

// The closing card waits for the last footstep to fade, so as not to cover it.
pub fn App.has_card(self) -> Bool { @night.phase is :over and @night.ripples.is_empty() }

pub fn App.count_card_tick(edit self) { @card_ticks += 1 }

pub fn App.can_start_next_night(self) -> Bool {
  @card_ticks >= min_card_ticks and @night.is_silent()
}

pub fn App.start_next_night(edit self) {
  // Asking too early changes nothing, and each night's card is timed afresh.
  claim if old @card_ticks * ticks.ms < 2000 { identical(self, old self) }
  claim identical(self, old self) or @card_ticks == 0

  if not @can_start_next_night() { return }
  @night = @night.next_night(@later_seeds.next())
  @card_ticks = 0
  @is_ending_recorded = false
  if @night.level is :first { @best.begin_run() }
}
