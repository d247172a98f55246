// The state of the interface around a hunt.
import random { Rng }
import ./best { Best }
import ./hunt { Hunt }
import ./ticks

const min_card_ticks = 2 * ticks.per_second

pub type Screen = guide | hunt | trails | ending

pub type App {
  pub hunt: Hunt,
  pub readonly best: Best,
  // The guide is the first screen, and is also how the game is paused.
  pub is_showing_guide: Bool = true,
  // Space is ignored before this time, by the clock in src/waiting/space_clock.stet.
  pub space_held_off_until: Duration? = none,
  // How long this hunt's closing card has been on the screen.
  card_ticks: Size = 0,
  is_ending_recorded: Bool = false,
  later_seeds: Rng,
}

pub fn App.new(seed: u64, best: Best) -> App {
  App { hunt: Hunt(seed), best, later_seeds: random.new(seed) }
}

pub fn App.screen(self) -> Screen {
  if @is_showing_guide { return :guide }
  match @hunt.phase {
    :hunting => :hunt
    :revealing(_) => :trails
    :over => :ending
  }
}

pub fn App.record_score(edit self) { @best.record(@hunt.score) }

pub fn App.has_unrecorded_ending(self) -> Bool { @hunt.phase is :over and not @is_ending_recorded }

pub fn App.mark_ending_recorded(edit self) { @is_ending_recorded = true }

// The closing card waits for the last footstep to fade, so as not to cover it.
pub fn App.has_card(self) -> Bool { @hunt.phase is :over and @hunt.ripples.is_empty() }

pub fn App.count_card_tick(edit self) { @card_ticks += 1 }

pub fn App.can_start_next_hunt(self) -> Bool { @card_ticks >= min_card_ticks and @hunt.is_silent() }

pub fn App.start_next_hunt(edit self) {
  // Asking too early changes nothing, and each hunt's card is timed afresh.
  claim if old @card_ticks * ticks.ms < 2000 { identical(self, old self) }
  claim identical(self, old self) or @card_ticks == 0

  if not @can_start_next_hunt() { return }
  @hunt = @hunt.next_hunt(@later_seeds.next())
  @card_ticks = 0
  @is_ending_recorded = false
  if @hunt.night is :first { @best.begin_run() }
}
