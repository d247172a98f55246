// Moves the hunt on, times the closing card, and saves the score when the hunt ends.
import extra/term_ui as ui
import ./app { App }
import ./ticks

// Returns whether a timer was due.
pub fn run(edit game: App) -> Bool {
  is_tick = ui.every("tick", ticks.length)
  if is_tick { game.hunt.tick() }

  // The card can appear between two of the hunt's ticks, so it has a timer that starts with it.
  is_card_tick = game.has_card() and ui.every("card", ticks.length)
  if is_card_tick { game.count_card_tick() }

  if game.has_unrecorded_ending() {
    save_off_the_clock(edit game)
    game.mark_ending_recorded()
  }

  is_tick or is_card_tick
}

pub fn save_off_the_clock(edit game: App) {
  game.record_score()

  // This keeps the save's time out of the timers, or it would count for the hunt or the card.
  ui.repaint()
}
