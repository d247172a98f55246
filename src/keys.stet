// What each key does.
import extra/term_ui as ui
import extra/tui { Event, Key }
import ./app { App }
import ./hunt { Move }
import ./timers
import ./waiting/relay { Wait }

const controls: List<(Key, Move)> = [
  (:left, :turn(:left)),
  (:char('a'), :turn(:left)),
  (:right, :turn(:right)),
  (:char('d'), :turn(:right)),
  (:up, :step),
  (:char('w'), :step),
  (:char('1'), :choose(:short)),
  (:char('2'), :choose(:middle)),
  (:char('3'), :choose(:long)),
  (:char(' '), :pounce),
]

// Returns false to leave the event to the event loop.
pub fn handle(edit game: App, event: Event, wait: Wait, does_fit: Bool) -> Bool {
  // The gaps between taps are real time, since a thumb doesn't wait for the terminal.
  if event is :key(:char(' '), :plain) and game.note_space(ui.elapsed() + wait.space_clock_lead) {
    return true
  }

  match event {
    :key(:char('q'), :plain) => ui.quit()
    :key(:char('c'), :ctrl) => return false
    _ if does_fit and wait.is_long => {}  // A long wait drops every other key.
    :key(key, :plain) if does_fit => press(edit game, key)
    // Suspending restores the screen, and if the terminal froze then, a signal couldn't be heard.
    :key(:char('z'), :ctrl) => {
      timers.save_off_the_clock(edit game)
      return false
    }
    else => return false
  }

  true
}

fn press(edit game: App, key: Key) {
  is_space = key is :char(' ')
  is_pause = key is :char('p') | :char('?')
  if game.is_showing_guide {
    if is_space or key is :enter or is_pause { game.is_showing_guide = false }
    if is_space { game.hold_off_space() }
    return
  }

  if is_pause { game.is_showing_guide = true }
  match game.night.phase {
    :hunting => for (control, move) in controls {
      if key == control { game.night.make(move) }
    }
    :revealing(_) => {
      if is_space or key is :enter { game.night.carry_on() }
      if is_space and game.night.phase is not :revealing(_) { game.hold_off_space() }
    }
    // Space might be a pounce that came just too late.
    :over => if key is :enter { game.start_next_night() }
  }
}
