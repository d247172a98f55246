// What each key does.
import extra/term_ui as ui
import extra/tui { Event, Key }
import ./app { App }
import ./hunt { Move }
import ./timers
import ./waiting/relay { Wait }

const space_rest = 500ms

const controls: List<(Key, Move)> = [
  (:left, :turn(:left)),
  (:char('a'), :turn(:left)),
  (:right, :turn(:right)),
  (:char('d'), :turn(:right)),
  (:up, :step),
  (:char('w'), :step),
  (:char('1'), :choose(:short)),
  (:char('2'), :choose(:middle)),
  (:char('3'), :choose(:long)),
  (:char(' '), :pounce),
]

// Returns false to leave the event to the event loop.
pub fn handle(edit game: App, event: Event, wait: Wait, does_fit: Bool) -> Bool {
  if event is :key(:char(' '), :plain) {
    handle_space(edit game, event, wait, does_fit)
  } else {
    act_on(edit game, event, wait, does_fit)
  }
}

// Once Space has gone on to another screen, it's ignored until it has had a rest, so that a double
// tap isn't a pounce. Every Space starts that rest again, even one that would have been dropped.
fn handle_space(edit game: App, space: Event, wait: Wait, does_fit: Bool) -> Bool {
  now = ui.elapsed() + wait.space_clock_lead
  is_held_off = game.space_held_off_until is some(end) and now < end
  screen = game.screen()
  is_handled = is_held_off or act_on(edit game, space, wait, does_fit)
  needs_rest = is_held_off or game.screen() != screen
  game.space_held_off_until = if needs_rest { now + space_rest } else { none }
  is_handled
}

fn act_on(edit game: App, event: Event, wait: Wait, does_fit: Bool) -> Bool {
  match event {
    :key(:char('q'), :plain) => ui.quit()
    :key(:char('c'), :ctrl) => return false
    _ if does_fit and wait.is_long => {}  // A long wait drops every other key.
    :key(key, :plain) if does_fit => press(edit game, key)
    // Suspending restores the screen, and if the terminal froze then, a signal couldn't be heard.
    :key(:char('z'), :ctrl) => {
      timers.save_off_the_clock(edit game)
      return false
    }
    else => return false
  }

  true
}

fn press(edit game: App, key: Key) {
  if key is :char('p') | :char('?') {
    game.is_showing_guide = not game.is_showing_guide
    return
  }

  does_go_on = key is :char(' ') | :enter
  match game.screen() {
    :guide => if does_go_on { game.is_showing_guide = false }
    :hunt => for (control, move) in controls {
      if key == control { game.hunt.make(move) }
    }
    :trails => if does_go_on { game.hunt.carry_on() }
    // Space might be a pounce that came just too late.
    :ending => if key is :enter { game.start_next_hunt() }
  }
}
