// One pass of the view, which takes a key, runs the timers and draws the screen.
import extra/term_ui as ui
import ./app { App }
import ./keys
import ./layout
import ./timers
import ./waiting/key_count { KeyCount }
import ./waiting/relay { Wait }

pub fn show(edit game: App, wait: Wait) {
  ui.with_size((columns, rows) => {
    does_fit = layout.fits(columns, rows)

    // Each handler that's offered a key costs a pass of the view, so there's only this one.
    var has_key = false
    ui.intercept_keys(event => {
      has_key = true
      KeyCount.note_handled()
      keys.handle(edit game, event, wait, does_fit)
    })

    // The hunt stands still while the screen is too small, so that no sound goes unseen. The clock
    // stands still in any wait, and a long one has no timers to keep waking the program.
    is_running = does_fit and not wait.is_long and not game.is_showing_guide
    was_timer_due = is_running and timers.run(edit game)

    // A large picture is slow to draw, and only the last pass's is shown.
    is_last_pass = not (has_key or was_timer_due or KeyCount.has_more())
    if is_last_pass { layout.draw(game, columns, rows) }
  })
}
