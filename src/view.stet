// The layout of the screen, and what each key does.
import extra/term_ui as ui
import extra/tui { Event, Frame, Key, Style }
import ./app { App }
import ./ears_view
import ./guide
import ./hunt { Hunt, Move }
import ./palette { on_night }
import ./plot { Plot }
import ./sand_view
import ./status
import ./ticks
import ./waiting/key_count { KeyCount }
import ./waiting/relay { Wait }

const min_columns = 80
const min_rows = 24
const card_columns = 44

const controls: List<(Key, Move)> = [
  (:left, :turn(:left)),
  (:char('a'), :turn(:left)),
  (:right, :turn(:right)),
  (:char('d'), :turn(:right)),
  (:up, :step),
  (:char('w'), :step),
  (:char('1'), :choose(:short)),
  (:char('2'), :choose(:middle)),
  (:char('3'), :choose(:long)),
  (:char(' '), :pounce),
]

pub fn show(edit game: App, wait: Wait) {
  ui.with_size((columns, rows) => {
    // The night waits while the screen is too small, so that no sound goes unseen.
    does_fit = columns >= min_columns and rows >= min_rows

    // Each handler that's offered a key costs a pass of the view, so there's only this one.
    var has_event = false
    ui.intercept_keys(event => {
      has_event = true
      KeyCount.note_handled()
      handle(edit game, event, wait, does_fit)
    })

    // The clock stands still in any wait. A long one has no timers to keep waking the program.
    if does_fit and not wait.is_long and not game.is_showing_guide {
      if run_timers(edit game) { has_event = true }
    }

    // A large picture is slow to draw, and this one wouldn't be shown, since another pass follows.
    if has_event or KeyCount.has_more() { return }

    if does_fit {
      draw(game, columns, rows)
    } else {
      ui.text("Paused. Make the terminal at least {min_columns} by {min_rows}, or press q to quit.")
    }
  })
}

// Returns false to leave the event to the event loop.
fn handle(edit game: App, event: Event, wait: Wait, does_fit: Bool) -> Bool {
  // The gaps between taps are real time, since a thumb doesn't wait for the terminal.
  if event is :key(:char(' '), :plain) and game.note_space(ui.elapsed() + wait.space_clock_lead) {
    return true
  }

  match event {
    :key(:char('q'), :plain) => ui.quit()
    :key(:char('c'), :ctrl) => return false
    _ if does_fit and wait.is_long => {}  // A long wait drops every other key.
    :key(key, :plain) if does_fit => press(edit game, key)
    // Suspending restores the screen, and if the terminal froze then, a signal couldn't be heard.
    :key(:char('z'), :ctrl) => {
      game.record_score()
      ui.repaint()  // As at a night's end, this keeps the save's time off the clock.
      return false
    }
    else => return false
  }

  true
}

fn press(edit game: App, key: Key) {
  is_space = key is :char(' ')
  is_pause = key is :char('p') | :char('?')
  if game.is_showing_guide {
    if is_space or key is :enter or is_pause { game.is_showing_guide = false }
    if is_space { game.hold_off_space() }
    return
  }

  if is_pause { game.is_showing_guide = true }
  match game.night.phase {
    :hunting => for (control, move) in controls {
      if key == control { game.night.make(move) }
    }
    :revealing(_) => {
      if is_space or key is :enter { game.night.carry_on() }
      if is_space and game.night.phase is not :revealing(_) { game.hold_off_space() }
    }
    // Space might be a pounce that came just too late.
    :over => if key is :enter { game.start_next_night() }
  }
}

// Returns whether one was due.
fn run_timers(edit game: App) -> Bool {
  is_tick = ui.every("tick", ticks.length)
  if is_tick { game.night.tick() }

  // The card can appear between two of the night's ticks, so it has a timer that starts with it.
  is_card_tick = has_card(game.night) and ui.every("card", ticks.length)
  if is_card_tick { game.count_card_tick() }

  if game.has_unrecorded_ending() {
    game.record_ending()

    // This keeps the time that the save took out of the timers, or it would count for the card.
    ui.repaint()
  }

  is_tick or is_card_tick
}

fn draw(game: App, columns: Size, rows: Size) {
  ui.column(height: :fill, style: on_night(palette.moonlight), () => {
    ui.spacer()
    if game.is_showing_guide {
      guide_screen(game.best.points)
    } else {
      hunt_screen(game, columns, rows)
    }

    ui.spacer()
  })
}

// The closing card waits for the last footstep to fade, so as not to cover it.
fn has_card(night: Hunt) -> Bool { night.phase is :over and night.ripples.is_empty() }

fn guide_screen(best_score: Size) {
  centered(() => {
    ui.canvas(
      :fixed(guide.columns),
      :fixed(guide.rows),
      (edit frame) => guide.draw(edit frame, best_score),
    )
  })
}

fn centered(children: fn()) {
  ui.row(height: :fit, () => {
    ui.spacer()
    children()
    ui.spacer()
  })
}

fn hunt_screen(game: App, columns: Size, rows: Size) {
  night = game.night

  // The sand has a border, with one row above it and two below.
  var picture = Plot(columns - 2 - ears_view.columns, rows - 2 - 3)
  sand_view.draw(edit picture, night)
  sand_columns = picture.columns + 2
  card: List<Text> = if has_card(night) { status.ending(night, game.best) } else { [] }

  centered(() => ui.column(width: :fixed(sand_columns + ears_view.columns), () => {
    ui.row(() => {
      ui.column(width: :fixed(sand_columns), () => ui.styled_text(status.sky(night)))
      ui.styled_text(status.belly(night))
    })

    ui.row(height: :fixed(picture.rows + 2), () => {
      sand_panel(status.standing(night), picture, card)
      ears_panel(night)
    })

    ui.label(" {status.message(night)}", Style { ..on_night(palette.moonlight), bold: true })
    ui.label(" {key_line(game)}", on_night(palette.dusk))
  }))
}

fn key_line(game: App) -> Text {
  match game.night.phase {
    :hunting => "←→ turn   ↑ creep   Space pounce   1 2 3 leap: {game.night.fox.leap.name.pad_end(6)}   p pause   q quit"
    :revealing(_) =>
      "(1) you listened  1 it was here  * last sound before leap  ⠂⠂ bolt  Space go on"
    :over if not game.can_start_next_night() => "q quit"
    :over if game.night.next_level() is none => "Enter new run   q quit"
    :over => "Enter next night   q quit"
  }
}

fn sand_panel(title: Str, picture: Plot, card: [Text]) {
  ui.panel(title, border_style: on_night(palette.dry_grass), () => {
    ui.canvas(:fixed(picture.columns), :fixed(picture.rows), (edit frame) => {
      frame.put_frame(0, 0, picture.frame())
      if not card.is_empty() { draw_card(edit frame, card) }
    })
  })
}

fn draw_card(edit frame: Frame, lines: [Text]) {
  (left, top) = ((frame.columns - card_columns) / 2, (frame.rows - lines.size) / 2)
  style = on_night(palette.fur)
  for row in (top - 1)..=(top + lines.size) {
    frame.put(left, row, " ".repeat(card_columns), style)
  }

  for i, line in lines {
    frame.put((frame.columns - line.char_count()) / 2, top + i, line, Style {
      ..style,
      bold: i == 0,
    })
  }
}

fn ears_panel(night: Hunt) {
  ui.column(width: :fixed(ears_view.columns), () => {
    ui.spacer()
    ui.canvas(height: :fixed(ears_view.rows), (edit frame) => {
      ears_view.draw(
        edit frame,
        night.fox,
        night.phase is :hunting,
        night.scratches(),
        night.overtaken_scratches(),
      )
    })

    ui.spacer()
  })
}
