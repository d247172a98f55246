// Lays out the screen.
import extra/term_ui as ui
import extra/tui { Frame, Style }
import ./app { App }
import ./ears_view
import ./guide
import ./hunt { Hunt }
import ./palette { on_night }
import ./plot { Plot }
import ./sand_view
import ./status

const min_columns = 80
const min_rows = 24
const card_columns = 44

pub fn fits(columns: Size, rows: Size) -> Bool { columns >= min_columns and rows >= min_rows }

pub fn draw(game: App, columns: Size, rows: Size) {
  if not fits(columns, rows) {
    ui.text("Paused. Make the terminal at least {min_columns} by {min_rows}, or press q to quit.")
    return
  }

  ui.column(height: :fill, style: on_night(palette.moonlight), () => {
    ui.spacer()
    if game.is_showing_guide {
      guide_screen(game.best.points)
    } else {
      hunt_screen(game, columns, rows)
    }

    ui.spacer()
  })
}

fn guide_screen(best_score: Size) {
  centered(() => {
    ui.canvas(
      :fixed(guide.columns),
      :fixed(guide.rows),
      (edit frame) => guide.draw(edit frame, best_score),
    )
  })
}

fn centered(children: fn()) {
  ui.row(height: :fit, () => {
    ui.spacer()
    children()
    ui.spacer()
  })
}

fn hunt_screen(game: App, columns: Size, rows: Size) {
  hunt = game.hunt

  // The sand has a border, with one row above it and two below.
  var picture = Plot(columns - 2 - ears_view.columns, rows - 2 - 3)
  sand_view.draw(edit picture, hunt)
  sand_columns = picture.columns + 2
  card: List<Text> = if game.has_card() { status.ending(hunt, game.best) } else { [] }

  centered(() => ui.column(width: :fixed(sand_columns + ears_view.columns), () => {
    ui.row(() => {
      ui.column(width: :fixed(sand_columns), () => ui.styled_text(status.sky(hunt)))
      ui.styled_text(status.belly(hunt))
    })

    ui.row(height: :fixed(picture.rows + 2), () => {
      sand_panel(status.standing(hunt), picture, card)
      ears_panel(hunt)
    })

    ui.label(" {status.message(hunt)}", Style { ..on_night(palette.moonlight), bold: true })
    ui.label(" {key_line(game)}", on_night(palette.dusk))
  }))
}

fn key_line(game: App) -> Text {
  match game.hunt.phase {
    :hunting => "←→ turn   ↑ creep   Space pounce   1 2 3 leap: {game.hunt.fox.leap.name.pad_end(6)}   p pause   q quit"
    :revealing(_) =>
      "(1) you listened  1 it was here  * last sound before leap  ⠂⠂ bolt  Space go on"
    :over if not game.can_start_next_hunt() => "q quit"
    :over if game.hunt.next_night() is none => "Enter new run   q quit"
    :over => "Enter next night   q quit"
  }
}

fn sand_panel(title: Str, picture: Plot, card: [Text]) {
  ui.panel(title, border_style: on_night(palette.dry_grass), () => {
    ui.canvas(:fixed(picture.columns), :fixed(picture.rows), (edit frame) => {
      frame.put_frame(0, 0, picture.frame())
      if not card.is_empty() { draw_card(edit frame, card) }
    })
  })
}

fn draw_card(edit frame: Frame, lines: [Text]) {
  (left, top) = ((frame.columns - card_columns) / 2, (frame.rows - lines.size) / 2)
  style = on_night(palette.fur)
  for row in (top - 1)..=(top + lines.size) {
    frame.put(left, row, " ".repeat(card_columns), style)
  }

  for i, line in lines {
    frame.put((frame.columns - line.char_count()) / 2, top + i, line, Style {
      ..style,
      bold: i == 0,
    })
  }
}

fn ears_panel(hunt: Hunt) {
  ui.column(width: :fixed(ears_view.columns), () => {
    ui.spacer()
    ui.canvas(height: :fixed(ears_view.rows), (edit frame) => {
      ears_view.draw(
        edit frame,
        hunt.fox,
        hunt.phase is :hunting,
        hunt.scratches(),
        hunt.pulsing_previous_scratches(),
      )
    })

    ui.spacer()
  })
}
