// The first screen, which says how to play.
import extra/tui { Frame, Style }
import ./beetle { Kind }
import ./hunt
import ./palette { on_night }

pub const columns = 76
pub const rows = 22

const portrait = [`|\      /|`, `| \____/ |`, ` \ -  - / `, `  '.▼▼.'  `]

const lessons: List<(Text, Text)> = [
  ("Listen", "Keep still. Each scratch under the sand pulses in both ears,"),
  ("", "sooner and higher in the nearer one."),
  ("Turn    ←→", "Turn toward that ear until the two are even. If turning makes"),
  ("", "it worse, the sound is behind you, so keep turning."),
  ("Creep   ↑", "Close in until the pulses reach the leap line. Tap slowly:"),
  ("", "hurried steps ring out farther, and what they reach bolts."),
  ("Aim     1 2 3", "Choose a short, middle or long leap. Longer is slower."),
  ("Pounce  Space", "The needle under the ears drifts. Leap to where it will be."),
]

pub fn draw(edit frame: Frame) {
  plain = on_night(palette.moonlight)
  for row in 0..rows { frame.put(0, row, " ".repeat(columns), plain) }
  for row, line in portrait { frame.put(1, row, line, on_night(palette.fur)) }
  title = "E A R S   A B O V E   T H E   S A N D"
  frame.put(15, 1, title, Style { ..on_night(palette.fur), bold: true })
  frame.put(
    15,
    3,
    "You're a fennec. Find {hunt.full_belly_bites} bites of supper before dawn.",
    plain,
  )

  for i, (heading, line) in lessons {
    frame.put(0, 6 + i, heading, on_night(palette.fur))
    frame.put(15, 6 + i, line, plain)
  }

  for i, kind in Kind.all {
    look = palette.look(kind)
    frame.put(0, 15 + i, "{look.glyph} {kind.name}", on_night(look.color))
    frame.put(15, 15 + i, "{kind.habit} ({kind.bites.with_noun("bite", "bites")})", plain)
  }

  frame.put(15, 20, "Space hunt   p pause and see this again   q quit", on_night(palette.fur))
}
