// The first screen, which says how to play.
import extra/tui { Frame, Style }
import ./beetle { Kind }
import ./hunt
import ./palette { on_night }

pub const columns = 76
pub const rows = 23

const portrait = [`|\      /|`, `| \____/ |`, ` \ -  - / `, `  '.▼▼.'  `]

const lessons: List<(Text, Text)> = [
  ("Listen", "Keep still. Each scratch under the sand pulses in both ears,"),
  ("", "sooner and higher in the nearer one."),
  ("Turn    ←→", "Turn toward that ear until the two are even. If turning makes"),
  ("", "it worse, the sound is behind you, so keep turning."),
  ("Creep   ↑", "Close in until the pulses reach the leap line. Tap slowly:"),
  ("", "hurried steps ring out farther, and what they reach bolts."),
  ("Aim     1 2 3", "Choose a short, middle or long leap. Longer is slower."),
  ("Pounce  Space", "The needle under the ears drifts. Leap to where it will be."),
  ("Five nights", "A full belly leads to the next, where the beetles are faster."),
  ("", "Six misses wear you out on night 2, and one fewer each night."),
  ("Score", "A bite earns 10, 15 or 20 by leap 1, 2 or 3. Catches in a row"),
  ("", "earn ×2, then ×3. A full belly adds 1 for each spare second."),
]

pub fn draw(edit frame: Frame, best_score: Size) {
  plain = on_night(palette.moonlight)
  for row in 0..rows { frame.put(0, row, " ".repeat(columns), plain) }
  for row, line in portrait { frame.put(1, row, line, on_night(palette.fur)) }
  title = "E A R S   A B O V E   T H E   S A N D"
  frame.put(15, 1, title, Style { ..on_night(palette.fur), bold: true })
  best = "Best {best_score}"
  frame.put(columns - best.size, 1, best, plain)
  frame.put(
    15,
    3,
    "You're a fennec. Find {hunt.full_belly_bites} bites of supper before dawn.",
    plain,
  )

  for i, (heading, line) in lessons {
    frame.put(0, 5 + i, heading, on_night(palette.fur))
    frame.put(15, 5 + i, line, plain)
  }

  for i, kind in Kind.all {
    look = palette.look(kind)
    frame.put(0, 18 + i, "{look.glyph} {kind.name}", on_night(look.color))
    frame.put(15, 18 + i, "{kind.habit} ({kind.bites.with_noun("bite", "bites")})", plain)
  }

  frame.put(15, 22, "Space hunt   p pause and see this again   q quit", on_night(palette.fur))
}
