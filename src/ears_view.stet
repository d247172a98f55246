// Draws the fox's head, whose ears are the meters, and under it a note of each latest scratch.
// Each kind of beetle has its own bar in each ear, which two of its scratches can share, so one
// sound never covers another.
import extra/tui { Frame, Style }
import ./beetle { Kind }
import ./fox { Fox }
import ./hearing { Pulse, Reading }
import ./palette { on_night }
import ./prey { Scratch }

pub const columns = 28
pub const rows = 21

const head = [
  `    /\                /\    `,
  `  /    \            /    \  `,
  `/        \        /        \`,
  `│        │        │        │`,
  `│        │        │        │`,
  `│        │        │        │`,
  `│        │        │        │`,
  `│        │        │        │`,
  `│        │        │        │`,
  `\        │________│        /`,
  ` '-.___              ___.-' `,
  `      <              >      `,
  `       '-._      _.-'       `,
  `           \_▄▄_/           `,
]

const left_ear_column = 0
const right_ear_column = 18
const ear_columns = 10
const meter_top_row = 2
const meter_rows = 8
const eye_row = 11
const first_note_row = 15

const blocks = [' ', '▁', '▂', '▃', '▄', '▅', '▆', '▇', '█']

const needle_notches = 9
const needle_column = 14

// How much of its beetle's bar a scratch fills.
table Share  | offset: Int | columns: Size {
  whole      | 0           | 2
  left_half  | 0           | 1
  right_half | 1           | 1
}

// This isn't given the Hunt, so all that it can know of the beetles is their scratches.
pub fn draw(
  edit frame: Frame,
  hunter: Fox,
  is_hunting: Bool,
  scratches: [Scratch],
  previous: [Scratch] = [],
) {
  for row in 0..rows {
    frame.put(0, row, " ".repeat(columns), on_night(palette.fur))
  }

  for row, line in head { frame.put(0, row, line, on_night(palette.fur)) }

  // A still fox shuts its eyes to listen.
  eyes = if hunter.is_still() { "──    ──" } else { " ●    ● " }
  frame.put(ear_columns, eye_row, eyes, on_night(palette.moonlight))

  if is_hunting and hunter.flight is none { draw_leap_mark(edit frame, hunter) }
  for scratch in previous { draw_pulses(edit frame, scratch, :left_half) }
  for scratch in scratches {
    is_sharing = previous.any(each => each.kind == scratch.kind)
    draw_pulses(edit frame, scratch, if is_sharing { :right_half } else { :whole })
    draw_note(edit frame, scratch, is_stale: scratch.listener != hunter.pose)
  }
}

// The height of a bar, in eighths of a row. It's rounded up, so the faintest pulse still shows.
fn bar_eighths(level: Int) -> Int {
  require 0 <= level <= 100
  claim (result > 0) == (level > 0) and result <= meter_rows * 8

  (level * meter_rows * 8).ceil_div(100)
}

// A meter has fewer heights than there are strengths. So where both pulses would round up to the
// same height, the weaker is rounded down.
fn peak_eighths(pulse: Pulse, reading: Reading) -> Int {
  claim result > 0 and (100 * result - 64 * pulse.strength).abs() < 100
  claim if pulse.strength == reading.strength() { result == bar_eighths(pulse.strength) }
  claim if pulse.strength < reading.strength() { result < bar_eighths(reading.strength()) }

  eighths = bar_eighths(pulse.strength)
  is_weaker = pulse.strength < reading.strength()
  if is_weaker and eighths == bar_eighths(reading.strength()) { eighths - 1 } else { eighths }
}

// Marks how strong a scratch would be if it came from where the fox would land.
fn draw_leap_mark(edit frame: Frame, hunter: Fox) {
  strength = hearing.strength_between(hunter.pose.place, hunter.landing_place())
  row = meter_top_row + meter_rows - bar_eighths(strength).ceil_div(8)
  for ear in [left_ear_column, right_ear_column] {
    frame.put(ear + 1, row, "…".repeat(ear_columns - 2), on_night(palette.dusk))
  }

  frame.put(ear_columns, row, "leap {strength}".pad_start(8), on_night(palette.moonlight))
}

fn draw_pulses(edit frame: Frame, scratch: Scratch, share: Share) {
  draw_pulse(edit frame, left_ear_column, scratch, scratch.reading.left, share)
  draw_pulse(edit frame, right_ear_column, scratch, scratch.reading.right, share)
}

fn draw_pulse(edit frame: Frame, ear_column: Int, scratch: Scratch, pulse: Pulse, share: Share) {
  level = pulse.level(scratch.age_ms)
  style = on_night(palette.look(scratch.kind).color)
  eighths = min(bar_eighths(level), peak_eighths(pulse, scratch.reading))
  column = ear_column + lane(scratch.kind) + share.offset
  for height in 0..eighths.ceil_div(8) {
    block = blocks[min(eighths - height * 8, 8)]
    row = meter_top_row + meter_rows - 1 - height
    frame.put(column, row, "{block}".repeat(share.columns), style)
  }

  // The ear's tip twitches until the pulse begins to fade.
  if level == pulse.strength {
    frame.put(ear_column + 2, 0, "((", style)
    frame.put(ear_column + 6, 0, "))", style)
  }
}

fn lane(kind: Kind) -> Int { 1 + 3 * Int(kind) }

// A note is stale once the fox has moved or turned, since it no longer says where to look.
fn draw_note(edit frame: Frame, scratch: Scratch, is_stale: Bool) {
  row = first_note_row + 2 * Int(scratch.kind)
  look = palette.look(scratch.kind)
  style = on_night(if is_stale { palette.dusk } else { look.color })
  frame.put(1, row, "{look.glyph} {scratch.kind.name}", on_night(look.color))
  words = if is_stale and not scratch.is_scurry { "(you've moved)" } else { drift(scratch) }
  frame.put(columns - words.char_count(), row, words, style)

  (left, right) = (scratch.reading.left.strength, scratch.reading.right.strength)
  frame.put(1, row + 1, "{left}".pad_start(3), style)
  frame.put(needle_column + needle_notches + 2, row + 1, "{right}", style)

  half = "─".repeat(needle_notches)
  frame.put(needle_column - needle_notches, row + 1, "{half}┼{half}", on_night(palette.dusk))
  for reading in scratch.history { frame.put(needle(reading), row + 1, "•", style) }
  frame.put(needle(scratch.reading), row + 1, look.glyph, Style { ..style, bold: true })
}

// The needle leans toward the ear that responded first, to the nearest notch.
fn needle(reading: Reading) -> Int {
  lead = reading.right_lead_ms()
  notches = (lead.abs() * needle_notches + hearing.max_lag_ms / 2) / hearing.max_lag_ms
  needle_column + lead.sign() * notches
}

// Says how the sound has changed since the last scratch that was heard from the same pose.
fn drift(scratch: Scratch) -> Text {
  if scratch.is_scurry { return "scurrying!" }
  before = scratch.history.last() else return ""
  swing = scratch.reading.right_lead_ms() - before.right_lead_ms()
  gain = scratch.reading.strength() - before.strength()

  var words = List<Text>()
  if swing != 0 {
    words.push(if swing < 0 { "←" } else { "→" })
  }

  if gain != 0 {
    words.push(if gain < 0 { "away" } else { "nearer" })
  }

  if words.is_empty() { "steady" } else { words.join(" ") }
}
