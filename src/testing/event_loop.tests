// Plays through the real event loop, on the machine of main.fakes. A test needs `with main` for it.
import sim
import extra/term_ui as ui
import extra/tui
import ../app { App }
import ../best { Best }
import ../main { Elements }
import ./link { Freeze, Link, Pace }

with main

pub fn at_guide() -> App { App(3, Best(:memory)) }

// A game whose guide has just been left.
pub fn new_game() -> App {
  var game = at_guide()
  game.is_showing_guide = false
  game
}

pub type StartMs = Size where it <= 1200
pub type LengthMs = Size where it <= 3000
pub type Room = Size where it <= 5000

// A freeze that begins as long after the last one's end as its StartMs says.
pub type Spell = (StartMs, LengthMs, Room)

pub fn schedule(spells: [Spell]) -> List<Freeze> {
  var end = 0s
  spells.map(((gap_ms, length_ms, room)) => {
    (start, length) = (end + Duration.from_ms(gap_ms), Duration.from_ms(length_ms))
    end = start + length
    Freeze { start, length, room }
  })
}

pub fn set_up(keys: [(Duration, Text)], freezes: [Freeze], pace: Pace? = none) {
  sim.set_max_delay(0ms)
  Link.connect(freezes, pace)
  for (time, typed) in keys { Stdin.after(time, typed) }
}

// Plays `from`, or else a new game, and returns it as it was when it stopped. If there's an `end`,
// q is typed then. Each pass of the view that paints a picture takes `picture_time`.
pub fn play(
  keys: [(Duration, Text)],
  end: Duration? = none,
  freezes: [Freeze] = [],
  pace: Pace? = none,
  picture_time: Duration = 0s,
  take from: App? = none,
) -> App {
  var game = from else new_game()
  set_up(keys, freezes, pace)
  if end is some(time) { Stdin.after(time, "q") }
  main.run_for_test(edit game, () => {
    if picture_time > 0s and note_pass() is :painted { Timer.block_core(picture_time) }
  })

  game
}

type Pass = blank | painted

fn note_pass() -> Pass {
  // A new canvas isn't painted until the next pass, when its state has its size.
  has_canvas = Elements.advance_to(ui.View.close_node.calls.size) > 1
  has_size = has_canvas and ui.View.take_state.calls.last()?.result is some(some(_))
  if has_size { :painted } else { :blank }
}

// What the terminal showed at that time in the latest game.
pub fn screen_at(time: Duration) -> Text {
  var screen = tui.Pane.new(80, 24, 0)
  for output in Link.delivered().filter(each => each.time <= time) { _ = screen.push(output.bytes) }
  screen.frame(0).text()
}
