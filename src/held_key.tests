// These tests hold keys down in the real event loop, on a machine that takes time over a picture.
import tasks
import extra/tui
import ./app { App }
import ./hunt { Move }
import ./main
import ./sand
import ./testing/event_loop { Spell, at_guide, new_game, play, schedule, screen_at }
import ./testing/link { Freeze, Link, Pace }
import ./ticks
import ./waiting/relay { GameClock }

with main

fn hold(key: Str, count: Size) -> List<(Duration, Text)> {
  List.filled_by(count, i => (Duration.from_ms(i * 1000 / 30), copy key))
}

fn time_hunted(game: App) -> Duration {
  Duration.from_ms(ticks.ms) * (hunt.night_ticks - game.hunt.ticks_to_dawn)
}

test "the clock keeps time while I hold a key" {
  set_time_limit(120s)
  run_as_written()
  _ = play(hold(each("d", "a", "\x1b[C", "w"), 315), end: 10500ms, picture_time: 12ms)
  expect screen_at(10500ms).contains("dawn 2:50")
}

test "after 246 turns at 30 a second, I leap due east" {
  set_time_limit(120s)
  run_as_written()
  game = play(hold("d", 246) + [(8200ms, "3 ")], end: 10200ms, picture_time: 12ms)
  expect game.hunt.fox.pose.heading == sand.east
  expect screen_at(10200ms).contains("Only sand. The darkling beetle was 3.5 m to your left.")
}

test "a freeze while I hold a key takes just its own length off the night" {
  set_time_limit(120s)
  run_as_written()
  _ = play(
    hold("d", 465),
    end: 15500ms,
    [Freeze { start: 2500ms, length: 10s }],
    picture_time: 12ms,
  )
  expect screen_at(15500ms).contains("dawn 2:55")
}

table Press | keys: Str | move: Move? {
  left      | "\x1b[D"  | :turn(:left)
  right     | "d"       | :turn(:right)
  step      | "w"       | :step
  short     | "1"       | :choose(:short)
  long      | "3"       | :choose(:long)
  unused    | "x"       | none
}

type Presses = List<Press> where 1 <= it.size <= 5
type PictureMs = Size where it < ticks.ms
type GapMs = Size where 5 <= it <= 100

test "if a picture takes less than a tick, no keys slow the night, and they all act in order" (
  presses: Presses,
  gap_ms: GapMs,
  picture_ms: PictureMs,
) {
  set_time_limit(120s)
  run_as_written()
  var keys = List<(Duration, Text)>(), expected = new_game().hunt
  for i in 0..1000 / gap_ms {
    press = presses[i % presses.size]
    keys.push((Duration.from_ms(i * gap_ms), press.keys))
    if press.move is some(move) { expected.make(move) }
  }

  game = play(keys, end: 1025ms, picture_time: Duration.from_ms(picture_ms))
  expect 1s <= time_hunted(game) <= 1050ms
  expect game.hunt.fox.pose.heading == expected.fox.pose.heading
  expect game.hunt.fox.leap == expected.fox.leap
}

table Scrap  | bytes: Str {
  letter     | "d"
  arrow      | "\x1b[C"
  escape     | "\x1b"
  bracket    | "["
  open_paste | "\x1b[200~"
  end_paste  | "\x1b[201~"
  click      | "\x1b[<0;1;1M"
  focus      | "\x1b[I"
  tab        | "\t"
  line_end   | "\r\n"
  accent     | "é"
  redraw     | "\x0c"
  suspend    | "\x1a"
  resize     | ""
}

// What follows a scrap. A long pause is enough for the event loop to give up on a sequence.
table Pause | time: Duration {
  nothing   | 0s
  short     | 10ms
  long      | 120ms
}

type Scraps = List<(Scrap, Pause)> where it.size <= 10

fn check_never_blank(scraps: Scraps) {
  var keys = List<(Duration, Text)>(), time = 10ms
  for (scrap, pause) in scraps {
    if scrap is :resize { Signals.after(time, :winch) } else { keys.push((time, scrap.bytes)) }
    time += pause.time
  }

  // Unlike a q, a signal can't be taken for part of a paste.
  var screen = tui.Pane.new(80, 24, 0)
  Signals.after(time + 100ms, :term)
  _ = play(keys)
  for output in Link.delivered() {
    _ = screen.push(output.bytes)
    is_frame = output.bytes.ends_with("\x1b[?2026l")
    if is_frame { expect screen.frame(0).text().contains("Night 1 of 5") }
  }
}

test "whatever arrives together or in parts, every frame has its picture" (scraps: Scraps) {
  set_time_limit(120s)
  run_as_written()
  check_never_blank(scraps)
}

test "the frame after Ctrl-Z has its picture, though more keys came with it" {
  run_as_written()
  check_never_blank([(:suspend, :nothing), (:letter, :nothing), (:letter, :long)])
}

test "an arrow has its picture after an Esc that the event loop gave up on" {
  run_as_written()
  check_never_blank([(:escape, :long), (:arrow, :long)])
}

test "pictures do take time on the slow machine, and at two ticks each the night is half as fast" {
  run_as_written()
  game = play(hold("d", 60), end: 2s, picture_time: 100ms)
  expect time_hunted(game) == 1s and game.hunt.fox.pose.heading == 6
}

// How far the game's clock has fallen behind.
fn time_waited() -> Duration {
  games_time = with Clock = GameClock {} { Clock.monotonic() }
  Clock.monotonic() - games_time
}

test "a picture that's being drawn as the terminal thaws is no part of the wait" {
  run_as_written()

  // The turn's picture is refused at 60 ms, and the first tick's is drawn from 65 to 85.
  _ = play([(40ms, "d")], end: 300ms, [Freeze { start: 50ms, length: 25ms }], picture_time: 20ms)
  expect time_waited() <= 15ms
}

test "a turn in a wait's first second is kept, though the game was still drawing" {
  run_as_written()

  // The first picture is refused at 40 ms.
  game = play(
    [(1030ms, "d"), (1035ms, "d")],
    end: 3s,
    [Freeze { start: 10ms, length: 2s }],
    picture_time: 40ms,
  )
  expect game.hunt.fox.pose.heading == new_game().hunt.fox.pose.heading + 2
}

type SpellMs = Size where it <= 150
type Stutters = List<(SpellMs, SpellMs)> where 1 <= it.size <= 4

test "while I hold a key, the night waits for what the terminal refuses, and for nothing else" (
  stutters: Stutters,
  picture_ms: PictureMs,
) {
  set_time_limit(120s)
  run_as_written()
  picture_time = Duration.from_ms(picture_ms)

  // No game could see a thaw that came and went behind one picture, so the freezes are well apart.
  spells: List<Spell> = stutters.map(((gap_ms, length_ms)) => (200 + gap_ms, length_ms, 0))
  _ = play(hold("d", 63), end: 2100ms, schedule(spells), picture_time: picture_time)

  // A picture that's drawn just before a thaw can't be told from one that's drawn just after.
  unsure = picture_time * 2 * stutters.size
  expect Link.time_refused() - unsure <= time_waited() <= Link.time_refused()
}

type SlowPictureMs = Size where 1 <= it <= 1500
type FreezeMs = Size where it <= 3000

fn check_keys_kept(picture_ms: SlowPictureMs, wait_ms: FreezeMs) {
  // The wait begins when the first picture is ready.
  (ready, thaw) = (Duration.from_ms(picture_ms), Duration.from_ms(picture_ms + wait_ms))
  turns = hold("d", 150)
    .filter(((time, _)) => { time <= thaw + 300ms and (time < ready + 1s or time > thaw) })
  game =
    play(turns, end: thaw + 300ms, [Freeze { start: 1ms, length: thaw - 1ms }], picture_time: ready)
  expect game.hunt.fox.pose.heading == (new_game().hunt.fox.pose.heading + turns.size) % 24
}

test "however slow the pictures, no key is dropped in a wait's first second or after its thaw" (
  picture_ms: SlowPictureMs,
  wait_ms: FreezeMs,
) {
  set_time_limit(120s)
  run_as_written()
  check_keys_kept(picture_ms, wait_ms)
}

test "a key is kept that was typed while the terminal had its turn, before a picture" {
  run_as_written()
  check_keys_kept(picture_ms: 75, wait_ms: 1131)
}

// A turn is then about 17 KB of output.
fn enlarge_terminal() {
  (Terminal.columns, Terminal.rows) = (160, 50)
  Env.vars["TERM"] = "xterm"
  Env.vars["COLORTERM"] = "truecolor"
}

test "the night keeps time on a terminal that takes each frame in pieces" {
  run_as_written()
  enlarge_terminal()
  game = play(hold("d", 60), end: 2025ms, pace: Pace { gap: 10ms, bytes: 12288 }, picture_time: 5ms)
  expect time_hunted(game) == 2s
}

type ReadGapMs = Size where 1 <= it <= 25
type BytesPerMs = Size where 480 <= it <= 1500

test "a held key doesn't slow the night on any terminal that can keep up with it" (
  gap_ms: ReadGapMs,
  rate: BytesPerMs,
) {
  set_time_limit(120s)
  run_as_written()
  enlarge_terminal()
  pace = Pace { gap: Duration.from_ms(gap_ms), bytes: rate * gap_ms }

  // The first frame fills the whole screen, and may well be a wait.
  (_, waited_at_first) = tasks.all(
    () => play(hold("d", 45), end: 1500ms, pace: pace, picture_time: 2ms),
    () => {
      _ = tasks.sleep(1s)

      // The clock also stands still while a frame is read, and then catches up.
      var least = forever
      for _ in 0..100 {
        least = min(least, time_waited())
        _ = tasks.sleep(1ms)
      }

      least
    },
  )
  expect time_waited() == waited_at_first
}

test "a short freeze is still a wait on a large terminal with a key held" {
  run_as_written()
  enlarge_terminal()

  // The turn's frame is refused at 200 ms.
  length = each(1ms, 20ms, 49ms, 50ms, 120ms)
  _ = play(hold("d", 12), end: 400ms, [Freeze { start: 200ms, length }])
  expect time_waited() == length
}

type TapMs = Size where 440 <= it < 500

test "the keys that a slow terminal holds up don't make steady taps of Space look like a pause" (
  gap_ms: ReadGapMs,
  rate: BytesPerMs,
  tap_ms: TapMs,
) {
  set_time_limit(120s)
  run_as_written()
  enlarge_terminal()
  taps = List.filled_by(4, i => (Duration.from_ms(i * tap_ms), copy " "))
  keys = (taps + hold("d", 45)).sorted_by(key => key.0)
  pace = Pace { gap: Duration.from_ms(gap_ms), bytes: rate * gap_ms }
  game = play(keys, end: 1500ms, pace: pace, from: at_guide())
  expect not game.is_showing_guide and game.hunt.fox.flight is none
}
