// These tests run the real event loop on a terminal that stops taking output for a while.
import io
import sim
import sockets { FakeSignals }
import system { FakeDisk, FakeEnv, FakeLog, FakeStdin, FakeStdout }
import tasks
import unix { FakeTerminal, SignalKind }
import extra/tui
import ./app { App }
import ./balance
import ./best { Best }
import ./main

// `room` is how many more bytes the terminal's buffer takes.
pub data Freeze { start: Duration, length: Duration, room: Size = 0 }

// A working terminal that reads up to so many bytes at each multiple of `gap`.
pub data Pace { gap: Duration, bytes: Size }

// What a pseudo-terminal on Linux holds.
const buffer_size = 12288

// A piece of output, and when the terminal had taken all of it.
pub data Output { bytes: List<u8>, time: Duration }

pub shared port Link = FakeLink {
  connect,
  set_pace,
  now,
  offer,
  time_to_thaw,
  note_refusal,
  time_refused,
  deliver,
  delivered,
  note_block,
  best_when_blocked,
}

pub data FakeLink {
  connected_at: MonotonicTime = MonotonicTime.distant_past(),
  freezes: List<Freeze> = [],
  pace: Pace? = none,
  reads: Int = 0,
  unread: Size = 0,
  outputs: List<Output> = [],
  // From each write's refusal to the thaw, in all.
  refused: Duration = 0s,
  // What the file b held whenever a write blocked the program, as it could until it's killed.
  bests: List<Text> = [],
}

fn FakeLink.connect(edit self, freezes: [Freeze]) {
  self = FakeLink { connected_at: Clock.monotonic(), freezes }
}

fn FakeLink.set_pace(edit self, pace: Pace) { @pace = pace }

fn FakeLink.now(self) -> Duration { Clock.monotonic() - @connected_at }

fn FakeLink.find_freeze(self) -> Size? {
  now = @now()
  @freezes.find_where(freeze => freeze.start <= now < freeze.start + freeze.length)
}

// Returns how many of that many bytes it takes.
fn FakeLink.offer(edit self, size: Size) -> Size {
  index = @find_freeze() else return @fill_buffer(size)
  taken = min(size, @freezes[index].room)
  @freezes[index].room -= taken
  taken
}

fn FakeLink.fill_buffer(edit self, size: Size) -> Size {
  pace = @pace else return size
  reads = @now().ms() / pace.gap.ms()
  (@unread, @reads) = (max(@unread - (reads - @reads) * pace.bytes, 0), reads)
  taken = min(size, buffer_size - @unread)
  @unread += taken
  taken
}

fn FakeLink.time_to_thaw(self) -> Duration {
  index = @find_freeze() else {
    return if @pace is some(pace) { pace.gap * (@reads + 1) - @now() } else { 0s }
  }

  @freezes[index].start + @freezes[index].length - @now()
}

fn FakeLink.note_refusal(edit self) { @refused += @time_to_thaw() }

fn FakeLink.time_refused(self) -> Duration { @refused }

fn FakeLink.deliver(edit self, bytes: [u8]) { @outputs.push(Output { bytes, time: @now() }) }

fn FakeLink.delivered(self) -> List<Output> { @outputs }

fn FakeLink.note_block(edit self, best: [u8]) { @bests.push(best.utf8_lossy()) }

fn FakeLink.best_when_blocked(self) -> List<Text> { @bests }

pub data LinkStdout {}

pub LinkStdout is Stdout {
  fn write(self, bytes: [u8]) {
    if Link.offer(bytes.size) < bytes.size {
      Link.note_block(Fs.files.get("b") else [])
      Timer.block_core(Link.time_to_thaw())
    }

    Link.deliver(bytes)
  }

  fn flush(self) -> Stdout.flush { :done }

  fn write_unbuffered(self, bytes: [u8], more_ms: Int) -> Stdout.write_unbuffered {
    var sent = Link.offer(bytes.size)
    while sent < bytes.size {
      Link.note_refusal()
      if not await_thaw() {
        if sent == 0 { return :canceled }
        if not tasks.uncanceled(Duration.from_ms(more_ms), await_thaw) { return :torn(sent) }
      }

      sent += Link.offer(bytes.size - sent)
    }

    if sent > 0 { Link.deliver(bytes) }
    :done
  }
}

fn await_thaw() -> Bool { tasks.sleep(Link.time_to_thaw()) is :woke }

with Env = FakeEnv.new(),
  Log = FakeLog.new(),
  Signals = FakeSignals.new(),
  Stdin = FakeStdin { input: [], stays_open: true },
  Fs, Disk, FileInfo, FileControl = FakeDisk.new(),
  Link = FakeLink {},
  Stdout = LinkStdout {},
  Console = FakeStdout.new(),
  Terminal = FakeTerminal.new()

// A game whose guide has just been left.
pub fn new_game(seed: u64 = 3) -> App {
  var game = App(seed, Best(:memory))
  game.is_showing_guide = false
  game
}

pub fn set_up(freezes: [Freeze], keys: [(Duration, Text)]) {
  sim.set_max_delay(0ms)
  Link.connect(freezes)
  for (time, typed) in keys { Stdin.after(time, typed) }
}

// The keys have to end the game.
fn play(edit game: App, freezes: [Freeze], keys: [(Duration, Text)]) -> List<Output> {
  set_up(freezes, keys)
  main.play_on_screen(edit game)
  Link.delivered()
}

pub fn screen_at(outputs: [Output], time: Duration) -> Text {
  var screen = tui.Pane.new(80, 24, 0)
  for output in outputs.filter(each => each.time <= time) { _ = screen.push(output.bytes) }
  screen.frame(0).text()
}

test "a freeze of 24 s takes nothing off the clock, and a Space in it makes no leap" {
  run_as_written()
  var game = new_game()
  outputs = play(edit game, [Freeze { start: 2300ms, length: 24s }], [(12300ms, " "), (29s, "q")])
  expect screen_at(outputs, 26500ms).contains("dawn 2:58")
  expect game.night.pounces == 0 and game.night.fox.flight is none
}

test "dawn doesn't come in a freeze, so Enter can't skip the closing card" {
  run_as_written()
  var game = new_game()
  while game.night.seconds_to_dawn() > 1 { game.night.tick() }
  keys: List<(Duration, Text)> = [(10ms, "a"), (35s, "\r"), (39s, "q")]
  outputs = play(edit game, [Freeze { start: 10ms, length: 35500ms }], keys)
  expect screen_at(outputs, 36s).contains("dawn 0:01")
  for time in [36510ms, 38509ms] {
    screen = screen_at(outputs, time)
    expect screen.contains("The sun is up.") and not screen.contains("Enter")
  }

  expect screen_at(outputs, 38510ms).contains("Enter new run")
}

type StartMs = Size where it <= 1200
type LengthMs = Size where it <= 3000
type Room = Size where it <= 5000

// Each is as long after the last as its StartMs says.
type Freezes = List<(StartMs, LengthMs, Room)> where 1 <= it.size <= 3

fn schedule(drawn: Freezes) -> List<Freeze> {
  var end = 0s
  drawn.map(((gap_ms, length_ms, room)) => {
    (start, length) = (end + Duration.from_ms(gap_ms), Duration.from_ms(length_ms))
    end = start + length
    Freeze { start, length, room }
  })
}

// Three beetles scratch through the night's last second, a ring fades, and the card has its time.
fn watch_dawn(freezes: [Freeze]) -> List<Output> {
  var game = new_game()
  game.night = balance.play(1, does_lead: true, until_catches: 2)
  while game.night.seconds_to_dawn() > 1 { game.night.tick() }
  game.night.make(:step)
  end = 3500ms + Duration.from_ms(freezes.sum(freeze => freeze.length.ms()))
  play(edit game, freezes, [(end, "q")]).filter(output => output.time < end)
}

test "however the terminal freezes, I see every frame, and each for its full time" (
  drawn: Freezes,
) {
  set_time_limit(120s)
  run_as_written()
  (usual, seen) = (watch_dawn([]), watch_dawn(schedule(drawn)))
  expect screen_at(usual, forever).contains("Enter new run")
  expect seen.size == usual.size
  for i in 1..seen.size {
    expect seen[i].bytes == usual[i].bytes

    // A frame stays while the next is refused, and a long wait may add part of a tick.
    extra = (seen[i].time - seen[i - 1].time) - (usual[i].time - usual[i - 1].time)
    expect 0 <= extra.ms() <= drawn.sum(freeze => freeze.1 + 50)
  }
}

test "a wait drops keys from its first second's end until it's over, and at no other time" {
  run_as_written()
  (length, typed_at, is_kept) = each(
    (999ms, 998ms, true),
    (3s, 999ms, true),
    (3s, 1s, false),
    (3s, 2999ms, false),
    (3s, 3001ms, true),
  )
  key = each(" ", "w", "\x1b[C", "3", "p")

  // Turning gives the game something to draw, so the wait begins then.
  var game = new_game(), unfrozen = new_game()
  keys: List<(Duration, Text)> = [(10ms, "a"), (10ms + typed_at, key), (20ms + length, "q")]
  _ = play(edit game, [Freeze { start: 10ms, length }], keys)
  _ = play(edit unfrozen, [], [(10ms, if is_kept { "a{key}q" } else { "aq" })])
  expect game.night.fox == unfrozen.night.fox
  expect game.is_showing_guide == unfrozen.is_showing_guide
}

test "of two steps in one wait, the second comes too soon to be taken" {
  run_as_written()
  (length, message) = each((600ms, "A soft step."), (0s, "A hurried step!"))
  var game = new_game()
  keys: List<(Duration, Text)> = [(2300ms, "w"), (2600ms, "w"), (3s, "q")]
  outputs = play(edit game, [Freeze { start: 2300ms, length }], keys)
  expect screen_at(outputs, 2950ms).contains(message)
}

test "q and Ctrl-C work in a long wait" {
  run_as_written()
  var game = new_game()
  outputs = play(edit game, [Freeze { start: 1s, length: 9s }], [(5s, each("q", "\x03"))])
  expect outputs.last()?.time == 10s
}

test "a terminal that's frozen from the start is waited for too" {
  run_as_written()
  var game = App(3, Best(:memory))
  _ = play(edit game, [Freeze { start: 0s, length: 3s }], [(2s, "\r"), (4s, "q")])
  expect game.is_showing_guide
}

test "Ctrl-Z restores the screen before it stops the game, and a long wait drops it" {
  run_as_written()
  (length, is_kept) = each((0s, true), (999ms, true), (3s, false))
  var game = new_game()
  outputs = play(edit game, [Freeze { start: 10ms, length }], [(10ms, "\x1a"), (4s, "q")])
  restores = outputs.count(output => output.time < 4s and output.bytes.ends_with("\x1b[?1049l"))
  stops = Terminal.set_input_mode.calls.count(call => call.args.mode is :stopped)
  expect (restores, stops) == if is_kept { (1, 1) } else { (0, 0) }
  expect screen_at(outputs, 3999ms).contains("Night 1 of 5")
}

table Fidget | keys: Str | signal: SignalKind? {
  go_on      | "\r"      | none
  step       | "w"       | none
  pause      | "p"       | none
  redraw     | "\x0c"    | none
  suspend    | "\x1a"    | none
  quit       | "q"       | none
  interrupt  | "\x03"    | none
  resize     | ""        | :winch
  resume     | ""        | :cont
}

table StopRequest | signal: SignalKind {
  term            | :term
  hup             | :hup
  int             | :int
  quit            | :quit
}

type Fidgets = List<(Fidget, StartMs)> where it.size <= 3

// The terminal freezes on the trails of a catch, and thaws just before the signal would kill.
fn check_signal_saves(start: Duration, room: Size, fidgets: Fidgets, request: StopRequest) {
  io.save("b", "5")
  Env.arguments = ["--seed", "101689", "--best", "b"]
  var keys: List<(Duration, Text)> = [(0s, "\r3 ")], time = start
  for (fidget, pause_ms) in fidgets {
    if fidget.signal is some(signal) {
      Signals.after(time, signal)
    } else {
      keys.push((time, fidget.keys))
    }

    time += Duration.from_ms(pause_ms)
  }

  Signals.after(time, request.signal)
  set_up([Freeze { start, length: time - start + 4900ms, room }], keys)
  _ = main.main()
  expect io.read_text("b") == "20\n"
  expect Link.best_when_blocked().all(best => best == "20\n")

  // With room for the last of its output, a game that I quit is gone before the signal.
  if Link.now() > time { expect Signals.exit_signal == request.signal }
}

test "whatever I do in a freeze, a signal saves my score without waiting for the terminal" (
  start_ms: LengthMs,
  room: Room,
  fidgets: Fidgets,
  request: StopRequest,
) {
  set_time_limit(120s)
  run_as_written()
  check_signal_saves(2s + Duration.from_ms(start_ms), room, fidgets, request)
}

test "a signal saves my score if the terminal froze as Ctrl-Z was restoring the screen" {
  run_as_written()
  check_signal_saves(4s, room: 50, fidgets: [(:suspend, 100)], request: :term)
}

type TapMs = Size where 30 <= it < 500

test "tapping Space through any freezes makes no leap, until I pause for half a second" (
  drawn: Freezes,
  gap_ms: TapMs,
  does_pause: Bool,
) {
  set_time_limit(120s)
  run_as_written()
  var keys = List<(Duration, Text)>(), time = 0s
  for ms in 0..drawn.sum(freeze => freeze.0 + freeze.1) + 1000 by gap_ms {
    time = Duration.from_ms(ms)
    keys.push((time, " "))
  }

  keys.push((time + if does_pause { 500ms } else { 499ms }, " q"))
  var game = App(3, Best(:memory))
  _ = play(edit game, schedule(drawn), keys)
  expect not game.is_showing_guide and game.night.pounces == 0
  expect (game.night.fox.flight is not none) == does_pause
}

test "the taps that Ctrl-Z holds up in a freeze don't look like a pause" {
  run_as_written()
  var keys = List.filled_by(12, i => (300ms * i, copy " "))
  keys.insert(2, (400ms, "\x1a"))
  keys.push((3400ms, "q"))
  var game = App(3, Best(:memory))
  _ = play(edit game, [Freeze { start: 400ms, length: each(900ms, 2s) }], keys)
  expect game.night.pounces == 0 and game.night.fox.flight is none
}
