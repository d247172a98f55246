// These tests run the real event loop on a terminal that stops taking output for a while.
import io
import unix { SignalKind }
import ./main
import ./testing/event_loop {
  LengthMs, Room, Spell, StartMs, at_guide, new_game, play, schedule, screen_at, set_up,
}
import ./testing/hunts { easy_seed, pass_ticks_until, three_beetles }
import ./testing/link { Freeze, Link, Output }

with main

test "a freeze of 24 s takes nothing off the clock, and a Space in it makes no leap" {
  run_as_written()
  game = play([(12300ms, " ")], end: 29s, [Freeze { start: 2300ms, length: 24s }])
  expect screen_at(26500ms).contains("dawn 2:58")
  expect game.hunt.pounces == 0 and game.hunt.fox.flight is none
}

test "dawn doesn't come in a freeze, so Enter can't skip the closing card" {
  run_as_written()
  var game = new_game()
  pass_ticks_until(edit game.hunt, ticks_to_dawn: 20)
  _ = play(
    [(10ms, "a"), (35s, "\r")],
    end: 39s,
    [Freeze { start: 10ms, length: 35500ms }],
    from: game,
  )
  expect screen_at(36s).contains("dawn 0:01")
  for time in [36510ms, 38509ms] {
    screen = screen_at(time)
    expect screen.contains("The sun is up.") and not screen.contains("Enter")
  }

  expect screen_at(38510ms).contains("Enter new run")
}

type Freezes = List<Spell> where 1 <= it.size <= 3

// Three beetles scratch through the hunt's last second, a ring fades, and the card has its time.
fn watch_dawn(freezes: [Freeze]) -> List<Output> {
  var game = new_game()
  game.hunt = three_beetles()
  pass_ticks_until(edit game.hunt, ticks_to_dawn: 20)
  game.hunt.make(:step)
  end = 3500ms + Duration.from_ms(freezes.sum(freeze => freeze.length.ms()))
  _ = play([], end, freezes, from: game)
  Link.delivered().filter(output => output.time < end)
}

test "however the terminal freezes, I see every frame, and each for its full time" (
  drawn: Freezes,
) {
  set_time_limit(120s)
  run_as_written()
  usual = watch_dawn([])
  expect screen_at(3499ms).contains("Enter new run")
  seen = watch_dawn(schedule(drawn))
  expect seen.size == usual.size
  for i in 1..seen.size {
    expect seen[i].bytes == usual[i].bytes

    // A frame stays while the next is refused, and a long wait may add part of a tick.
    extra = (seen[i].time - seen[i - 1].time) - (usual[i].time - usual[i - 1].time)
    expect 0 <= extra.ms() <= drawn.sum(freeze => freeze.1 + 50)
  }
}

test "a wait drops keys from its first second's end until it's over, and at no other time" {
  run_as_written()
  (length, typed_at, is_kept) = each(
    (999ms, 998ms, true),
    (3s, 999ms, true),
    (3s, 1s, false),
    (3s, 2999ms, false),
    (3s, 3001ms, true),
  )
  key = each(" ", "w", "\x1b[C", "3", "p")

  // Turning gives the game something to draw, so the wait begins then.
  keys: List<(Duration, Text)> = [(10ms, "a"), (10ms + typed_at, key)]
  game = play(keys, end: 20ms + length, [Freeze { start: 10ms, length }])
  unfrozen = play([(10ms, if is_kept { "a{key}q" } else { "aq" })])
  expect game.hunt.fox == unfrozen.hunt.fox
  expect game.is_showing_guide == unfrozen.is_showing_guide
}

test "of two steps in one wait, the second comes too soon to be taken" {
  run_as_written()
  (length, message) = each((600ms, "A soft step."), (0s, "A hurried step!"))
  _ = play([(2300ms, "w"), (2600ms, "w")], end: 3s, [Freeze { start: 2300ms, length }])
  expect screen_at(2950ms).contains(message)
}

test "q and Ctrl-C work in a long wait" {
  run_as_written()
  _ = play([(5s, each("q", "\x03"))], freezes: [Freeze { start: 1s, length: 9s }])
  expect Link.delivered().last()?.time == 10s
}

test "a terminal that's frozen from the start is waited for too" {
  run_as_written()
  game = play([(2s, "\r")], end: 4s, [Freeze { start: 0s, length: 3s }], from: at_guide())
  expect game.is_showing_guide
}

test "Ctrl-Z restores the screen before it stops the game, and a long wait drops it" {
  run_as_written()
  (length, is_kept) = each((0s, true), (999ms, true), (3s, false))
  _ = play([(10ms, "\x1a")], end: 4s, [Freeze { start: 10ms, length }])
  outputs = Link.delivered()
  restores = outputs.count(output => output.time < 4s and output.bytes.ends_with("\x1b[?1049l"))
  stops = Terminal.set_input_mode.calls.count(call => call.args.mode is :stopped)
  expect (restores, stops) == if is_kept { (1, 1) } else { (0, 0) }
  expect screen_at(3999ms).contains("Night 1 of 5")
}

table Fidget | keys: Str | signal: SignalKind? {
  go_on      | "\r"      | none
  step       | "w"       | none
  pause      | "p"       | none
  redraw     | "\x0c"    | none
  suspend    | "\x1a"    | none
  quit       | "q"       | none
  interrupt  | "\x03"    | none
  resize     | ""        | :winch
  resume     | ""        | :cont
}

table StopRequest | signal: SignalKind {
  term            | :term
  hup             | :hup
  int             | :int
  quit            | :quit
}

type Fidgets = List<(Fidget, StartMs)> where it.size <= 3

// The terminal freezes on the trails of a catch, and thaws just before the signal would kill.
fn check_signal_saves(start: Duration, room: Size, fidgets: Fidgets, request: StopRequest) {
  io.save("b", "5")
  Env.arguments = ["--seed", "{easy_seed}", "--best", "b"]
  var keys: List<(Duration, Text)> = [(0s, "\r3 ")], time = start
  for (fidget, pause_ms) in fidgets {
    if fidget.signal is some(signal) {
      Signals.after(time, signal)
    } else {
      keys.push((time, fidget.keys))
    }

    time += Duration.from_ms(pause_ms)
  }

  Signals.after(time, request.signal)
  set_up(keys, [Freeze { start, length: time - start + 4900ms, room }])
  _ = main.main()
  expect io.read_text("b") == "20\n"
  expect Link.best_when_blocked().all(best => best == "20\n")

  // With room for the last of its output, a game that I quit is gone before the signal.
  if Link.now() > time { expect Signals.exit_signal == request.signal }
}

test "whatever I do in a freeze, a signal saves my score without waiting for the terminal" (
  start_ms: LengthMs,
  room: Room,
  fidgets: Fidgets,
  request: StopRequest,
) {
  set_time_limit(120s)
  run_as_written()
  check_signal_saves(2s + Duration.from_ms(start_ms), room, fidgets, request)
}

test "a signal saves my score if the terminal froze as Ctrl-Z was restoring the screen" {
  run_as_written()
  check_signal_saves(4s, room: 50, fidgets: [(:suspend, 100)], request: :term)
}

type TapMs = Size where 30 <= it < 500

test "tapping Space through any freezes makes no leap, until I pause for half a second" (
  drawn: Freezes,
  gap_ms: TapMs,
  does_pause: Bool,
) {
  set_time_limit(120s)
  run_as_written()
  var keys = List<(Duration, Text)>(), time = 0s
  for ms in 0..drawn.sum(freeze => freeze.0 + freeze.1) + 1000 by gap_ms {
    time = Duration.from_ms(ms)
    keys.push((time, " "))
  }

  keys.push((time + if does_pause { 500ms } else { 499ms }, " q"))
  game = play(keys, freezes: schedule(drawn), from: at_guide())
  expect not game.is_showing_guide and game.hunt.pounces == 0
  expect (game.hunt.fox.flight is not none) == does_pause
}

test "the taps that Ctrl-Z holds up in a freeze don't look like a pause" {
  run_as_written()
  var keys = List.filled_by(12, i => (300ms * i, copy " "))
  keys.insert(2, (400ms, "\x1a"))
  freeze = Freeze { start: 400ms, length: each(900ms, 2s) }
  game = play(keys, end: 3400ms, [freeze], from: at_guide())
  expect game.hunt.pounces == 0 and game.hunt.fox.flight is none
}
