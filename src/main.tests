// These tests run the real main on a fake terminal. Time is simulated, so waiting takes no time.
import io
import sockets { FakeSignals }
import system { FakeDisk, FakeEnv, FakeLog, FakeStdin, FakeStdout }
import unix { FakeTerminal, SignalKind }
import ./testing/hunts { easy_seed }
import ./testing/link { Link }

with main

// This lets src/testing/event_loop.tests reach a private function.
pub fn run_for_test(edit game: App, after_pass: concurrent fn()) {
  _ = run_on_screen(edit game, after_pass)
}

test "q quits, and the terminal is put back" {
  // If the q were lost, the program would rightly keep running.
  run_as_written()
  Stdin.after(1s, " ")
  Stdin.after(2s, "q")
  expect main() == 0 and Terminal.mode is :normal
  expect Link.delivered().any(output => output.bytes.contains("pounce"))
}

test "Ctrl-C isn't a success" {
  run_as_written()
  Stdin.after(1s, "\x03")
  expect main() == 130
}

test "the terminal is put back after SIGTERM" {
  run_as_written()  // If the signal were lost, the program would rightly keep running.
  Signals.after(1s, :term)
  _ = main()
  expect Terminal.mode is :normal and Signals.exit_signal == :term
}

test "it says so if there's no terminal" {
  Terminal.attached = false
  expect main() == 1 and Log.lines.any(line => line.contains("can't use the terminal"))
}

type Obstacle = nothing | no_folder | full_disk | diary | higher_score | no_home | seed_only
type WayOut = keys(Text) | signal(SignalKind) | end_of_input

test "however I leave, my score is in the file or I'm told that it isn't" {
  run_as_written()
  ways: List<(WayOut, u8)> = [
    (:keys("q"), 0),
    (:keys("\x03"), 130),
    (:end_of_input, 130),
    (:signal(:term), 130),
    (:signal(:hup), 130),
    (:signal(:int), 130),
    (:signal(:quit), 130),
  ]
  ((way, usual_code), obstacle, does_earn) = (each(ways), each(Obstacle.all), each(false, true))
  if obstacle is not :no_folder { io.make_folders("my den") }
  Env.arguments = ["--seed", "{easy_seed}", "--best", "my den/b"]
  match obstacle {
    :nothing | :no_folder => {}
    :full_disk => Fs.free_bytes = 0
    :diary => io.save("my den/b", "dear diary")
    :higher_score => io.save("my den/b", "50")
    :seed_only => Env.arguments.truncate(2)
    :no_home => {
      Env.arguments = []
      Random.bytes.answer_next(u64(easy_seed).le_bytes())
    }
  }

  // The last key comes after the catch has earned 20.
  Stdin.after(0s, if does_earn { "\r3 " } else { "\r" })
  Stdin.after(2s, if way is :keys(keys) { keys } else { "1" })
  Stdin.stays_open = way is not :end_of_input
  signal: SignalKind? = if way is :signal(kind) { kind } else { none }
  if signal is some(kind) { Signals.after(2s, kind) }
  code = main()

  in_file = best_file.load("my den/b") catch _ { 0 }
  if does_earn and in_file < 20 and obstacle is not :seed_only {
    place = if obstacle is :no_home { "" } else { " to my den/b" }
    expect Log.lines == ["ears: score 20 not saved{place}"] and obstacle is not :nothing
    expect code == if usual_code == 0 { 1 } else { usual_code }
  } else {
    expect Log.lines.is_empty() and code == usual_code
  }

  expect Signals.exit_signal == signal
}
