// ears [--seed N] [--best FILE]
//
// Plays Ears Above the Sand on the terminal until the user quits.
import cli
import screen_io { ScreenIo }
import settings
import system
import terminal
import extra/term_ui as ui
import ./app { App }
import ./best { Best, Storage }
import ./best_file
import ./view
import ./waiting/long_wait
import ./waiting/outbox
import ./waiting/relay

claim never uses files except [files.read, best_file.raise]

// Ears Above the Sand: hunt unseen beetles by ear, as a fennec fox.
data Options {
  seed: u64?,       // play the same nights each time
  best: cli.File?,  // keep the best score in this file
}

Options is cli.Cli

// How long the program has to finish after a signal such as SIGTERM.
const time_to_stop = 5s

// Takes over the terminal, runs the view until it ends, and then puts the terminal back.
//
// `after_pass` is called after each pass of the view. It's there for the tests, whose simulated
// machine would otherwise draw a picture in no time.
fn run_on_screen(edit app: App, after_pass: concurrent fn()) -> ui.Ending {
  options = ui.Options { uses_mouse: false, redraw_on: long_wait.ended }
  (ending, received) = with Stdout = relay.StdoutRelay {}, Clock = relay.GameClock {} {
    terminal.full_screen(time_to_stop, screen => outbox.send_during(() => {
      view_ending = with ScreenIo = screen.io(), ScreenIo = relay.ScreenRelay {} {
        ui.run(edit app, options, (edit draft, edit provider) => with ui.View = edit provider {
          view.show(edit draft, relay.begin_pass())
          after_pass()
        })
      }

      // This can't wait until the screen is restored, which a frozen terminal may never allow.
      as_cleanup(() => app.record_score())
      view_ending
    }))
  }

  // If a signal stopped the program, it exits by that signal once main has returned.
  if received is some(signal) { Signals.exit_with_signal(signal) }
  ending
}

fn best_storage(options: Options) -> Storage {
  if options.best is some(file) { return :file(file.path()) }
  if options.seed is not none { return :memory }
  in_home = settings.path("HOME/.ears-best") catch _ { none }
  if in_home is some(path) { :file(path) } else { :no_home }
}

fn report_unsaved(score: Size, storage: Storage) {
  place: Text = if storage is :file(path) { " to {path.display()}" } else { "" }
  Log.line("ears: score {score} not saved{system.unquoted_line(place)}")
}

fn main() -> u8 {
  options = cli.read<Options>("ears") catch e { return cli.report(e) }
  storage = best_storage(options)
  var app = App(options.seed else Random.bytes(8).load_le64(0), Best(storage))
  ending: ui.Ending? = run_on_screen(edit app, after_pass: () => {}) catch e {
    Log.line("ears: can't use the terminal: {e}")
    none
  }

  if app.best.unsaved is some(score) { report_unsaved(score, storage) }
  match ending {
    none => 1
    some(:quit) => if app.best.unsaved is none { 0 } else { 1 }
    some(:interrupted) => 130  // as a shell reports Ctrl-C
  }
}
