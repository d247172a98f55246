// Holds the game's output until the terminal takes it. So the game still hears keys and signals
// while the terminal is frozen, but its clock stands still, and with it every timer.
import screen_io { ScreenIo }
import tasks

const long_wait = 1s

// A working terminal takes a large frame in pieces. The game gives it this long before doing
// anything else, or the time spent on the next frame would count as part of the wait.
const draw_wait = 5ms

const changed = tasks.Notify.new()
pub const long_wait_ended = tasks.Notify.new()

pub data Wait {
  // How long the terminal has been refusing output.
  current: Duration = 0s,
  // All the time so far in which keys were read, but the clock stood still.
  uncounted: Duration = 0s,
}

pub fn Wait.is_long(self) -> Bool { @current >= long_wait }

shared port Outbox = Backlog {
  add,
  unsent,
  begin_wait,
  end_write,
  hold_up_keys,
  wait,
  time,
  begin_bypass,
  end_bypass,
}

default Outbox = Backlog {}

type Backlog {
  bytes: List<u8> = [],
  refused_at: MonotonicTime? = none,
  // No key is read for this long, from the start of the current wait.
  key_delay: Duration = 0s,
  earlier_waits: Duration = 0s,
  earlier_uncounted: Duration = 0s,
  is_bypassed: Bool = false,
}

fn Backlog.add(edit self, bytes: [u8]) {
  if @is_bypassed { return Stdout.write(bytes) }
  @bytes.extend(bytes)
  changed.wake_all()
}

fn Backlog.unsent(self) -> List<u8> { @bytes }

fn Backlog.begin_wait(edit self) { @refused_at = Clock.monotonic() }

fn Backlog.end_write(edit self, sent: Size) {
  ended = @wait()
  @bytes.remove_range(0, sent)
  @earlier_waits += ended.current
  (@earlier_uncounted, @refused_at, @key_delay) = (ended.uncounted, none, 0s)
  changed.wake_all()
  if ended.is_long() { long_wait_ended.wake_all() }
}

fn Backlog.hold_up_keys(edit self, limit: Duration) { @key_delay = max(@key_delay, limit) }

fn Backlog.wait(self) -> Wait {
  current = if @refused_at is some(start) { Clock.monotonic() - start } else { 0s }
  Wait { current, uncounted: @earlier_uncounted + max(current - @key_delay, 0s) }
}

fn Backlog.time(self) -> MonotonicTime { (@refused_at else Clock.monotonic()) - @earlier_waits }

// The screen has to be restored before the program stops or ends. So from here to the next flush,
// output goes straight to the terminal, and blocks the whole program if that's frozen.
fn Backlog.begin_bypass(edit self) {
  if not @bytes.is_empty() { Stdout.write(replace(edit @bytes, [])) }
  @is_bypassed = true
}

fn Backlog.end_bypass(edit self) { @is_bypassed = false }

pub fn wait() -> Wait { Outbox.wait() }

// Sends the output while `game` runs. Once that has returned, a frozen terminal blocks the program.
pub fn send_during<R: Plain>(game: fn() -> R) -> R {
  outcome = tasks.cancel_when(game, () => {
    while changed.wait_until(forever, () => not is_empty()) and tasks.may_wait() { send() }
  })

  Outbox.begin_bypass()
  outcome
}

fn is_empty() -> Bool { Outbox.unsent().is_empty() }

// The limit counts from the start of the current wait.
fn empties_within(limit: Duration) -> Bool {
  Outbox.hold_up_keys(limit)
  changed.wait_until(limit - wait().current, is_empty)
}

fn send() {
  bytes = Outbox.unsent()
  outcome = tasks.cancel_when(
    () => Stdout.write_unbuffered(bytes, more_ms: 0),
    () => {
      // This only gets its turn if the write has to wait, so a working terminal slows no clock.
      if tasks.sleep(0s) is :woke { Outbox.begin_wait() }
      _ = tasks.sleep(forever)
    },
  )

  Outbox.end_write(match outcome {
    :done => bytes.size
    :torn(sent) => sent
    :canceled | :timed_out => 0
    // The terminal has gone, which ends the input too, and so the game.
    :failed(_) | :malformed => bytes.size
  })
}

// Puts the writes that would block in the outbox, and has a clock that leaves out the waits.
pub data Relay {}

pub Relay is Stdout {
  forward write_unbuffered

  fn write(self, bytes: [u8]) { Outbox.add(bytes) }

  fn flush(self) -> Stdout.flush {
    Outbox.end_bypass()
    Stdout.flush()
  }
}

pub Relay is Clock {
  forward now, monotonic_micros

  fn monotonic(self) -> MonotonicTime { Outbox.time() }
}

// Puts the frames in the outbox.
pub data ScreenRelay {}

pub ScreenRelay is ScreenIo {
  forward size, palette, is_full_screen, hold, release, write, read, wait_for_resize

  fn draw(self, text: Str) -> ScreenIo.draw {
    Outbox.add(text)
    _ = empties_within(draw_wait)
    :done
  }

  // Like any other key, Ctrl-Z mustn't keep q or a signal from being heard in a long wait.
  fn suspend(self) -> ScreenIo.suspend {
    if not empties_within(long_wait) { return :unavailable }
    Outbox.begin_bypass()
    outcome = ScreenIo.suspend()
    Outbox.end_bypass()
    outcome
  }
}
