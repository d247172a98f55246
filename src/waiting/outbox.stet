// Holds the game's output until the terminal takes it. So the game still hears keys and signals
// while the terminal is frozen, but its clock stands still, and with it every timer.
import tasks
import ./holdup { Holdup, long_wait, tick }

// The terminal has this long to take a light frame before the game does anything else.
internal const draw_wait = 5ms

// Output is heavy if a terminal that read this many bytes a second would be `heavy_lag` behind.
// That's about a buffer's worth, so even a working terminal may have to take it in pieces.
const light_rate = 80_000
const heavy_lag = 100ms

const changed = tasks.Notify.new()
pub const long_wait_ended = tasks.Notify.new()

pub data Wait {
  // The terminal had been refusing output for a second when the latest keys came.
  is_long: Bool = false,
  // All the time so far in which keys were read, but the clock stood still.
  uncounted: Duration = 0s,
}

internal shared port Outbox = Backlog {
  add,
  unsent,
  is_heavy,
  is_behind,
  allow_reading,
  begin_wait,
  end_write,
  begin_work,
  end_work,
  begin_read,
  end_read,
  hold_up_keys,
  grace_left,
  waited,
  wait,
  time,
  begin_bypass,
  end_bypass,
}

default Outbox = Backlog {}

type Backlog {
  bytes: List<u8> = [],
  // When a terminal that reads at `light_rate` would have caught up.
  read_by: MonotonicTime = MonotonicTime.distant_past(),
  // The terminal has been slow to read, so its buffer may be full until then.
  behind_until: MonotonicTime = MonotonicTime.distant_past(),
  holdup: Holdup = Holdup(),
  earlier_waits: Duration = 0s,
  earlier_uncounted: Duration = 0s,
  is_bypassed: Bool = false,
}

fn Backlog.add(edit self, bytes: [u8]) {
  if @is_bypassed { return Stdout.write(bytes) }
  @bytes.extend(bytes)

  // The limit lets output become light again soon after a burst.
  now = Clock.monotonic()
  @read_by = min(max(@read_by, now) + 1s * bytes.size / light_rate, now + heavy_lag * 2)
  changed.wake_all()
}

fn Backlog.unsent(self) -> List<u8> { @bytes }

fn Backlog.is_heavy(self) -> Bool { @read_by > Clock.monotonic() + heavy_lag }

fn Backlog.is_behind(self) -> Bool { Clock.monotonic() < @behind_until }

// A terminal that's behind has the end of an earlier frame to read first.
fn Backlog.allow_reading(edit self) {
  @holdup.allow_reading(Clock.monotonic(), if @is_behind() { tick * 2 } else { tick })
}

fn Backlog.begin_wait(edit self) { @holdup.refuse(Clock.monotonic()) }

fn Backlog.end_write(edit self, sent: Size) {
  now = Clock.monotonic()
  ended = replace(edit @holdup, Holdup())
  @bytes.remove_range(0, sent)
  if ended.time_since_grace_began(now) >= draw_wait { @behind_until = now + tick }
  @earlier_waits += ended.waited(now)
  @earlier_uncounted += ended.uncounted(now)
  changed.wake_all()
  if ended.is_long { long_wait_ended.wake_all() }
}

fn Backlog.begin_work(edit self) { @holdup.begin_work(Clock.monotonic()) }

fn Backlog.end_work(edit self) { @holdup.end_work(Clock.monotonic()) }

fn Backlog.begin_read(edit self) { @holdup.begin_read(Clock.monotonic()) }

fn Backlog.end_read(edit self) { @holdup.end_read(Clock.monotonic()) }

fn Backlog.hold_up_keys(edit self, limit: Duration) { @holdup.hold_up_keys(limit) }

fn Backlog.grace_left(self) -> Duration { @holdup.grace_left(Clock.monotonic()) }

fn Backlog.waited(self) -> Duration { @holdup.waited(Clock.monotonic()) }

fn Backlog.wait(self) -> Wait {
  uncounted = @earlier_uncounted + @holdup.uncounted(Clock.monotonic())
  Wait { is_long: @holdup.is_long, uncounted }
}

fn Backlog.time(self) -> MonotonicTime {
  (@holdup.refused_at else Clock.monotonic()) - @earlier_waits
}

// The screen has to be restored before the program stops or ends. So from here to the next flush,
// output goes straight to the terminal, and blocks the whole program if that's frozen.
fn Backlog.begin_bypass(edit self) {
  if not @bytes.is_empty() { Stdout.write(replace(edit @bytes, [])) }
  @is_bypassed = true
}

fn Backlog.end_bypass(edit self) { @is_bypassed = false }

// Sends the output while `game` runs. Once that has returned, a frozen terminal blocks the program.
pub fn send_during<R: Plain>(game: fn() -> R) -> R {
  outcome = tasks.cancel_when(game, () => {
    while changed.wait_until(forever, () => not is_empty()) and tasks.may_wait() { send() }
  })

  Outbox.begin_bypass()
  outcome
}

internal fn is_empty() -> Bool { Outbox.unsent().is_empty() }

internal fn wait_until_empty(limit: Duration) { _ = changed.wait_until(limit, is_empty) }

fn send() {
  bytes = Outbox.unsent()
  var sent = 0
  if Outbox.is_heavy() {
    // A terminal that was keeping up, and now refuses even one byte, is frozen and not just slow.
    if not Outbox.is_behind() { sent = write(bytes.first_items(1)) }
    Outbox.allow_reading()
  }

  Outbox.end_write(sent + write(bytes[sent..]))
}

// Returns how many of the bytes are done with.
fn write(bytes: [u8]) -> Size {
  outcome = tasks.cancel_when(
    () => Stdout.write_unbuffered(bytes, more_ms: 0),
    () => {
      // This only gets its turn if the write has to wait, so a working terminal slows no clock.
      if tasks.sleep(0s) is :woke { Outbox.begin_wait() }
      _ = tasks.sleep(forever)
    },
  )

  match outcome {
    :done => bytes.size
    :torn(sent) => sent
    :canceled | :timed_out => 0
    // The terminal has gone, which ends the input too, and so the game.
    :failed(_) | :malformed => bytes.size
  }
}
