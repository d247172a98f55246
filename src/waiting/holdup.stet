// Works out how much of one write's time is a wait for the terminal. Two things aren't:
// - The game's own work. It can't write meanwhile, and so can't tell if the terminal has thawed. It
//   then gives the terminal as long again, and if that finishes the write, neither spell counts.
// - A working terminal's reading of heavy output, if it's over in the time allowed.
import ../ticks

pub const long_wait = 1s

pub const tick = Duration.from_ms(ticks.ms)

// If the write is over before `end`, the wait stops at `start`.
data Grace { start: MonotonicTime, end: MonotonicTime }

pub type Holdup {
  pub readonly refused_at: MonotonicTime? = none,
  // Whether the wait had lasted a second when the latest keys were typed.
  pub readonly is_long: Bool = false,
  work_start: MonotonicTime? = none,
  grace: Grace? = none,
  // How long keys may have been left unread, for the terminal's sake.
  key_delay: Duration = 0s,
  read_start: MonotonicTime = MonotonicTime.distant_past(),
  read_end: MonotonicTime = MonotonicTime.distant_past(),
}

pub fn Holdup.new() -> Holdup { Holdup {} }

pub fn Holdup.refuse(edit self, now: MonotonicTime) { @refused_at = @refused_at else now }

pub fn Holdup.allow_reading(edit self, now: MonotonicTime, limit: Duration) {
  @grace = Grace { start: @wait_end(now), end: now + limit }
}

pub fn Holdup.time_since_grace_began(self, now: MonotonicTime) -> Duration {
  now - (@grace?.start else now)
}

pub fn Holdup.begin_work(edit self, now: MonotonicTime) {
  if @refused_at is not none { @work_start = @work_start else now }
}

pub fn Holdup.end_work(edit self, now: MonotonicTime) {
  start = @work_start.take() else return
  @grace = Grace { start, end: now + min(now - start, tick) }
}

pub fn Holdup.begin_read(edit self, now: MonotonicTime) {
  @end_work(now)
  @read_start = now
}

pub fn Holdup.end_read(edit self, now: MonotonicTime) {
  // Keys that were already there may have been typed at any time since the read before.
  typed_at = if now - @read_start < 1ms { @read_end } else { now }
  @is_long = @refused_at is some(start) and typed_at - start >= long_wait
  @read_end = now
}

pub fn Holdup.hold_up_keys(edit self, limit: Duration) { @key_delay += limit }

pub fn Holdup.grace_left(self, now: MonotonicTime) -> Duration {
  if @grace is some(grace) { grace.end - now } else { 0s }
}

// Where the wait would stop if the write were over now.
fn Holdup.wait_end(self, now: MonotonicTime) -> MonotonicTime {
  if @work_start is some(start) { return start }
  if @grace is some(grace) and now < grace.end { grace.start } else { now }
}

pub fn Holdup.waited(self, now: MonotonicTime) -> Duration {
  if @refused_at is some(start) { max(@wait_end(now) - start, 0s) } else { 0s }
}

// What to add to the game's clock to get the time in which keys were read.
pub fn Holdup.uncounted(self, now: MonotonicTime) -> Duration {
  @waited(now) - min(@key_delay, now - (@refused_at else now))
}
