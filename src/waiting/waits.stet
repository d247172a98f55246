// Times the waits for the terminal, and keeps the game's clock, which leaves them out.
//
// A wait begins when the terminal refuses a write, and ends when it has taken all of it. But if
// there's an excuse, and the write is over by that excuse's deadline, the wait only lasted until
// the excuse began. The game's clock stands still until that's known, and then catches up.
import ../ticks

// Why a write might be unfinished though the terminal works.
type Excuse =
  // The game can't write while it draws, so the terminal may have thawed unnoticed.
  | game_was_drawing(start: MonotonicTime, end: MonotonicTime)
  // Heavy output takes time to read.
  | terminal_is_reading(start: MonotonicTime, deadline: MonotonicTime)

fn Excuse.start(self) -> MonotonicTime {
  match self {
    :game_was_drawing(start, _) | :terminal_is_reading(start, _) => start
  }
}

fn Excuse.deadline(self) -> MonotonicTime {
  match self {
    // The terminal gets as long again as the drawing took, up to a tick.
    :game_was_drawing(start, end) => end + min(end - start, ticks.length)
    :terminal_is_reading(_, deadline) => deadline
  }
}

internal shared port Waits = Stopwatch {
  note_refusal,
  allow_reading,
  begin_drawing,
  end_drawing,
  end_write,
  refusal_time,
  time_since_excuse,
  time_to_deadline,
  current,
  total,
  game_time,
}

default Waits = Stopwatch {}

type Stopwatch {
  finished_waits: Duration = 0s,
  // The rest are about the write that's under way. Only its latest excuse counts.
  refused_at: MonotonicTime? = none,
  drawing_since: MonotonicTime? = none,
  excuse: Excuse? = none,
}

fn Stopwatch.note_refusal(edit self) { @refused_at = @refused_at else Clock.monotonic() }

fn Stopwatch.allow_reading(edit self, limit: Duration) {
  @excuse = :terminal_is_reading(@wait_end(), Clock.monotonic() + limit)
}

fn Stopwatch.begin_drawing(edit self) {
  if @refused_at is not none { @drawing_since = @drawing_since else Clock.monotonic() }
}

fn Stopwatch.end_drawing(edit self) {
  start = @drawing_since.take() else return
  @excuse = :game_was_drawing(start, Clock.monotonic())
}

fn Stopwatch.end_write(edit self) { self = Stopwatch { finished_waits: @total() } }

fn Stopwatch.refusal_time(self) -> MonotonicTime? { @refused_at }

fn Stopwatch.time_since_excuse(self) -> Duration {
  if @excuse is some(excuse) { Clock.monotonic() - excuse.start() } else { 0s }
}

fn Stopwatch.time_to_deadline(self) -> Duration {
  if @excuse is some(excuse) { excuse.deadline() - Clock.monotonic() } else { 0s }
}

// How long this wait would have been, if the write were over now.
fn Stopwatch.current(self) -> Duration {
  if @refused_at is some(start) { max(@wait_end() - start, 0s) } else { 0s }
}

fn Stopwatch.total(self) -> Duration { @finished_waits + @current() }

fn Stopwatch.game_time(self) -> MonotonicTime {
  (@refused_at else Clock.monotonic()) - @finished_waits
}

// When this wait would have ended, if the write were over now.
fn Stopwatch.wait_end(self) -> MonotonicTime {
  if @drawing_since is some(start) { return start }
  now = Clock.monotonic()
  if @excuse is some(excuse) and now < excuse.deadline() { excuse.start() } else { now }
}
