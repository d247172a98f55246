// Says whether the latest keys were typed after a wait's first second, when most are dropped.
import tasks
import ./waits { Waits }

internal const threshold = 1s

// The view runs no timers in a long wait, so this has to wake it.
pub const ended = tasks.Notify.new()

internal shared port LongWait = Reads { begin_read, end_read, end_write, has_begun }

default LongWait = Reads {}

// When the keys were last read, and whether they were typed in a long wait that's still going on.
type Reads {
  start: MonotonicTime = MonotonicTime.distant_past(),
  end: MonotonicTime = MonotonicTime.distant_past(),
  is_in_long_wait: Bool = false,
}

fn Reads.begin_read(edit self) { @start = Clock.monotonic() }

fn Reads.end_read(edit self) {
  // Keys that were already there may have been typed at any time since the read before.
  now = Clock.monotonic()
  typed_at = if now - @start < 1ms { @end } else { now }
  @is_in_long_wait = Waits.refusal_time() is some(refused_at) and typed_at - refused_at >= threshold
  @end = now
}

fn Reads.end_write(edit self) {
  if @is_in_long_wait { ended.wake_all() }
  self = Reads {}
}

fn Reads.has_begun(self) -> Bool { @is_in_long_wait }
