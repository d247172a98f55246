// Makes the game wait while the terminal refuses its output. Read this file first in this folder.
//
// The providers here stand between the event loop and the terminal. The event loop's output goes
// into a queue, which another task sends, so keys and signals are heard even if the terminal has
// frozen. From when the terminal refuses a write until it has taken it, the event loop's clock
// stands still, and with it every timer. That's a wait. Each other file has one job:
// - outbox.stet queues the output and sends it.
// - traffic.stet gauges whether the output is heavy, and whether the terminal is behind.
// - waits.stet decides how much of a write was a wait, and keeps the game's clock.
// - long_wait.stet says whether keys were typed so late in a wait that they're dropped.
// - space_clock.stet keeps the clock for Space's half second.
// - key_count.stet counts the keys that arrive together, so that they can share a picture.
import screen_io { ScreenIo }
import ../ticks
import ./key_count { KeyCount }
import ./long_wait { LongWait }
import ./outbox { Outbox }
import ./space_clock { SpaceClock }
import ./traffic { Traffic }
import ./waits { Waits }

// What a pass of the view needs to know about waiting.
pub data Wait {
  // The terminal had been refusing output for a second when the latest keys came.
  is_long: Bool = false,
  // Add this to the game's clock to get the time for Space's half second.
  space_clock_lead: Duration = 0s,
}

// Call this as each pass of the view begins. The game then counts as drawing until it hands over a
// frame or reads keys.
pub fn begin_pass() -> Wait {
  // Nothing can be sent during a pass, so the terminal first gets the time that it was allowed.
  pause_keys_until_sent(Waits.time_to_deadline())
  Waits.begin_drawing()
  Wait { is_long: LongWait.has_begun(), space_clock_lead: SpaceClock.lead() }
}

// Holds up the event loop until the terminal has taken all the output, or for `limit` at most.
fn pause_keys_until_sent(limit: Duration) {
  if limit <= 0s { return }
  SpaceClock.note_pause(limit)
  outbox.wait_until_empty(limit)
}

// The clock that the view's timers run on, which leaves out the waits.
pub data GameClock {}

pub GameClock is Clock {
  forward now, monotonic_micros

  fn monotonic(self) -> MonotonicTime { Waits.game_time() }
}

// Puts the writes that would block in the outbox.
pub data StdoutRelay {}

pub StdoutRelay is Stdout {
  forward write_unbuffered

  fn write(self, bytes: [u8]) { Outbox.add(bytes) }

  fn flush(self) -> Stdout.flush {
    Outbox.end_bypass()
    Stdout.flush()
  }
}

// Puts the frames in the outbox, and takes note of the keys as they're read.
pub data ScreenRelay {}

pub ScreenRelay is ScreenIo {
  forward size, palette, is_full_screen, hold, release, write, wait_for_resize

  fn read(self, max_bytes: Size) -> ScreenIo.read {
    Waits.end_drawing()
    LongWait.begin_read()
    outcome = ScreenIo.read(max_bytes)
    LongWait.end_read()
    KeyCount.count_read(if outcome is :bytes(bytes) { bytes } else { [] })
    outcome
  }

  fn draw(self, text: Str) -> ScreenIo.draw {
    Waits.end_drawing()
    Outbox.add(text)

    // Keys that come meanwhile share the next frame, so heavy output doesn't pile up in a wait.
    limit = if Traffic.is_heavy() { ticks.length } else { traffic.quick_read - Waits.current() }
    pause_keys_until_sent(limit)
    :done
  }

  // Like any other key, Ctrl-Z mustn't keep q or a signal from being heard in a long wait.
  fn suspend(self) -> ScreenIo.suspend {
    Waits.end_drawing()
    pause_keys_until_sent(long_wait.threshold - Waits.current())
    if not Outbox.is_empty() { return :unavailable }
    Outbox.begin_bypass()
    outcome = ScreenIo.suspend()
    Outbox.end_bypass()
    outcome
  }
}
