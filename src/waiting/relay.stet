// Stands between the event loop and the terminal.
import screen_io { ScreenIo }
import ./holdup { long_wait, tick }
import ./key_count { KeyCount }
import ./outbox { Outbox, Wait, draw_wait }

// Call this as each pass of the view begins. The game is then at work until it draws or reads.
pub fn begin_pass() -> Wait {
  pause_keys_until_sent(Outbox.grace_left())
  Outbox.begin_work()
  Outbox.wait()
}

// Holds up the event loop until the terminal has taken all the output, or for `limit` at most.
fn pause_keys_until_sent(limit: Duration) {
  if limit <= 0s { return }
  Outbox.hold_up_keys(limit)
  outbox.wait_until_empty(limit)
}

// The clock that the view's timers run on, which leaves out the waits.
pub data GameClock {}

pub GameClock is Clock {
  forward now, monotonic_micros

  fn monotonic(self) -> MonotonicTime { Outbox.time() }
}

// Puts the writes that would block in the outbox.
pub data StdoutRelay {}

pub StdoutRelay is Stdout {
  forward write_unbuffered

  fn write(self, bytes: [u8]) { Outbox.add(bytes) }

  fn flush(self) -> Stdout.flush {
    Outbox.end_bypass()
    Stdout.flush()
  }
}

// Puts the frames in the outbox, and takes note of the keys as they're read.
pub data ScreenRelay {}

pub ScreenRelay is ScreenIo {
  forward size, palette, is_full_screen, hold, release, write, wait_for_resize

  fn read(self, max_bytes: Size) -> ScreenIo.read {
    Outbox.begin_read()
    outcome = ScreenIo.read(max_bytes)
    Outbox.end_read()
    KeyCount.count_read(if outcome is :bytes(bytes) { bytes } else { [] })
    outcome
  }

  fn draw(self, text: Str) -> ScreenIo.draw {
    Outbox.end_work()
    Outbox.add(text)

    // Keys that come meanwhile share the next frame, so heavy output doesn't pile up in a wait.
    pause_keys_until_sent(if Outbox.is_heavy() { tick } else { draw_wait - Outbox.waited() })
    :done
  }

  // Like any other key, Ctrl-Z mustn't keep q or a signal from being heard in a long wait.
  fn suspend(self) -> ScreenIo.suspend {
    Outbox.end_work()
    pause_keys_until_sent(long_wait - Outbox.waited())
    if not outbox.is_empty() { return :unavailable }
    Outbox.begin_bypass()
    outcome = ScreenIo.suspend()
    Outbox.end_bypass()
    outcome
  }
}
