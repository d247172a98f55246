// Holds the game's output until the terminal takes it, so that a frozen terminal blocks nothing.
import tasks
import ../ticks
import ./long_wait { LongWait }
import ./space_clock { SpaceClock }
import ./traffic { Traffic }
import ./waits { Waits }

const changed = tasks.Notify.new()

internal shared port Outbox = Queue { add, unsent, is_empty, remove_sent, begin_bypass, end_bypass }

default Outbox = Queue {}

type Queue { bytes: List<u8> = [], is_bypassed: Bool = false }

fn Queue.add(edit self, bytes: [u8]) {
  if @is_bypassed { return Stdout.write(bytes) }
  @bytes.extend(bytes)
  Traffic.note_output(bytes.size)
  changed.wake_all()
}

fn Queue.unsent(self) -> List<u8> { @bytes }

fn Queue.is_empty(self) -> Bool { @bytes.is_empty() }

fn Queue.remove_sent(edit self, count: Size) {
  @bytes.remove_range(0, count)
  changed.wake_all()
}

// The screen has to be restored before the program stops or ends. So from here to the next flush,
// output goes straight to the terminal, and blocks the whole program if that's frozen.
fn Queue.begin_bypass(edit self) {
  if not @bytes.is_empty() { Stdout.write(replace(edit @bytes, [])) }
  @is_bypassed = true
}

fn Queue.end_bypass(edit self) { @is_bypassed = false }

// Sends the output while `game` runs. Once that has returned, a frozen terminal blocks the program.
pub fn send_during<R: Plain>(game: fn() -> R) -> R {
  outcome = tasks.cancel_when(game, () => {
    while changed.wait_until(forever, () => not Outbox.is_empty()) and tasks.may_wait() { send() }
  })

  Outbox.begin_bypass()
  outcome
}

internal fn wait_until_empty(limit: Duration) {
  _ = changed.wait_until(limit, () => Outbox.is_empty())
}

// Makes one write of all that's in the outbox.
fn send() {
  bytes = Outbox.unsent()
  Outbox.remove_sent(if Traffic.is_heavy() { write_heavy(bytes) } else { write(bytes) })

  // Waits goes last, since it then forgets the times that the others ask it for.
  Traffic.note_read_time(Waits.time_since_excuse())
  SpaceClock.end_write()
  LongWait.end_write()
  Waits.end_write()
}

// Like `write`, but the terminal is allowed time to read.
fn write_heavy(bytes: [u8]) -> Size {
  // A terminal that was keeping up, and now refuses even one byte, is frozen and not just slow.
  sent = if Traffic.is_behind() { 0 } else { write(bytes.first_items(1)) }

  // One that's behind has the end of another frame to read first.
  Waits.allow_reading(if Traffic.is_behind() { ticks.length * 2 } else { ticks.length })
  sent + write(bytes[sent..])
}

// Returns how many of the bytes are done with.
fn write(bytes: [u8]) -> Size {
  outcome = tasks.cancel_when(
    () => Stdout.write_unbuffered(bytes, more_ms: 0),
    () => {
      // This only gets its turn if the write has to wait, so a working terminal slows no clock.
      if tasks.sleep(0s) is :woke { Waits.note_refusal() }
      _ = tasks.sleep(forever)
    },
  )

  match outcome {
    :done => bytes.size
    :torn(sent) => sent
    :canceled | :timed_out => 0
    // The terminal has gone, which ends the input too, and so the game.
    :failed(_) | :malformed => bytes.size
  }
}
