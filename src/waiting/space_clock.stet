// The clock that times Space's half second, and nothing else.
//
// A thumb doesn't wait for the terminal, so unlike the game's clock, this one runs in a wait. But
// it leaves out the pauses in which keys go unread for the terminal's sake. A tap that's read late
// would otherwise look like one that came after a rest, and make a leap.
import ./waits { Waits }

internal shared port SpaceClock = KeyPauses { note_pause, end_write, lead }

default SpaceClock = KeyPauses {}

type KeyPauses {
  in_finished_writes: Duration = 0s,
  // The longest that the keys can have been paused in the write that's under way.
  current_limit: Duration = 0s,
}

fn KeyPauses.note_pause(edit self, limit: Duration) { @current_limit += limit }

fn KeyPauses.end_write(edit self) { self = KeyPauses { in_finished_writes: @total() } }

// How far this clock is ahead of the game's. It's negative if it's behind.
fn KeyPauses.lead(self) -> Duration { Waits.total() - @total() }

fn KeyPauses.total(self) -> Duration {
  // A pause is over at once unless the terminal refuses the write.
  refused_at = Waits.refusal_time() else return @in_finished_writes
  @in_finished_writes + min(@current_limit, Clock.monotonic() - refused_at)
}
