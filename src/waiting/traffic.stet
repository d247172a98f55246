// Gauges how hard the terminal is being worked, which tells how long it may fairly take to read.
import ../ticks

// A terminal that's keeping up takes a light frame in less than this.
internal const quick_read = 5ms

// Output is heavy if a terminal that read this many bytes a second would be `heavy_lag` behind.
// That's about a buffer's worth, so even a working terminal may have to take it in pieces.
const light_rate = 80_000
const heavy_lag = 100ms

internal shared port Traffic = Gauge { note_output, note_read_time, is_heavy, is_behind }

default Traffic = Gauge {}

type Gauge {
  // When a terminal that reads at `light_rate` would have caught up.
  read_by: MonotonicTime = MonotonicTime.distant_past(),
  // The terminal has been slow to read, so its buffer may be full until then.
  behind_until: MonotonicTime = MonotonicTime.distant_past(),
}

fn Gauge.note_output(edit self, size: Size) {
  // The limit lets output become light again soon after a burst.
  now = Clock.monotonic()
  @read_by = min(max(@read_by, now) + 1s * size / light_rate, now + heavy_lag * 2)
}

fn Gauge.note_read_time(edit self, time: Duration) {
  if time >= quick_read { @behind_until = Clock.monotonic() + ticks.length }
}

fn Gauge.is_heavy(self) -> Bool { @read_by > Clock.monotonic() + heavy_lag }

fn Gauge.is_behind(self) -> Bool { Clock.monotonic() < @behind_until }
