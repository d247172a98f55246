// A fake link to the terminal, which can freeze or be slow.
import system { FakeDisk }
import tasks

// `room` is how many more bytes the terminal's buffer takes.
pub data Freeze { start: Duration, length: Duration, room: Size = 0 }

// A working terminal that reads up to so many bytes at each multiple of `gap`.
pub data Pace { gap: Duration, bytes: Size }

// What a pseudo-terminal on Linux holds.
const buffer_size = 12288

// A piece of output, and when the terminal had taken all of it.
pub data Output { bytes: List<u8>, time: Duration }

pub shared port Link = FakeLink {
  connect,
  now,
  offer,
  time_to_thaw,
  note_refusal,
  time_refused,
  deliver,
  delivered,
  note_block,
  best_when_blocked,
}

pub data FakeLink {
  connected_at: MonotonicTime = MonotonicTime.distant_past(),
  freezes: List<Freeze> = [],
  pace: Pace? = none,
  reads: Int = 0,
  unread: Size = 0,
  outputs: List<Output> = [],
  // From each write's refusal to the thaw, in all.
  refused: Duration = 0s,
  // What the file b held whenever a write blocked the program, as it could until it's killed.
  bests: List<Text> = [],
}

fn FakeLink.connect(edit self, freezes: [Freeze], pace: Pace?) {
  self = FakeLink { connected_at: Clock.monotonic(), freezes, pace }
}

fn FakeLink.now(self) -> Duration { Clock.monotonic() - @connected_at }

fn FakeLink.find_freeze(self) -> Size? {
  now = @now()
  @freezes.find_where(freeze => freeze.start <= now < freeze.start + freeze.length)
}

// Returns how many of that many bytes it takes.
fn FakeLink.offer(edit self, size: Size) -> Size {
  index = @find_freeze() else return @fill_buffer(size)
  taken = min(size, @freezes[index].room)
  @freezes[index].room -= taken
  taken
}

fn FakeLink.fill_buffer(edit self, size: Size) -> Size {
  pace = @pace else return size
  reads = @now().ms() / pace.gap.ms()
  (@unread, @reads) = (max(@unread - (reads - @reads) * pace.bytes, 0), reads)
  taken = min(size, buffer_size - @unread)
  @unread += taken
  taken
}

fn FakeLink.time_to_thaw(self) -> Duration {
  index = @find_freeze() else {
    return if @pace is some(pace) { pace.gap * (@reads + 1) - @now() } else { 0s }
  }

  @freezes[index].start + @freezes[index].length - @now()
}

fn FakeLink.note_refusal(edit self) { @refused += @time_to_thaw() }

fn FakeLink.time_refused(self) -> Duration { @refused }

fn FakeLink.deliver(edit self, bytes: [u8]) { @outputs.push(Output { bytes, time: @now() }) }

fn FakeLink.delivered(self) -> List<Output> { @outputs }

fn FakeLink.note_block(edit self, best: [u8]) { @bests.push(best.utf8_lossy()) }

fn FakeLink.best_when_blocked(self) -> List<Text> { @bests }

// This only tells the compiler which fake's `files` are meant below.
with Fs = FakeDisk.new()

pub data LinkStdout {}

pub LinkStdout is Stdout {
  fn write(self, bytes: [u8]) {
    if Link.offer(bytes.size) < bytes.size {
      Link.note_block(Fs.files.get("b") else [])
      Timer.block_core(Link.time_to_thaw())
    }

    Link.deliver(bytes)
  }

  fn flush(self) -> Stdout.flush { :done }

  fn write_unbuffered(self, bytes: [u8], more_ms: Int) -> Stdout.write_unbuffered {
    var sent = Link.offer(bytes.size)
    while sent < bytes.size {
      Link.note_refusal()
      if not await_thaw() {
        if sent == 0 { return :canceled }
        if not tasks.uncanceled(Duration.from_ms(more_ms), await_thaw) { return :torn(sent) }
      }

      sent += Link.offer(bytes.size - sent)
    }

    if sent > 0 { Link.deliver(bytes) }
    :done
  }
}

fn await_thaw() -> Bool { tasks.sleep(Link.time_to_thaw()) is :woke }
