// The fake machine that a test gets by `with main`. Its terminal can freeze or be slow.
import sockets { FakeSignals }
import system { FakeDisk, FakeEnv, FakeLog, FakeStdin, FakeStdout }
import unix { FakeTerminal }
import ./testing/link { FakeLink, Link, LinkStdout }

// Counts the elements that the view has made, which tells a pass that drew from one that didn't.
pub shared port Elements = ElementCount { advance_to }

pub data ElementCount { total: Int = 0 }

// Returns how many are new.
fn ElementCount.advance_to(edit self, total: Int) -> Int { total - replace(edit @total, total) }

with Env = FakeEnv.new(),
  Log = FakeLog.new(),
  Signals = FakeSignals.new(),
  Stdin = FakeStdin { input: [], stays_open: true },
  Fs, Disk, FileInfo, FileControl = FakeDisk.new(),
  Elements = ElementCount {},
  Link = FakeLink {},
  Stdout = LinkStdout {},
  Console = FakeStdout.new(),
  Terminal = FakeTerminal.new()
