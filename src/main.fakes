// A fake terminal and its computer, on which a test that says `with main` can call the real main.
// Time is simulated, so waiting takes no time.
import sockets { FakeSignals }
import system { FakeDisk, FakeLog, FakeStdin, FakeStdout }
import unix { FakeTerminal }
import ./helpers/machine

with Env = machine.environment(),
  Fs, Disk, FileInfo, FileControl = FakeDisk.new(),
  Log = FakeLog.new(),
  Signals = FakeSignals.new(),
  Stdin = FakeStdin { input: [], stays_open: true },
  Stdout, Console = FakeStdout.new(),
  Terminal = FakeTerminal.new()
