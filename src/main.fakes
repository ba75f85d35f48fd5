// A test file that says `with main` runs the real main on a fake terminal and disk. Time is
// simulated, so waiting takes no time.
import sockets { FakeSignals }
import system { FakeDisk, FakeEnv, FakeLog, FakeStdin, FakeStdout }
import tasks
import unix { FakeTerminal, FileInfo }
import ./timelines { Timelines }

with Env = FakeEnv.new(),
  Fs, Disk, FileInfo = FakeDisk.new(),
  Log = FakeLog.new(),
  Signals = FakeSignals.new(),
  Stdin = FakeStdin { input: [], stays_open: true },
  Stdout, Console = FakeStdout.new(),
  Terminal = FakeTerminal.new()

// Runs main, and calls `meddle` once it has been running for this long.
pub fn run_and_meddle(after: Duration, meddle: concurrent fn()) {
  _ = tasks.all(
    () => main(),
    () => {
      _ = tasks.sleep(after)
      meddle()
    },
  )
}

// What the next start would resume.
pub fn saved(name: Str = "island.world") -> Timelines {
  save_format.decode(Fs.files[name]).newest()
}

// What a start does before the screen opens.
pub fn start(seed: Int?) -> App { open("island.world", seed) }

// What a signal does after the screen has closed.
pub fn close(edit app: App) { keep_running_world(edit app, "island.world") }
