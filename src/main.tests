// These tests run the real main on a fake terminal. Time is simulated, so waiting takes no time.
import sockets { FakeSignals }
import system { FakeDisk, FakeEnv, FakeLog, FakeStdin, FakeStdout }
import tasks
import unix { FakeTerminal, FileInfo }
import ./climate
import ./testing/running { run_steps }
import ./testing/troubles { Trouble, cause, hold, rescue_name }
import ./timelines { Timelines }

with Env = FakeEnv.new(),
  Fs, Disk, FileInfo = FakeDisk.new(),
  Log = FakeLog.new(),
  Signals = FakeSignals.new(),
  Stdin = FakeStdin { input: [], stays_open: true },
  Stdout, Console = FakeStdout.new(),
  Terminal = FakeTerminal.new()

fn saved(name: Str = "island.world") -> Timelines { save_file.decode(Fs.files[name]).newest() }

test "a world is saved on the way out, and resumed where it was" {
  // If a key were lost, the program would rightly keep running.
  run_as_written()
  Env.arguments = ["mine.world", "--seed", "7"]
  Stdin.after(1s, "n")
  Stdin.after(2s, "qy")
  expect main() == 0 and Terminal.mode is :normal
  var expected = saved("mine.world")
  expect expected.world().seed == 7
    and expected.world().land.climate.north == -3
    and expected.world().now > 0

  Env.arguments = ["mine.world"]
  Stdin.after(1s, " ")
  Stdin.after(2s, "wq")
  expect main() == 0 and Stdout.out.contains("Resumed")
  later = saved("mine.world")
  expect later.world().now > expected.world().now
  run_steps(edit expected, later.world().now - expected.world().now)
  expect later == expected
}

test "x, or a second Ctrl-C, quits without saving" {
  run_as_written()
  Stdin.after(1s, each("qx", "\x03\x03"))
  expect main() == 0 and Fs.files.is_empty() and Terminal.mode is :normal
}

test "after a signal, the world is saved and the terminal is put back" {
  run_as_written()
  signal = each(unix.SignalKind.term, :hup)
  Signals.after(1s, signal)
  _ = main()
  expect Terminal.mode is :normal and Signals.exit_signal == signal and saved().world().now > 0
}

test "a terminal that takes output gets its own screen back, at Ctrl-Z and at any end" {
  run_as_written()
  Stdin.after(1s, "\x1a")
  if each(false, true) { Signals.after(2s, :term) } else { Stdin.after(2s, "qx") }
  _ = main()
  output = Stdout.out.utf8_lossy()
  expect output.count("\x1b[?1049h") == 2 and output.count("\x1b[?1049l") == 2
  expect output.ends_with("\x1b[?1049l")
}

// A terminal that stops taking output, as one on a remote connection can.
shared port Line = LineState { stall_after, accept, accept_or_freeze, has_frozen }

type LineState { room: Size? = none, is_frozen: Bool = false }

fn LineState.stall_after(edit self, bytes: Size) { @room = bytes }

// Returns how many of so many bytes it took.
fn LineState.accept(edit self, bytes: Size) -> Size {
  room = @room else return bytes
  @room = room - min(room, bytes)
  min(room, bytes)
}

// No signal or time limit ends an ordinary write, so the real program would be stuck in this one.
fn LineState.accept_or_freeze(edit self, bytes: Size) {
  if @accept(bytes) < bytes { @is_frozen = true }
}

fn LineState.has_frozen(self) -> Bool { @is_frozen }

type StdoutOnLine {}

StdoutOnLine is Stdout {
  fn write(self, data: [u8]) { Line.accept_or_freeze(data.size) }

  fn flush(self) -> Stdout.flush { :done }

  fn write_unbuffered(self, data: [u8], more_ms: Int) -> Stdout.write_unbuffered {
    if tasks.is_canceled() { return :canceled }
    taken = Line.accept(data.size)
    if taken == data.size { return :done }
    _ = tasks.sleep(1h)
    if taken == 0 { return :canceled }
    _ = tasks.uncanceled(1h, () => tasks.sleep(Duration.from_ms(more_ms)))
    :torn(taken)
  }
}

table Pastime | keys: Str {
  nothing     | ""
  watching    | "2"
  charting    | "c?t"
  asking      | "q"
  redrawing   | "\x0c"
}

// Types `before`, lets the terminal take only `room` more bytes, types `after`, and sends a signal.
fn stop_in_a_stall(before: Str, room: Size, after: Str, signal: unix.SignalKind) {
  Env.arguments = ["--seed", "1"]
  Stdin.after(10ms, before)
  Stdin.after(2s, after)
  Signals.after(3s, signal)
  started = Clock.monotonic()
  with Line = LineState {} {
    with Stdout = StdoutOnLine {} {
      _ = tasks.all(
        () => main(),
        () => {
          _ = tasks.sleep(1s)
          Line.stall_after(room)
        },
      )
    }

    expect not Line.has_frozen() and Clock.monotonic() - started < 6s
  }

  expect Signals.exit_signal == signal and Terminal.mode is :normal
}

test "whenever the terminal stalls, a signal ends the program soon, and its world is kept" (
  room: u16,
  pastime: Pastime,
  has_save: Bool,
  is_hangup: Bool,
) {
  run_as_written()
  set_time_limit(120s)
  signal: unix.SignalKind = if is_hangup { :hup } else { :term }
  stop_in_a_stall(if has_save { " wn" } else { " n" }, room, pastime.keys, signal)
  kept = save_file.decode(Fs.files["island.world"])
  expect kept.newest().world().land.climate.north == -3 and (kept.unsaved is not none) == has_save
  expect Fs.files.size == 1
}

test "a signal still ends the program after Ctrl-Z, or quitting, on a terminal that has stalled" {
  run_as_written()
  stop_in_a_stall(each(" n", " nw"), 0, each("\x1a", "q"), :term)
  expect saved().world().land.climate.north == -3
}

test "a signal doesn't put an unchanged world back over another copy's save" {
  run_as_written()
  Fs.files["island.world"] = save_file.encode(Timelines(1))
  Signals.after(2s, :hup)
  _ = tasks.all(
    () => main(),
    () => {
      _ = tasks.sleep(1s)
      Fs.files["island.world"] = save_file.encode(Timelines(2))
    },
  )

  expect saved().world().seed == 2
}

test "a signal saves an unchanged world if its file is gone" {
  run_as_written()
  Fs.files["island.world"] = save_file.encode(Timelines(1))
  Signals.after(2s, :hup)
  _ = tasks.all(
    () => main(),
    () => {
      _ = tasks.sleep(1s)
      _ = Fs.files.swap_remove("island.world")
    },
  )

  expect Fs.files.has("island.world") and saved().world().seed == 1
}

test "closing the terminal doesn't put a new island over one that another copy has saved" {
  run_as_written()
  Env.arguments = ["--seed", "1"]
  Signals.after(2s, :hup)
  _ = tasks.all(
    () => main(),
    () => {
      _ = tasks.sleep(1s)
      Fs.files["island.world"] = save_file.encode(Timelines(2))
    },
  )

  expect saved().world().seed == 2
}

test "a file that isn't a world is left alone" {
  Fs.files["island.world"] = copy "shopping list".bytes
  Stdin.after(1s, "qx")
  expect main() == 1 and Fs.files["island.world"] == "shopping list"
  expect Log.lines.any(line => line.contains("it isn't a saved world"))
}

test "a file that's spoiled while the world runs is left alone when the terminal closes" {
  run_as_written()
  Env.arguments = ["a.world", "--seed", "5"]
  Stdin.after(2s, each("ly", " "))
  Signals.after(3s, each(:hup, :term))
  _ = tasks.all(
    () => main(),
    () => {
      _ = tasks.sleep(1s)
      Fs.files["a.world"] = copy "shopping list".bytes
    },
  )

  expect Fs.files["a.world"] == "shopping list" and Terminal.mode is :normal
  expect Log.lines.any(line => line.contains("can't save over a.world: it isn't a saved world"))
}

test "a new island never replaces a saved one" {
  run_as_written()
  Fs.files["island.world"] = save_file.encode(Timelines(1))
  Env.arguments = ["--seed", "2"]
  expect main() == 1 and saved().world().seed == 1
  expect Log.lines.any(line => line.contains("already holds a world"))
}

test "it says so if there's no terminal" {
  Terminal.attached = false
  expect main() == 1 and Log.lines.any(line => line.contains("can't use the terminal"))
}

// Resumes island 1, cools its north, and gets a hangup once `meddle` has begun. Returns that world.
fn close_in_trouble(meddle: concurrent fn()) -> Timelines {
  var world = Timelines(1)
  Fs.files["island.world"] = save_file.encode(world)
  Stdin.after(1s, "n")
  Signals.after(3s, :hup)
  _ = tasks.all(
    () => main(),
    () => {
      _ = tasks.sleep(2s)
      meddle()
    },
  )

  expect Signals.exit_signal == :hup
  world.set_climate(climate.Climate { north: -3 })
  world
}

test "whatever is wrong with its file, the running world goes to the first name that's free" (
  is_taken: [Bool; 4],
) {
  run_as_written()
  set_time_limit(120s)
  trouble = each(Trouble.all)
  for index in 0..is_taken.size {
    if is_taken[index] { Fs.files[rescue_name(index)] = [] }
  }

  name = rescue_name(is_taken.find(false) else is_taken.size)
  world = close_in_trouble(() => cause(trouble))
  is_rescued = Fs.files.get(name) == save_file.encode(world)
  expect is_rescued and Log.lines.any(line => line.ends_with(name))

  // Apart from that, the files are as they'd be if the program had never run.
  _ = Fs.files.swap_remove(name)
  left = copy Fs.files["island.world"]
  Fs.files["island.world"] = save_file.encode(Timelines(1))
  cause(trouble)
  is_untouched = Fs.files["island.world"] == left
  taken = is_taken.count(each => each)
  expect is_untouched and Fs.files.size == 1 + taken
  expect Fs.files.count((_, contents) => contents.is_empty()) == taken
}

test "a file that another program holds is waited for, but only for 5 seconds" {
  run_as_written()
  held_after_hangup = each(1s, 4.9s, 5.1s, 20s)
  world = close_in_trouble(() => hold("island.world", 1s + held_after_hangup))

  is_kept = saved() == world
  is_rescued = Fs.files.get(rescue_name(0)) == save_file.encode(world)
  expect is_kept == (held_after_hangup < 5s) and is_rescued != is_kept
}

test "if no file can be written, it says why, and the save is still whole" {
  run_as_written()
  _ = close_in_trouble(() => Fs.free_bytes = 100)
  expect Fs.files.size == 1 and Fs.files["island.world"] == save_file.encode(Timelines(1))
  expect Log.lines.any(
    line => line.contains(`rescue the running world to "island.world.rescued": `)
  )
}
