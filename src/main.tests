// These tests run the real main on a fake terminal. Time is simulated, so waiting takes no time.
import sockets { FakeSignals }
import system { FakeDisk, FakeEnv, FakeLog, FakeStdin, FakeStdout }
import tasks
import unix { FakeTerminal }
import ./world { World }

with Env = FakeEnv.new(),
  Fs, Disk = FakeDisk.new(),
  Log = FakeLog.new(),
  Signals = FakeSignals.new(),
  Stdin = FakeStdin { input: [], stays_open: true },
  Stdout, Console = FakeStdout.new(),
  Terminal = FakeTerminal.new()

fn saved(name: Str = "island.world") -> World { save_file.decode(Fs.files[name]).newest() }

test "a world is saved on the way out, and resumed where it was" {
  // If a key were lost, the program would rightly keep running.
  run_as_written()
  Env.arguments = ["mine.world", "--seed", "7"]
  Stdin.after(1s, "n")
  Stdin.after(2s, "qy")
  expect main() == 0 and Terminal.mode is :normal
  var expected = saved("mine.world")
  expect expected.seed == 7 and expected.land.climate.north == -3 and expected.now > 0

  Env.arguments = ["mine.world"]
  Stdin.after(1s, " ")
  Stdin.after(2s, "wq")
  expect main() == 0 and Stdout.out.contains("Resumed")
  later = saved("mine.world")
  expect later.now > expected.now
  while expected.now < later.now { _ = expected.step() }
  expect later == expected
}

test "x, or a second Ctrl-C, quits without saving" {
  run_as_written()
  Stdin.after(1s, each("qx", "\x03\x03"))
  expect main() == 0 and Fs.files.is_empty() and Terminal.mode is :normal
}

test "after a signal, the world is saved and the terminal is put back" {
  run_as_written()
  signal = each(unix.SignalKind.term, :hup)
  Signals.after(1s, signal)
  _ = main()
  expect Terminal.mode is :normal and Signals.exit_signal == signal and saved().now > 0
}

test "a signal doesn't put an unchanged world back over another copy's save" {
  run_as_written()
  Fs.files["island.world"] = save_file.encode(World(1))
  Signals.after(2s, :hup)
  _ = tasks.all(
    () => main(),
    () => {
      _ = tasks.sleep(1s)
      Fs.files["island.world"] = save_file.encode(World(2))
    },
  )

  expect saved().seed == 2
}

test "a signal saves an unchanged world if its file is gone" {
  run_as_written()
  Fs.files["island.world"] = save_file.encode(World(1))
  Signals.after(2s, :hup)
  _ = tasks.all(
    () => main(),
    () => {
      _ = tasks.sleep(1s)
      _ = Fs.files.swap_remove("island.world")
    },
  )

  expect Fs.files.has("island.world") and saved().seed == 1
}

test "closing the terminal doesn't put a new island over one that another copy has saved" {
  run_as_written()
  Env.arguments = ["--seed", "1"]
  Signals.after(2s, :hup)
  _ = tasks.all(
    () => main(),
    () => {
      _ = tasks.sleep(1s)
      Fs.files["island.world"] = save_file.encode(World(2))
    },
  )

  expect saved().seed == 2
}

test "a file that isn't a world is left alone" {
  Fs.files["island.world"] = copy "shopping list".bytes
  Stdin.after(1s, "qx")
  expect main() == 1 and Fs.files["island.world"] == "shopping list"
  expect Log.lines.any(line => line.contains("it isn't a saved world"))
}

test "a file that's spoiled while the world runs is left alone when the terminal closes" {
  run_as_written()
  Env.arguments = ["a.world", "--seed", "5"]
  Stdin.after(2s, each("ly", " "))
  Signals.after(3s, each(:hup, :term))
  _ = tasks.all(
    () => main(),
    () => {
      _ = tasks.sleep(1s)
      Fs.files["a.world"] = copy "shopping list".bytes
    },
  )

  expect Fs.files["a.world"] == "shopping list" and Terminal.mode is :normal
  expect Log.lines.any(line => line.contains("can't save over a.world: it isn't a saved world"))
}

test "a new island never replaces a saved one" {
  run_as_written()
  Fs.files["island.world"] = save_file.encode(World(1))
  Env.arguments = ["--seed", "2"]
  expect main() == 1 and saved().seed == 1
  expect Log.lines.any(line => line.contains("already holds a world"))
}

test "it says so if there's no terminal" {
  Terminal.attached = false
  expect main() == 1 and Log.lines.any(line => line.contains("can't use the terminal"))
}

fn press(edit app: App, keys: Str) {
  var session = ui.Session.new((0, 0))
  session.send_keys(keys, uses_alt: false)
  _ = session.render((edit provider) => with ui.View = edit provider {
    view.show(edit app, "island.world")
  })
}

// What the next start would resume, and what l would then go back to.
data Offer { running: World, save: World }

// Finds out by trying, and then puts the files back.
fn offer() -> Offer? {
  files = copy Fs.files
  if not files.has("island.world") { return none }
  var app = open("island.world", none)
  running = app.world
  press(edit app, "ly")
  Fs.files = files
  Offer { running, save: app.world }
}

type Side = first | second

// After `close` or `quit`, that copy is started again.
type Move = change(Side) | save(Side) | reload(Side) | close(Side) | quit(Side) | remove_file
type Moves = List<Move> where it.size <= 10

// What should be in the file, and what each of two copies last saw there.
data Model { file: Offer?, last_seen: List<Offer?> }

fn Model.is_free_for(self, side: Side) -> Bool { @file is none or @file == @last_seen[Int(side)] }

fn Model.write(edit self, side: Side, take written: Offer) {
  @file = written
  @last_seen[Int(side)] = @file
}

// Starts a copy, which makes an island of its own if there's no file.
fn Model.start(edit self, side: Side) -> App {
  @last_seen[Int(side)] = @file
  open("island.world", if @file is none { Int(side) } else { none })
}

fn Model.play(edit self, edit copies: List<App>, move: Move) {
  match move {
    :change(side) => _ = copies[Int(side)].world.step()
    :save(side) => {
      edit app = copies[Int(side)]
      if @is_free_for(side) { @write(side, Offer { running: app.world, save: app.world }) }
      press(edit app, "w")
    }
    :reload(side) => {
      edit app = copies[Int(side)]
      press(edit app, "ly")
      found = @file else return

      // A world that another copy kept counts as that copy's save.
      running = if @is_free_for(side) { found.save } else { found.running }
      @write(side, Offer { running, save: found.save })
      is_loaded = app.world == running
      expect is_loaded
    }
    :close(side) => {
      edit app = copies[Int(side)]
      if @is_free_for(side) {
        @write(side, Offer { running: app.world, save: @file?.save else app.world })
      }

      keep_running_world(edit app, "island.world") catch _ {}
      app = @start(side)
    }
    :quit(side) => {
      press(edit copies[Int(side)], "qx")
      copies[Int(side)] = @start(side)
    }
    :remove_file => {
      @file = none
      _ = Fs.files.swap_remove("island.world")
    }
  }
}

test "whatever two copies do, only w replaces a save, and a start resumes the world that was kept" (
  moves: Moves,
) {
  set_time_limit(120s)
  var model = Model { file: none, last_seen: [none, none] }
  var copies: List<App> = [model.start(:first), model.start(:second)]
  for move in [Move.save(:first), :change(:first)] + moves {
    model.play(edit copies, move)
    is_as_expected = offer() == model.file
    expect is_as_expected
  }
}
