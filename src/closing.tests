// What the next start finds, after the program was stopped with no chance to ask. These tests run
// whole programs on a simulated machine, one after another or two at once.
//
// A test of closing belongs here if it starts the program again. One that looks inside a single run
// goes in screen.tests if it's about the terminal, and in closing_in_trouble.tests if it's about
// the file.
import tasks
import unix { SignalKind }
import extra/tui
import server/scenarios { HostProcess, read_file_bytes, start_command, write_file }
import ./main as island
import ./save_format
import ./testing/running { run_to_year }
import ./timelines { Timelines }

fn on_a_machine(scene: fn()) { scenarios.run(island.main, autostart: false, scene: scene) }

// Types the keys, and returns the text on the screen a moment later.
fn press(program: HostProcess, keys: Str) -> Text {
  program.type_text(keys)
  _ = tasks.sleep(20ms)
  var pane = tui.Pane.new(80, 24, 0)
  _ = pane.push(program.terminal_output().bytes)
  pane.frame(0).text()
}

// The island stands still once it has started, until `play_to_year` is called.
fn start(arguments: Str) -> HostProcess {
  program = start_command(arguments, has_terminal: true)
  if press(program, "").contains("A new island") { _ = press(program, " ") }
  program
}

fn year(program: HostProcess) -> Int {
  press(program, "").words().get(1)?.to_int() else panic("the top row has the year")
}

// It's left running, at 5 years a second.
fn play_to_year(program: HostProcess, last_year: Int) {
  years = last_year - year(program)
  program.type_text("4")
  _ = tasks.sleep(200ms * years + 10ms)
  expect year(program) == last_year
}

fn stop(program: HostProcess, signal: SignalKind = :hup) {
  program.signal(signal)
  expect program.wait_for_exit(1s) is not none
}

fn quit(program: HostProcess, keys: Str) {
  program.type_text(keys)
  expect program.wait_for_exit(1s) == 0
}

fn contents(name: Str) -> List<u8> { read_file_bytes(name) else panic("there's no {name}") }

// Whether the file is an ordinary save of an island that has been left alone for so many years.
fn is_save_of(name: Str, seed: Int, years: Int) -> Bool {
  var timelines = Timelines(seed)
  run_to_year(edit timelines, years)
  contents(name) == save_format.encode(timelines)
}

fn is_resumed(program: HostProcess, in_year: Int, saved_in: Int? = none) -> Bool {
  screen = press(program, "")
  year(program) == in_year and screen.contains("paused") and match saved_in {
    some(earlier) => screen.contains("unsaved") and screen.contains("save is of year {earlier}.")
    none => not screen.contains("unsaved")
  }
}

fn save_in_year_12_and_close_in_year_40() {
  program = start("a.world --seed 5")
  play_to_year(program, 12)
  expect press(program, " w").contains("Saved year 12")
  play_to_year(program, 40)
  stop(program)
}

test "closing the terminal keeps the running world, and l still goes back to the save"
    with scenarios {
  set_time_limit(120s)
  on_a_machine(() => {
    save_in_year_12_and_close_in_year_40()
    program = start("a.world")
    expect is_resumed(program, 40, saved_in: 12)
    expect press(program, "l").contains("Go back to the last save")
    expect press(program, "y").contains("Resumed in year 12")
    quit(program, "q")
    expect is_resumed(start("a.world"), 12) and is_save_of("a.world", 5, 12)
  })
}

test "a kept world gives way to a newer one, outlasts x, and becomes the save with w"
    with scenarios {
  set_time_limit(120s)
  on_a_machine(() => {
    save_in_year_12_and_close_in_year_40()
    var program = start("a.world")
    play_to_year(program, 70)
    stop(program, :term)

    program = start("a.world")
    expect is_resumed(program, 70, saved_in: 12)
    play_to_year(program, 90)
    quit(program, "qx")

    program = start("a.world")
    expect is_resumed(program, 70, saved_in: 12)
    expect press(program, "w").contains("Saved year 70")
    play_to_year(program, 80)
    _ = press(program, "ly")
    expect is_resumed(program, 70) and is_save_of("a.world", 5, 70)
  })
}

test "with no file yet, closing the terminal makes the running world the save" with scenarios {
  set_time_limit(120s)
  on_a_machine(() => {
    first = start("b.world --seed 5")
    play_to_year(first, 20)
    stop(first)

    second = start("b.world")
    expect is_resumed(second, 20) and is_save_of("b.world", 5, 20)
    quit(second, "q")
  })
}

test "a copy whose file another has saved in is rescued to a new one" with scenarios {
  set_time_limit(120s)
  on_a_machine(() => {
    (first, second) = (start("a.world --seed 5"), start("a.world --seed 6"))
    expect press(first, "w").contains("Saved year 0")
    saved = contents("a.world")
    play_to_year(second, 60)
    stop(second, :term)
    expect contents("a.world") == saved and is_save_of("a.world.rescued", 6, 60)
    expect second.terminal_output().contains("a.world.rescued")

    rescued = start("a.world.rescued")
    expect is_resumed(rescued, 60) and press(rescued, "").contains("island 6")
  })
}

test "a world whose file is spoiled is rescued to the first name that's free" with scenarios {
  on_a_machine(() => {
    program = start("a.world --seed 5")
    expect press(program, "w").contains("Saved year 0")
    play_to_year(program, 2)
    write_file("a.world", "my notes")
    write_file("a.world.rescued", "")
    stop(program)
    expect contents("a.world") == "my notes" and contents("a.world.rescued").is_empty()
    expect is_resumed(start("a.world.rescued-2"), 2) and is_save_of("a.world.rescued-2", 5, 2)
  })
}

test "every timeline is kept or rescued, and still goes back" with scenarios {
  set_time_limit(120s)
  is_spoiled = each(false, true)
  on_a_machine(() => {
    program = start("a.world --seed 5")
    _ = press(program, "w")
    play_to_year(program, 1)
    in_year_1 = press(program, " ").lines()[2..22].join("\n")
    play_to_year(program, 3)
    expect press(program, "b2\rnb").contains("which year")
    if is_spoiled { write_file("a.world", "my notes") }
    stop(program)

    next = start(if is_spoiled { "a.world.rescued" } else { "a.world" })
    screen = press(next, "")
    expect screen.contains("Year 2 · timeline 2") and screen.contains("north -3°C")
    expect press(next, "v\x1b[A\r").contains("Year 3 · timeline 1")
    expect press(next, "b1\r").contains(in_year_1)
  })
}

test "a hangup just after SIGTERM, as at a logout, doesn't cost the running world" with scenarios {
  on_a_machine(() => {
    program = start("a.world --seed 5")
    _ = press(program, "w")
    play_to_year(program, 1)
    program.signal(:term)
    _ = tasks.sleep(2ms)
    stop(program, :hup)
    expect is_resumed(start("a.world"), 1, saved_in: 0)
  })
}

// A slow disk stands in for a large world here. slow/large_world.stet has a real one.
test "a world that takes over 5 seconds to keep is still kept in its file" with scenarios {
  on_a_machine(() => {
    program = start("a.world --seed 5")
    _ = press(program, "w")
    play_to_year(program, 1)
    scenarios.set_disk_fault(:slow(6s))
    program.signal(:hup)
    expect program.wait_for_exit(1m) is not none
    scenarios.set_disk_fault(:ok)
    expect read_file_bytes("a.world.rescued") is none
    expect is_resumed(start("a.world"), 1, saved_in: 0)
  })
}

table Stop  | signal: SignalKind {
  hangup    | :hup
  terminate | :term
  interrupt | :int
  quit      | :quit
}

type Milliseconds = Int where 0 <= it <= 20
type Stops = List<(Stop, Milliseconds)> where 1 <= it.size <= 4

test "whatever signals arrive, and however far apart, the running world is kept or rescued" (
  stops: Stops,
  is_spoiled: Bool,
) with scenarios {
  set_time_limit(120s)
  on_a_machine(() => {
    program = start("a.world --seed 5")
    _ = press(program, "wn")
    if is_spoiled { write_file("a.world", "my notes") }
    for (kind, gap) in stops {
      program.signal(kind.signal)
      _ = tasks.sleep(1ms * gap)
    }

    expect program.wait_for_exit(1s) is not none
    next = start(if is_spoiled { "a.world.rescued" } else { "a.world" })
    expect press(next, "").contains("north -3°C")
  })
}

table Errand | keys: Str {
  nothing    | ""
  saving     | "w"
  leaving    | "qy"
}

test "however long a write takes, and whenever a signal comes, the world is kept in its file" (
  seconds_to_sync: u8,
  errand: Errand,
  seconds_to_signal: u8,
  has_save: Bool,
  kind: Stop,
) with scenarios {
  set_time_limit(120s)
  on_a_machine(() => {
    program = start("a.world --seed 5")
    _ = press(program, if has_save { "wn" } else { "n" })
    scenarios.set_disk_fault(:slow(1s * seconds_to_sync), optional: true)
    program.type_text(errand.keys)
    _ = tasks.sleep(1s * seconds_to_signal + 1ms)
    program.signal(kind.signal)
    expect program.wait_for_exit(1h) is not none
    scenarios.set_disk_fault(:ok)
    is_rescued = read_file_bytes("a.world.rescued") is not none
    expect not is_rescued and press(start("a.world"), "").contains("north -3°C")
  })
}

// Nothing is closed here, but only this machine has a slow disk.
test "a save that's slower than its notice still says so for six seconds" with scenarios {
  on_a_machine(() => {
    program = start("a.world --seed 5")
    scenarios.set_disk_fault(:slow(4s))
    program.type_text("w")
    expect scenarios.becomes_true(1m, () => press(program, "").contains("Saved year"))
    _ = tasks.sleep(5s)
    expect press(program, "").contains("Saved year")
    _ = tasks.sleep(2s)
    expect not press(program, "").contains("Saved year")
  })
}
