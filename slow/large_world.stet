// Closes the terminal twice on a world whose save is as large as one of 86,500 years, and once in
// the middle of saving it. It takes a few minutes. After `stet build`:
//
//     PROGRAM=tmp/main stet run slow/large_world.stet
import exec
import io
import tasks
import /src/save_format
import /src/timelines { Timelines }
import /test/player { play }

// Plays the steps and then the last keys, hangs up, and returns the top row that it had shown.
fn close(path: Path, steps: [(Str, Str)], last_keys: Str = "") -> Text {
  shown = play(path.display(), steps, (child, terminal) => {
    terminal.add(last_keys.bytes)
    _ = tasks.sleep(200ms)
    _ = Exec.signal(child, :hup, false)
    started = Clock.monotonic()
    if exec.wait_for_end(child) is not :killed(1) { panic("it didn't end by the signal") }
    Console.print(
      "closed in {Clock.monotonic() - started}, with {io.stat(path)?.size else 0} bytes"
    )
  })

  if io.exists("{path}.rescued") { panic("it was rescued") }
  shown
}

fn check(path: Path) {
  // A snapshot each year makes it large 30 times as fast.
  var timelines = Timelines(5)
  while (io.stat(path)?.size else 0) < 322_000_000 {
    for _ in 0..250 { _ = timelines.run(24, spacing: 1) }
    io.save(path, save_format.encode(timelines))
  }

  year = timelines.world().year()
  pause = (" ", "paused")
  unsaved = "unsaved. The save is of year {year}."
  first = close(path, [("", "Resumed in year {year}."), ("5", "Year {year + 100} ·"), pause])
  second = close(path, [("", unsaved), ("", first), ("5", "Year {year + 200} ·"), pause])
  third = close(path, [("", unsaved), ("", second), ("n", "north -3°C")], last_keys: "w")
  _ = close(path, [("", third), ("", "north -3°C")])
}

fn main() { io.with_temp_folder(folder => check("{folder}/large.world")) }
