// Checks the limits on a crowded timeline of 2,000 years, with a dial turned in every one of them.
// It takes a few minutes. After `stet build`:
//
//     PROGRAM=tmp/main stet run slow/long_timeline.stet
import io
import /src/climate { Climate }
import /src/save_format
import /src/timelines { Timelines }
import /test/player { play_and_quit }

fn check(path: Path) {
  var timelines = Timelines(1)
  for year in 0..2000 {
    timelines.set_climate(Climate {
      north: 3,
      south: 3,
      sea: -40,
      valleys: [20 * (year % 2), 0, 0],
    })

    _ = timelines.run(24)
  }

  // Each of these is as far from a snapshot as can be. The time includes the start and a save.
  io.save(path, save_format.encode(timelines))
  for year in [1979, 989, 59] {
    started = Clock.monotonic()
    _ = play_and_quit(path.display(), [("", "Resumed"), ("b{year}\r", "begins"), ("w", "Saved")])
    (taken, size) = (Clock.monotonic() - started, io.read(path).size)
    Console.print("year {year}: {taken}, and {size.with_commas()} bytes")
    if taken > 5s or size >= 20_000_000 { panic("that's over the limit") }
  }
}

fn main() { io.with_temp_folder(folder => check("{folder}/long.world")) }
