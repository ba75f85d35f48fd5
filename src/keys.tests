// Keys in any order, across every screen. What each one does is tested with its screen.
import random
import system { FakeDisk }
import unix { FileInfo }
import ./testing/running { run_steps }
import ./testing/terminal { Terminal, backspace, down, end_key, left, page_down, right, up }

with Fs, Disk, FileInfo = FakeDisk.new()

// The keys that only look at the world, and those that change it or the file.
const looking_keys = [
  "c",
  "t",
  "v",
  "g",
  "?",
  "f",
  "z",
  " ",
  "\t",
  "\r",
  "\x1b",
  left,
  right,
  down,
  up,
  end_key,
  page_down,
]

const acting_keys = [
  "n",
  "N",
  "s",
  "S",
  "r",
  "R",
  "d",
  "D",
  "w",
  "l",
  "y",
  "1",
  "3",
  "b",
  "b\r",
  "e",
  "k",
  "tky",
  backspace,
]

test "a long tour of the screens, at many sizes, leaves the world as it would have been" {
  set_time_limit(120s)
  var terminal = Terminal.with_three_species(), rng = random.new(1)
  var unwatched = copy terminal.app.timelines
  _ = terminal.press("2")
  for _ in 0..1500 {
    if rng.below(10) == 0 { terminal.session.resize((rng.below(130), rng.below(40))) }
    _ = terminal.press(looking_keys[rng.below(looking_keys.size)])
    terminal.session.advance(terminal.app.speed.beat)
  }

  expect terminal.app.world().now > unwatched.world().now + 200
  run_steps(edit unwatched, terminal.app.world().now - unwatched.world().now)
  expect terminal.app.timelines == unwatched
}

test "any keys can be pressed on a screen of any size" (choices: List<u8>, columns: u8, rows: u8) {
  var terminal = Terminal(columns, rows / 4)
  all_keys = looking_keys[..] + acting_keys[..]
  for choice in choices.first_items(30) {
    _ = terminal.press(all_keys[choice % all_keys.size])
    terminal.session.advance(terminal.app.speed.beat)
  }
}
