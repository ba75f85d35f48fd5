// The frame around every screen: the top row, the dials and the notices. Each screen's own tests
// are beside its view.
import system { FakeDisk }
import unix { FileInfo }
import ./testing/running { run_to_year }
import ./testing/terminal { Terminal, right }

with Fs, Disk, FileInfo = FakeDisk.new()

// Returns the text on the screen after a tick, and then this long.
fn Terminal.after(edit self, time: Duration) -> Text {
  @session.advance(tick)
  _ = @press("")
  @session.advance(time)
  @press("")
}

test "the world runs at the chosen speed, and not while it's paused" {
  var terminal = Terminal()
  expect terminal.wait(3).contains("Year 0") and terminal.app.world().now == 3
  _ = terminal.press(" ")
  expect terminal.wait(3).contains("paused") and terminal.app.world().now == 3
  _ = terminal.press("5")
  expect terminal.wait(2).contains("Year 5") and terminal.app.world().now == 123
}

test "once there are two timelines, every screen says which is running" {
  var terminal = Terminal()
  expect not terminal.press("").contains("timeline")
  status = terminal.press("b\r" + each("", "c", "t", "v", "?", "q", "b")).lines()[0].trim()
  expect status == "Year 0 · timeline 2 · gen. 0 · 400 animals · 1 species · paused · island 1"
}

test "the top row has all of a long island number or none of it, and the help page gives it" {
  set_time_limit(120s)
  var terminal = Terminal.on_island(482913)
  run_to_year(edit terminal.app.timelines, 125)
  for typed in ["5", "b100\r"] {
    status = terminal.press(typed).lines()[0].trim()
    expect status.ends_with("island 482913") or not status.contains("island")
  }

  expect terminal.press("?").lines()[2..].join("\n").contains("island 482913")
  expect terminal.resize(120, 24).lines()[0].trim().ends_with("island 482913")
}

// Each with its sign, if it has one.
fn numbers_in(row: Str) -> List<Text> {
  row.words().filter(word => word.bytes.any(c => c is '0'..='9' | '+' | '-')).map(word => copy word)
}

test "at any width, each number in the top two rows is whole or is left out" (
  seed: Int,
  dials: climate.Climate,
  has_two_timelines: Bool,
  is_racing: Bool,
) {
  set_time_limit(120s)
  var terminal = Terminal.on_island(seed, 200, 4)
  _ = terminal.press(if has_two_timelines { "b\r" } else { "" })
  terminal.app.timelines.set_climate(dials)
  whole = terminal.press(if is_racing { "5" } else { "" }).lines()[..2].map(row => numbers_in(row))
  expect whole[0].last() == "{seed}" and whole[1].size == 4
  for columns in 1..=120 {
    for index, row in terminal.resize(columns, 4).lines().first_items(2) {
      numbers = numbers_in(row)
      expect numbers == whole[index].first_items(numbers.size)
    }
  }
}

test "single keys turn the dials" {
  var terminal = Terminal()
  screen = terminal.press("nnNnSrrRdd")
  expect screen.contains("north -6°C") and screen.contains("south +3°C")
  expect screen.contains("sea +10 m") and screen.contains("West Vale rain -40")
}

test "the valley that's dried is the one nearest the cursor" {
  var terminal = Terminal()
  expect terminal.press(right.repeat(12) + "d").contains("East Vale rain -20")
}

test "it says when the island splits, and when a dial is at its end" {
  var terminal = Terminal()
  expect any _ in 0..7 { terminal.press("r").contains("split into 3 islands") }
  expect terminal.press("r".repeat(20)).contains("no further")
  expect terminal.after(notice_time).contains("Sea, nearest West Vale")
}

test "each notch of the sea gives the climate, or the number of islands if that has changed" {
  var terminal = Terminal.on_island(5)
  _ = terminal.press(" ")
  for (typed, notice) in [
    ("r", "Climate: sea +10 m."),
    ("r", "Climate: sea +20 m."),
    ("r", "The land has split into 2 islands."),
    ("r", "Climate: sea +40 m."),
    ("r", "The land has split into 3 islands."),
    ("R", "That leaves 2 islands."),
    ("R", "Climate: sea +30 m."),
    ("R", "That leaves 1 island."),
    ("R", "Climate: sea +10 m."),
    ("R", "Climate: untouched."),
  ] {
    expect terminal.press(typed).lines()[22].trim() == notice
  }
}

test "news has the year when it happened, though the beat runs on past it" {
  set_time_limit(120s)
  var terminal = Terminal.on_island(5)
  run_to_year(edit terminal.app.timelines, 199)
  _ = terminal.press("5")
  screen = terminal.wait(1)
  expect screen.starts_with("Year 201") and screen.contains("Year 200: the Plodding Snitdle has")
  run_to_year(edit terminal.app.timelines, 348)
  expect terminal.wait(1).contains("Year 348: the last Dwarf Snitdle has died.")
}

test "it pauses and says so when the last animal dies" {
  var terminal = Terminal()
  _ = terminal.press("n".repeat(10) + "s".repeat(10) + "5")
  expect terminal.wait(2).contains("has died. Nothing is left alive.") and terminal.app.is_paused
}

test "a dead island says how to go back, for as long as it's dead and after a reload" {
  var terminal = Terminal()
  _ = terminal.press("n".repeat(10) + "s".repeat(10) + "5")
  expect terminal.wait(2).contains("Nothing is left alive. Press b to go back.")
  expect terminal.after(notice_time).contains("Press b to go back.")
  expect terminal.press("wl").contains("Press b to go back.")

  // 25 years before the end would be before year 0.
  expect terminal.press("tb").contains("? 0\n") and terminal.press("\r").contains("400 animals")
}

test "a second w says that it saved for six seconds, like the first" {
  var terminal = Terminal()
  _ = terminal.press(" w")
  _ = terminal.after(5s)
  _ = terminal.press("w")
  expect terminal.after(4s).contains("Saved year") and not terminal.after(3s).contains("Saved year")
}

table Prompt | keys: Str | notice: Str {
  save       | "w"       | "Saved year"
  reload     | "l"       | "Resumed in year"
  compare    | "t\rt"    | "only one species"
  erase      | "vev"     | "can't be erased"
}

type Pause = Int where 0 <= it <= 70
type Prompts = List<(Prompt, Pause)> where it.size <= 6

test "each notice lasts six seconds, whatever came before it" (prompts: Prompts) {
  set_time_limit(120s)
  var terminal = Terminal()
  _ = terminal.press(" w")
  for (prompt, tenths) in prompts {
    expect terminal.press(prompt.keys).contains(prompt.notice)
    expect terminal.after(100ms * tenths).contains(prompt.notice) == (tenths < 60)
  }
}
