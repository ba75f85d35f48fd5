// The list of timelines, which v opens, and the comparison below it.
import system { FakeDisk }
import unix { FileInfo }
import ./climate
import ./testing/running { run_to_year }
import ./testing/terminal { Terminal, down, has_row, page_down, page_up, up }

with Fs, Disk, FileInfo = FakeDisk.new()

test "v lists where each timeline began and how it stands, and enter resumes one, paused" {
  var terminal = Terminal.with_two_timelines()
  worlds = terminal.app.timelines.all.map(timeline => copy timeline.world)
  screen = terminal.press("f v")
  expect has_row(screen, "1 the start 3 {worlds[0].creatures().size} 1 untouched")
  expect has_row(screen, "▸ 2 running 1 in year 1 1 {worlds[1].creatures().size} 1 north -3°C")
  expect terminal.press(up + up + "\r").contains("Resumed timeline 1 in year 3")
  expect terminal.wait(2).contains("paused") and terminal.app.followed is none
  expect terminal.app.world() == worlds[0] and terminal.app.timelines.all[1].world == worlds[1]
}

test "e erases the selected timeline after asking, but never the running one" {
  var terminal = Terminal.with_two_timelines()
  expect terminal.press("ve").contains("Timeline 2 is running, so it can't be erased")
  expect terminal.press("y" + up + "e").contains("Erase timeline 1?")
  expect has_row(terminal.press(down + "\x1b"), "▸ 1 the start")
  screen = terminal.press("ey")
  expect has_row(screen, "▸ 2 running 1 in year 1") and not screen.contains("the start")
  expect has_row(terminal.press("b0\r"), "▸ 3 running 2 in year 0 0 400")
}

test "each of eight timelines can be read at 80 by 24, however long its climate is" {
  var terminal = Terminal()
  for number in 1..=8 {
    if number > 1 { _ = terminal.press("b\r") }
    terminal.app.timelines.set_climate(climate.Climate {
      north: -30,
      south: -30,
      sea: 200,
      valleys: [-80, -80, -10 * number],
    })
  }

  var screen = terminal.press("v")
  for number in reverse 1..=8 {
    words = screen.words().list().join(" ")
    expect words.contains("▸ {number} ") and words.contains("South Vale rain {-10 * number}")
    screen = terminal.press(up)
  }
}

test "the list compares the selected timeline with the running one, and scrolls if need be" {
  set_time_limit(120s)
  var terminal = Terminal.with_three_species()
  year = terminal.app.world().year()
  names = terminal.app.world().tree.species.map(species => copy species.origin.name)
  run_to_year(edit terminal.app.timelines, year + 5)
  _ = terminal.press("b{year}\r" + "n".repeat(10) + "s".repeat(10))
  run_to_year(edit terminal.app.timelines, year + 9)
  expect terminal.press("v").contains("Select another timeline")
  screen = terminal.press(up)
  expect screen.contains("Timelines 1 and 2 parted in year {year}. As of year {year + 5}:")
  expect names.all(name => has_row(screen, "{name} alive died in year"))
  expect has_row(screen, "Later species 0 0")

  first_page = terminal.resize(80, 12)
  expect not first_page.contains("Later species")
  second_page = terminal.press(page_down)
  expect second_page.contains("Later species")
  expect names.all(name => (first_page + second_page).contains(name))
  expect terminal.press(each(page_up, up)) == first_page
}
