// The key b, and then a long session with several timelines. timelines.tests checks the worlds that
// going back gives, against a model.
import system { FakeDisk }
import unix { FileInfo }
import ./climate
import ./testing/running { run_to_year }
import ./testing/terminal {
  Terminal, backspace, comparison_rows, down, has_row, left, right, shows, up,
}
import ./timelines { Timelines }

with Fs, Disk, FileInfo = FakeDisk.new()

test "b asks for a year while time stands still, and digits and backspace change the offer" {
  var terminal = Terminal()
  run_to_year(edit terminal.app.timelines, 12)
  expect terminal.press("b").contains("which year, from 0 to 12? 0\n")
  expect terminal.press("\x1bnb").contains("from 0 to 12? 12\n")
  expect terminal.wait(3).contains("paused") and terminal.app.world().now == 12 * 24
  expect terminal.press(backspace + "n0").contains("? 10\n")
  expect terminal.press("\x1bb34" + backspace).contains("? 3\n")
  expect not terminal.press("\x1b").contains("paused") and terminal.app.timelines.all.size == 1
  expect terminal.app.world().land.climate.north == -3
}

test "a year out of range is refused with the range, and the next digit replaces it" {
  var terminal = Terminal()
  run_to_year(edit terminal.app.timelines, 3)
  screen = terminal.press("b" + each("4", backspace, "9".repeat(200)) + "\r")
  expect screen.contains("out of range") and screen.contains("from 0 to 3")
  expect terminal.press("2\r").contains("Year 2 · timeline 2")
}

test "going back pauses before that year's dials, lets go of an animal, and keeps what was left" {
  var terminal = Terminal()
  run_to_year(edit terminal.app.timelines, 2)
  earlier = copy terminal.app.world()
  _ = terminal.press("nf")
  _ = terminal.wait(5)
  later = copy terminal.app.world()
  expect terminal.press("b\r").contains("north 0°C") and terminal.wait(2).contains("paused")
  expect terminal.app.followed is none and terminal.app.world() == earlier
  expect terminal.app.timelines.all[0].world == later
}

test "going back from a comparison of species that hadn't arisen opens the tree" {
  set_time_limit(120s)
  var terminal = Terminal.with_three_species()
  expect terminal.press("t" + down + "\rb0\r").contains("1 of 1")
}

test "with eight timelines, b says to erase one first" {
  var terminal = Terminal()
  expect terminal.press("b\r".repeat(7)).contains("timeline 8")
  expect terminal.press("b").contains("Erase a timeline first") and terminal.app.question is none
}

test "a world from before there were timelines goes back only to years after it was saved" {
  set_time_limit(120s)
  var terminal = Terminal.on_island(5)
  run_to_year(edit terminal.app.timelines, 40)
  terminal.app.timelines = Timelines.without_past(terminal.app.world())
  expect terminal.press("b").contains("no year to go back to yet")
  run_to_year(edit terminal.app.timelines, 41)
  ran_through = copy terminal.app.world()
  run_to_year(edit terminal.app.timelines, 60)
  expect terminal.press("b").contains("? 41\n")
  screen = terminal.press("40\r")
  expect screen.contains("out of range") and screen.contains("from 41 to 60")
  expect terminal.press("41\r").contains("timeline 2") and terminal.app.world() == ran_through
}

fn Terminal.ask_what_killed_the_dwarf_snitdle(edit self) {
  run_to_year(edit @app.timelines, 400)
  expect @press("b").contains("? 0\n")
  _ = @press("\x1bt")
  while @app.world().tree.name(@app.selected) != "Dwarf Snitdle" { _ = @press(down) }
  expect @press("").contains("Year 348: the last one") and @press("b").contains("? 323\n")
  screen = @press("100\r")
  expect shows(screen, 100, 2, 733) and screen.contains("1 of 2")
  expect screen.contains("▸ Meadow Jerpa") and screen.contains("512 alive")
  expect @press(down).contains("▸ Keen Snitdle") and @press("").contains("221 alive")
}

fn Terminal.chart_a_cold_north(edit self) {
  first = @app.timelines.all[0]
  _ = @press("nnnn")
  run_to_year(edit @app.timelines, 300)
  population = @press("c\t\t" + left + left)
  expect has_row(population, "699 timeline 2") and has_row(population, "890 timeline 1")
  coat = @press(right + right + "g")
  expect coat.contains("coat by timeline, in the north")
  expect has_row(coat, "53 timeline 2") and has_row(coat, "21 timeline 1")
  _ = @select(1)
  expect shows(@press("\r"), 400, 1, first.world.creatures().size)
  is_as_left = @app.timelines.all[0] == first
  expect is_as_left
}

fn Terminal.compare_a_flood(edit self) {
  expect shows(@press("b200\r"), 200, 3, 915) and @press("").contains("4 species")
  expect @app.world().tree.species.any(each => {
    each.origin.name == "Plodding Snitdle" and each.origin.step == 200 * 24
  })

  _ = @press("rrrrrrr")
  run_to_year(edit @app.timelines, 300)
  screen = @select(1)
  expect screen.contains("Timelines 1 and 3 parted in year 200. As of year 300:")
  rows = comparison_rows(screen)
  expect has_row(rows[0], "Timeline 1 Timeline 3")
  expect has_row(rows[1], "Plodding Snitdle alive died in year 225")
  expect rows[2..5].all(row => has_row(row, "alive alive"))
  expect has_row(screen, "Dwarf Snitdle alive alive") and has_row(rows[5], "Later species 2 5")

  second = @press(down)
  expect second.contains("Timelines 2 and 3 parted in year 100")
  expect has_row(second, "Meadow Jerpa alive alive") and has_row(second, "Keen Snitdle alive alive")
  expect has_row(second, "Later species 4 7")
}

fn Terminal.come_back_from_a_dead_island(edit self) {
  expect shows(@press("\x1bb100\r"), 100, 4, 733)
  _ = @press("N".repeat(10) + "S".repeat(10) + "5")
  screen = @wait(2)
  expect screen.contains("Year 101 · timeline 4 · nothing") and screen.contains("Press b")
  expect @press("b").contains("? 100\n") and shows(@press("\r"), 100, 5, 733)
  expect @app.world().land.climate == climate.Climate {}
  run_to_year(edit @app.timelines, 200)
  expect shows(@press(""), 200, 5, 915)
}

fn Terminal.erase_the_first_timeline(edit self) {
  _ = @select(3)
  expect @press("\rve").contains("can't be erased")
  expect @press(up + up + "e").contains("Erase timeline 1?")
  expect has_row(@press("\x1b"), "1 the start 400")
  expect @press("ey").contains("Timelines 2 and 3 parted in year 100")
  expect @numbers() == [2, 3, 4, 5]
  expect @press("\x1bb301\r").contains("out of range. Go back to which year, from 0 to 300?")
  expect shows(@press("50\r"), 50, 6, 901) and @press("").contains("· 1 species")
}

fn Terminal.save_close_and_reload(edit self) {
  _ = @press("w")
  _ = @select(2)
  expect @press("\rq").contains("Save this world")
  expect shows(@press("\x1bb200\r"), 200, 7, 673) and @press("").contains("north -12°C")
  @close_and_start()
  expect shows(@press(""), 200, 7, 673) and @press("").contains("unsaved")
  expect @numbers() == [2, 3, 4, 5, 6, 7]
  expect shows(@press("ly"), 50, 6, 901) and @numbers() == [2, 3, 4, 5, 6]
  expect @press("b\rb\rb\rb").contains("Erase a timeline first")
}

test "island 5 is taken back, tried in other climates, compared, pruned and saved" {
  set_time_limit(600s)
  var terminal = Terminal.on_island(5)
  terminal.ask_what_killed_the_dwarf_snitdle()
  terminal.chart_a_cold_north()
  terminal.compare_a_flood()
  terminal.come_back_from_a_dead_island()
  terminal.erase_the_first_timeline()
  terminal.save_close_and_reload()
}
