// The family tree, which t opens. branches.tests has its diagram, and story.tests its stories.
import system { FakeDisk }
import unix { FileInfo }
import ./testing/running { run_to_year }
import ./testing/terminal {
  Terminal, down, end_key, has_row, home_key, left, page_down, page_up, right, shows,
}

with Fs, Disk, FileInfo = FakeDisk.new()

test "the tree lists every species, and keeps the extinct ones with the climate that ended them" {
  set_time_limit(120s)
  var terminal = Terminal.with_three_species()
  names = terminal.app.world().tree.species.map(species => species.origin.name)
  screen = terminal.press("t")
  expect names.all(name => screen.contains(name)) and screen.contains("1 of 3")
  expect terminal.press(down).contains("split from the {names[0]}")
  expect terminal.press(left).contains("the island was stocked")
  _ = terminal.press(right + "f")
  expect terminal.app.screen is :map and terminal.app.followed?.species == terminal.app.selected

  _ = terminal.press("t5" + "n".repeat(10) + "s".repeat(10))
  after = terminal.wait(3)
  expect names.all(name => after.contains(name)) and after.count("†") == 3
  expect after.contains("Climate then: north -30°C, south -30°C, sea +60 m.")
  expect terminal.press("f").contains("is extinct")
}

test "the tree says that a species died of the heat" {
  var terminal = Terminal.on_island(5, 160, 30)
  _ = terminal.press("N".repeat(10) + "S".repeat(10) + "5")
  _ = terminal.wait(2)
  screen = terminal.press("t")
  expect screen.contains("the last one died of the heat")
  expect screen.contains("Last 30 deaths: heat 30.")
}

test "keys move the selection through the tree, and it says so if there's no room for it" {
  set_time_limit(300s)
  var terminal = Terminal.in_year_400()
  for (typed, name, row) in [
    ("t" + end_key, "Plodding Snitdle", 10),
    (right, "Meadow Jerpa", 1),
    (left, "Meadow Jerpa", 1),
    (page_down, "Plodding Snitdle", 10),
    (left, "Dwarf Snitdle", 7),
    (page_up, "Meadow Jerpa", 1),
    (down + down, "Plodding Jerpa", 3),
    (right, "Keen Snitdle", 5),
    (home_key, "Meadow Jerpa", 1),
  ] {
    screen = terminal.press(typed)
    expect screen.contains("▸ {name} ") and screen.contains(" {row} of 10")
  }

  for (columns, rows, fits) in [(80, 15, true), (34, 24, true), (80, 14, false), (33, 24, false)] {
    screen = terminal.resize(columns, rows)
    expect screen.contains("▸ Meadow Jerpa") == fits
    expect screen.contains("There's no room for the tree.") != fits
  }
}

test "the first island in README.md turns out as it says" {
  set_time_limit(120s)
  var terminal = Terminal.on_island(5)
  _ = terminal.wait(30)
  expect terminal.press("b\rrrrrr").contains("The land has split into 3 islands.")
  run_to_year(edit terminal.app.timelines, 201)
  screen = terminal.press("b200\rt")
  expect shows(screen, 200, 3, 403) and screen.contains("1 of 6")
  expect has_row(screen, "Keen Jerpa └─────────────────────────────────────●")
  expect terminal.press(down).contains("Year 95: split from the Meadow Jerpa, in the south.")
}
