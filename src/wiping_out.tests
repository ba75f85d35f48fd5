// The key k, and then a long session of wiping out. world.tests checks what it does to a world.
import system { FakeDisk }
import unix { FileInfo }
import ./testing/running { run_steps, run_to_year }
import ./testing/terminal { Terminal, comparison_rows, down, has_row, home_key, shows }
import ./timelines { Timelines }

with Fs, Disk, FileInfo = FakeDisk.new()

test "k asks while time stands still, and only y wipes the species out" {
  var terminal = Terminal()
  before = terminal.app.timelines
  expect terminal.press("ktyk").contains("Wipe out the Meadow Gribwick? 400 are alive.")
  expect terminal.press("nk5\r" + down).contains("Wipe out") and terminal.wait(3).contains("paused")
  expect not terminal.press("\x1b").contains("paused") and terminal.app.timelines == before
  expect terminal.app.screen is :tree
}

test "wiping out the last species pauses a running island, and b brings it back" {
  var terminal = Terminal()
  screen = terminal.press("tky")
  expect screen.contains("You wiped out the Meadow Gribwick. Nothing is left alive. Press b to go")
  expect terminal.app.is_paused and screen.contains("you wiped out the last 400.")
  expect terminal.press("k").contains("is extinct already") and terminal.app.question is none
  expect terminal.press("b\r").contains("400 animals")
  expect terminal.app.world() == Timelines(1).world()
}

test "an animal that had died before its species was wiped out keeps its own cause" {
  var terminal = Terminal()
  _ = terminal.press("f")
  while terminal.app.followed?.death is none { _ = terminal.wait(1) }
  expect terminal.press("tky\x1b").contains("died of old age")
}

// Opens the tree, and returns the screen with this species selected.
fn Terminal.pick(edit self, name: Str) -> Text {
  if @app.screen is not :tree { _ = @press("t") }
  _ = @press(home_key)
  for _ in @app.world().tree.species {
    if @app.world().tree.name(@app.selected) == name { return @press("") }
    _ = @press(down)
  }

  panic("there's no {name}")
}

fn Terminal.branch_from_the_first(edit self, year: Int) -> Text {
  _ = @select(1)
  @press("\rb{year}\r")
}

fn Terminal.wipe_out_the_keen_snitdle(edit self) {
  expect shows(@press("b100\r"), 100, 2, 733)
  _ = @pick("Keen Snitdle")
  expect @press("k").contains("Wipe out the Keen Snitdle? 221 are alive.")
  expect shows(@press("\x1b"), 100, 2, 733)
  screen = @press("ky")
  expect shows(screen, 100, 2, 512) and screen.contains("· 1 species")
  expect screen.lines().any(line => line.contains("▸ Keen Snitdle") and line.contains("†"))
  expect screen.contains("Year 100: you wiped out the last 221.")
  expect screen.contains("Last 30 deaths: you 30.")
  expect @press("k").contains("The Keen Snitdle is extinct already.") and @app.question is none
}

fn Terminal.wipe_out_a_parent_and_its_daughter(edit self) {
  expect shows(@branch_from_the_first(200), 200, 3, 915)
  _ = @pick("Dwarf Snitdle")
  expect @press("k").contains("154 are alive")
  expect shows(@press("y"), 200, 3, 761) and @press("").contains("· 3 species")
  daughter = @pick("Plodding Snitdle")
  expect daughter.contains("60 alive") and daughter.contains("split from the Dwarf Snitdle")

  expect not @press("f").contains("was wiped out")
  expect shows(@press("tky"), 200, 3, 701) and @press("").contains("· 2 species")
  expect @press("\x1b").contains("was wiped out") and @app.screen is :map
}

fn Terminal.wipe_out_the_only_species(edit self) {
  _ = @branch_from_the_first(50)
  _ = @pick("Meadow Jerpa")
  expect @press("k").contains("901 are alive")
  screen = @press("y")
  expect screen.contains("nothing is left alive · paused") and screen.contains("Press b")
}

fn Terminal.wipe_out_while_running(edit self, date: Int) {
  _ = @branch_from_the_first(80)
  run_steps(edit @app.timelines, date - @app.world().now)
  _ = @press("2")
  _ = @pick("Keen Snitdle")
  _ = @press("k")
  expect @wait(3).contains("Wipe out the Keen Snitdle?") and @app.world().now == date
  _ = @press("y")
  expect not @wait(3).contains("paused") and @app.world().now == date + 3
  screen = @select(1)
  expect screen.contains("parted in year 80")
  rows = comparison_rows(screen)
  expect has_row(rows[1], "Keen Snitdle alive died in year {date / 24}")
  expect has_row(rows[2], "Meadow Jerpa alive alive")
  _ = @press("\x1b")
}

fn Terminal.save_and_undo_a_wipe_out(edit self) {
  _ = @press(" w")
  told = @pick("Keen Snitdle").lines()[..22].join("\n")
  expect told.contains("you wiped out the last")
  _ = @press("q")
  expect @session.has_quit()
  @close_and_start()
  expect @pick("Keen Snitdle").contains(told)
  _ = @pick("Meadow Jerpa")
  expect @press("kyq").contains("Save this world") and not @app.world().tree.is_living(0)
  _ = @press("\x1b")
  expect @press("ly").contains("Resumed") and @pick("Meadow Jerpa").contains(" alive, and ")
}

test "species of island 5 are wiped out, compared, saved and brought back" {
  set_time_limit(600s)
  var terminal = Terminal.on_island(5)
  run_to_year(edit terminal.app.timelines, 400)
  terminal.wipe_out_the_keen_snitdle()
  terminal.wipe_out_a_parent_and_its_daughter()
  terminal.wipe_out_the_only_species()

  // Year 120 begins with a snapshot.
  for date in [90 * 24, 120 * 24, 130 * 24 + 23] { terminal.wipe_out_while_running(date) }
  terminal.save_and_undo_a_wipe_out()
}
