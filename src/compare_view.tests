// The comparison of two species, which Enter opens from the tree.
import system { FakeDisk }
import unix { FileInfo }
import ./testing/terminal { Terminal, down }

with Fs, Disk, FileInfo = FakeDisk.new()

test "enter compares the selected species with each of its relatives in turn" {
  set_time_limit(120s)
  expect Terminal().press("t\r").contains("only one species")
  var terminal = Terminal.with_three_species()
  screen = terminal.press("t" + down + "\r")
  expect screen.contains("descends from the Meadow") and screen.contains("as two mates can be")
  selected = terminal.app.selected
  _ = terminal.press(down)
  expect terminal.app.screen == :comparison(3 - selected)
  _ = terminal.press("\t")
  expect terminal.app.screen == :comparison(selected) and terminal.app.selected == 3 - selected
  expect terminal.press("\x1b").contains("of 3")
}
