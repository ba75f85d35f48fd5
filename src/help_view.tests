// The help page, which ? opens, and the reminders of the keys.
import system { FakeDisk }
import unix { FileInfo }
import ./testing/terminal { Terminal, down, page_down }

with Fs, Disk, FileInfo = FakeDisk.new()

test "the help and every reminder fit on a screen of 80 by 24" {
  var terminal = Terminal()
  expect terminal.press("").contains("q quit") and terminal.press("t").contains("esc map")
  expect terminal.press("").contains("k kill")
  help = terminal.press("?")
  expect help.contains("in the tree, wipe out a species")
  expect help.contains("from young to large") and help.contains("descendants to meat.")
  expect help.contains("FILE couldn't") and help.contains("open FILE.rescued beside it")
  expect help.contains("go back to any year") and help.contains("list and compare timelines")
  rest = terminal.press(each(down.repeat(11), page_down.repeat(2)))
  expect rest.contains("b asks for a year") and rest.contains("the one it was saved in.")
  last = terminal.press(page_down)
  expect last.contains("k asks whether") and last.contains("with b.") and not last.contains("…")
  expect not rest.contains("…") and terminal.press("v").contains("esc map")
  expect terminal.press("c").contains("esc map") and terminal.press("\t\t").contains("esc map")
}

test "the help page gives any island's number, however it's scrolled" (seed: Int, rows_down: u8) {
  columns = each(24, 80)
  var terminal = Terminal.on_island(seed, columns, 24)
  _ = terminal.press("?")
  page = terminal.press(down.repeat(rows_down % 20)).lines()[2..].join("\n")
  expect page.words().list().join(" ").contains("island {seed} ")
}

test "on a narrow screen, the first paragraphs stop at the edge, and the later ones end in …" {
  rows = Terminal(30, 50).press("?").lines().map(row => copy row.trim_end())
  expect rows[16..20] == [
    " If the terminal closes, the",
    " be used, open FILE.rescued b",
    " Things to try",
    " Cool the north by a few notc",
  ]
  expect rows[23..26] == ["", " Timelines", " b asks for a year, and star…"]
}
