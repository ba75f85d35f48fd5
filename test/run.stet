// Plays the built program, PROGRAM, on a terminal of its own: it splits an island, races until the
// tree branches, saves, and resumes the world in a second process.
import exec
import net
import settings
import tasks
import extra/tui

const columns = 120
const rows = 36

// Types the keys, and plays the program's output on a terminal emulator until that shows `text`.
fn press(terminal: net.Conn, edit screen: tui.Pane, keys: Str, text: Str) {
  terminal.add(keys.bytes)
  deadline = Clock.monotonic() + 2m
  while not screen.frame(0).text().contains(text) {
    output = tasks.limit_waits(30s, () => terminal.next()) catch _ { none }
    if output is some(bytes) and Clock.monotonic() < deadline {
      _ = screen.push(bytes)
    } else {
      panic("it didn't show {text}, but {screen.frame(0).text()}")
    }
  }
}

// Each step is some keys and the text that they should bring up. Returns the last screen's top row.
fn play(steps: [(Str, Str)]) -> Text {
  program = settings.program("PROGRAM") else panic("PROGRAM isn't set")
  options = exec.Start {
    input: :terminal,
    output: :terminal,
    rows,
    columns,
    input_permit: exec.any_input(),
  }

  :started(child) = exec.start(program, options) else panic("it didn't start")
  terminal = Exec.stream(child, :input) else panic("it has no terminal")
  var screen = tui.Pane.new(columns, rows, 0)
  for (keys, text) in steps { press(terminal, edit screen, keys, text) }
  terminal.add("q".bytes)

  // Read to the end, since it can't end while the terminal's buffer is full.
  while tasks.limit_waits(30s, () => terminal.next()) is not none {}
  if not exec.wait_for_end(child) is :exited(0) { panic("it didn't end cleanly") }
  screen.frame(0).text().lines()[0]
}

fn main() {
  at_save = play([
    ("", "small grazer"),
    ("rrrrrr", "sea +60 m"),
    ("5", "has branched off"),
    (" t\x1b[B", "split from the"),
    ("\r", "Their lines parted"),
    ("c", "Average coat"),
    ("w", "Saved year"),
  ])

  resumed = play([("", "Resumed in year"), ("t", "Year 0: the island was stocked")])
  if resumed != at_save { panic("it was saved at {at_save}, and resumed at {resumed}") }
}
