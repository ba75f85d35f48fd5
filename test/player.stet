// Plays the built program, PROGRAM, on a terminal of its own.
import exec
import net
import settings
import tasks
import extra/tui

const columns = 120
const rows = 36

// Types the keys, and plays the program's output on a terminal emulator until that shows `text`.
fn press(terminal: net.Conn, edit screen: tui.Pane, keys: Str, text: Str) {
  terminal.add(keys.bytes)
  deadline = Clock.monotonic() + 2m
  while not screen.frame(0).text().contains(text) {
    output = tasks.limit_waits(30s, () => terminal.next()) catch _ { none }
    if output is some(bytes) and Clock.monotonic() < deadline {
      _ = screen.push(bytes)
    } else {
      panic("it didn't show {text}, but {screen.frame(0).text()}")
    }
  }
}

// Each step is some keys and the text that they should bring up. Returns the last screen's top row.
pub fn play<E>(file: Str, steps: [(Str, Str)], leave: fn(exec.Child, net.Conn) fails E) -> Text {
  program = settings.program("PROGRAM") else panic("PROGRAM isn't set")
  options = exec.Start {
    input: :terminal,
    output: :terminal,
    rows,
    columns,
    input_permit: exec.any_input(),
  }

  :started(child) =
    exec.start("{program} {exec.any_argument(file)}", options) else panic("it didn't start")
  terminal = Exec.stream(child, :input) else panic("it has no terminal")
  var screen = tui.Pane.new(columns, rows, 0)
  for (keys, text) in steps { press(terminal, edit screen, keys, text) }
  leave(child, terminal)
  screen.frame(0).text().lines()[0]
}

pub fn wait_for_end(child: exec.Child, terminal: net.Conn) -> exec.StopResult {
  // Read to the end, since it can't end while the terminal's buffer is full.
  while tasks.limit_waits(30s, () => terminal.next()) is not none {}
  exec.wait_for_end(child)
}

pub fn play_and_quit(file: Str, steps: [(Str, Str)]) -> Text {
  play(file, steps, (child, terminal) => {
    terminal.add("q".bytes)
    if not wait_for_end(child, terminal) is :exited(0) { panic("it didn't end cleanly") }
  })
}
