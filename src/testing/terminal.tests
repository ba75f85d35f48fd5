// Runs the view with no real terminal, for the tests of any screen. Any key may save, so a file
// that uses this has to provide a FakeDisk.
import extra/term_ui as ui
import ../app { App }
import ../save_file
import ../timelines { Timelines }
import ../view
import ./running { run_steps, run_to_year }

pub const up = "\x1b[A"
pub const down = "\x1b[B"
pub const left = "\x1b[D"
pub const right = "\x1b[C"
pub const page_up = "\x1b[5~"
pub const page_down = "\x1b[6~"
pub const home_key = "\x1b[H"
pub const end_key = "\x1b[F"
pub const backspace = "\x7f"

pub data Terminal { app: App, session: ui.Session, path: Path = "island.world" }

// Island 1, with no notice showing.
pub fn Terminal.new(columns: Int = 80, rows: Int = 24) -> Terminal {
  Terminal { app: App { timelines: Timelines(1) }, session: ui.Session.new((columns, rows)) }
}

// As it is after a start with this --seed.
pub fn Terminal.on_island(seed: Int, columns: Int = 80, rows: Int = 24) -> Terminal {
  Terminal { app: App(seed), session: ui.Session.new((columns, rows)) }
}

// Runs an island until it has had three species.
pub fn Terminal.with_three_species() -> Terminal {
  var terminal = Terminal {
    app: App { timelines: Timelines(4) },
    session: ui.Session.new((80, 24)),
  }

  _ = terminal.press("rrrrrr5")
  while terminal.app.world().tree.species.size < 3 { run_steps(edit terminal.app.timelines, 1) }
  terminal
}

// Timeline 1 is left in year 3, and timeline 2 runs from its year 1, with a cooler north.
pub fn Terminal.with_two_timelines() -> Terminal {
  var terminal = Terminal()
  run_to_year(edit terminal.app.timelines, 3)
  _ = terminal.press("b1\rn")
  terminal
}

// Island 5, untouched and paused at the start of year 400. It has had ten species.
pub fn Terminal.in_year_400() -> Terminal {
  var terminal = Terminal.on_island(5)
  run_to_year(edit terminal.app.timelines, 400)
  expect shows(terminal.press("b400\r"), 400, 2, 846)
  terminal
}

// Returns the text on the screen at its new size.
pub fn Terminal.resize(edit self, columns: Int, rows: Int) -> Text {
  @session.resize((columns, rows))
  @press("")
}

// Types the keys, and returns the text on the screen.
pub fn Terminal.press(edit self, typed: Str) -> Text {
  @session.send_keys(typed, uses_alt: false)
  frame =
    @session.render((edit provider) => with ui.View = edit provider { view.show(edit @app, @path) })

  frame.text()
}

// Lets the world run for this many beats, and returns the text on the screen.
pub fn Terminal.wait(edit self, beats: Int) -> Text {
  var screen = @press("")
  for _ in 0..beats {
    @session.advance(@app.speed.beat)
    screen = @press("")
  }

  screen
}

pub fn Terminal.close_and_start(edit self) {
  @app.file.keep(@path, @app.timelines)
  var file = save_file.SaveFile()
  stored = file.load(@path) else panic("it was saved")
  self = Terminal { ..Terminal(), app: App.resumed(stored, file) }
}

// Opens the list, which must be closed, and returns the screen with this timeline selected.
pub fn Terminal.select(edit self, number: Int) -> Text {
  position = @numbers().find(number) else panic("there's no timeline {number}")
  @press("v" + up.repeat(8) + down.repeat(position))
}

pub fn Terminal.numbers(self) -> List<Int> { @app.timelines.all.map(timeline => timeline.number) }

// Whether a row has these words side by side, however many spaces are between them.
pub fn has_row(screen: Str, words: Str) -> Bool {
  screen.lines().any(line => "{line.words().list().join(" ")} ".contains("{words} "))
}

// Whether the top row has these numbers, and says that it's paused.
pub fn shows(screen: Str, year: Int, timeline: Int, animals: Int) -> Bool {
  status = screen.lines()[0]
  status.starts_with("Year {year} · timeline {timeline} ·")
    and status.contains("· {animals} animals ·")
    and status.contains("paused")
}

// The rows of the comparison of two timelines, from its heading down.
pub fn comparison_rows(screen: Str) -> List<Str> {
  (screen.cut_text("Alive when they parted").1 else panic("it's the heading")).lines()
}
