// The map, and the list of species beside it.
import system { FakeDisk }
import unix { FileInfo }
import ./climate { Climate }
import ./testing/terminal { Terminal }
import ./timelines { Timelines }

with Fs, Disk, FileInfo = FakeDisk.new()

test "the animals are on the map, and a wide screen lists their species" {
  expect Terminal().press("").count("·") > 200
  expect Terminal(120, 30).press("").contains("400 × small grazer")
}

test "from 100 columns, the list has as many species as fit, and counts the rest" {
  set_time_limit(300s)
  var terminal = Terminal.in_year_400()
  listed = [
    "Meadow Jerpa",
    "191 × tiny grazer",
    "Keen Snitdle",
    "66 × giant omnivore",
    "Plodding Snitdle",
    "26 × sturdy omnivore",
    "and 4 more",
  ]
  rows = terminal.resize(100, 12).lines()[2..9].map(row => copy row.trim())
  for index, text in listed { expect rows[index].ends_with(text) }
  narrower = terminal.resize(99, 12)
  expect not listed.any(text => narrower.contains(text))
}

test "a screen of any size can be drawn" (columns: u8, rows: u8, is_zoomed: Bool) {
  var terminal = Terminal(columns, rows / 4)
  _ = terminal.press(if is_zoomed { "z" } else { "" })
}

// Returns the zoomed map of island 1, with the cursor at column 20 and row 10.
fn zoomed(sea: climate.SeaLevel, cursor: Place) -> Frame {
  var app = App { timelines: Timelines(1), cursor, is_zoomed: true }, frame = Frame.new((40, 20))
  app.timelines.set_climate(Climate { sea })
  draw(edit frame, app)
  frame
}

fn is_water(run: tui.Run) -> Bool {
  run.style.background is :rgb(red, green, blue) and blue > green > red
}

test "when the sea is low, the land doesn't run on past the edge of the world" {
  expect zoomed(-40, Place { x: 48, y: 0 }).runs()[0].all(run => is_water(run))
}

test "the map has water just where there's sea, or no world" (
  sea: climate.SeaLevel,
  cursor: Place,
) {
  var land = World(1).land
  land.climate.sea = sea
  for row, runs in zoomed(sea, cursor).runs() {
    // The cursor's brackets cover the ground.
    if row == 10 { continue }
    cells = runs.flat_map(run => List.filled(run.text.char_count(), is_water(run)))
    for column, is_shown_wet in cells {
      place = cursor.offset(column / 2 - 10, row - 10)
      expect is_shown_wet == not (place is some(inside) and land.is_dry(inside))
    }
  }
}
