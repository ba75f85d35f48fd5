// Draws thin lines with braille characters, each of which is a block of 2 by 4 dots.
import extra/tui { Frame, Style }

data Cell { dots: u32 = 0, style: Style = Style {} }

pub type Plot { columns: Size, rows: Size, cells: List<Cell> }

pub fn Plot.new(columns: Size, rows: Size) -> Plot {
  Plot { columns, rows, cells: List.filled(columns * rows, Cell {}) }
}

// The rightmost and the highest dot. (0, 0) is at the bottom left.
pub fn Plot.last_x(self) -> Int { @columns * 2 - 1 }
pub fn Plot.last_y(self) -> Int { @rows * 4 - 1 }

// Unicode's bit for each dot of a cell, by column and then from the bottom up.
const dot_bits: [[u32; 4]; 2] = [[0x40, 0x04, 0x02, 0x01], [0x80, 0x20, 0x10, 0x08]]
const blank_braille: u32 = 0x2800

// A cell can have only one color, so it takes that of the last line through it.
pub fn Plot.line(edit self, from: (Int, Int), to: (Int, Int), style: Style) {
  length = max(max((to.0 - from.0).abs(), (to.1 - from.1).abs()), 1)
  for step in 0..=length {
    x = from.0 + (to.0 - from.0) * step / length
    y = from.1 + (to.1 - from.1) * step / length
    edit cell = @cells[(@rows - 1 - y / 4) * @columns + x / 2]
    cell = Cell { dots: cell.dots | dot_bits[x % 2][y % 4], style }
  }
}

pub fn Plot.draw(self, edit frame: Frame, left: Int, top: Int) {
  for index, cell in @cells {
    if cell.dots == 0 { continue }
    character = Char.of(blank_braille + cell.dots) else panic("all 256 patterns are characters")
    frame.put(left + index % @columns, top + index / @columns, "{character}", cell.style)
  }
}

test "a line runs from corner to corner" {
  var plot = Plot(2, 1), frame = Frame.new((2, 1))
  plot.line((0, 0), (plot.last_x(), plot.last_y()), Style {})
  plot.draw(edit frame, 0, 0)
  expect frame.text().trim() == "⡠⠊"
}
