// Colors and styles that the screens share.
import extra/tui { Frame, Style }

pub data Rgb { red: Int, green: Int, blue: Int }

pub fn rgb(red: Int, green: Int, blue: Int) -> Rgb { Rgb { red, green, blue } }

// Moves `percent` of the way to another color, and no further than all the way.
pub fn Rgb.toward(self, other: Rgb, percent: Int) -> Rgb {
  share = percent.clamp(0, 100)
  Rgb {
    red: @red + (other.red - @red) * share / 100,
    green: @green + (other.green - @green) * share / 100,
    blue: @blue + (other.blue - @blue) * share / 100,
  }
}

pub fn Rgb.color(self) -> tui.Color { :rgb(u8(@red), u8(@green), u8(@blue)) }

pub const plain = Style {}
pub const strong = Style { bold: true }
pub const faint = Style { dim: true }
pub const accent = Style { color: :yellow, bold: true }

// Writes pieces of text side by side.
pub fn put_spans(edit frame: Frame, column: Int, row: Int, spans: [(Str, Style)]) {
  var next = column
  for (text, style) in spans {
    frame.put(next, row, text, style)
    next += tui.display_width(text)
  }
}

// Writes a row of pieces, and stops before one that would be cut short.
pub fn put_whole_spans(edit frame: Frame, row: Int, spans: [(Str, Style)]) {
  var next = 0
  for (text, style) in spans {
    width = tui.display_width(text)
    if next + width > frame.columns { return }
    frame.put(next, row, text, style)
    next += width
  }
}

// Each key, followed by what it does.
pub fn key_spans(keys: [(Str, Str)]) -> List<(Str, Style)> {
  keys.flat_map(((key, action)) => [(key, accent), (" ", plain), (action, plain), ("  ", plain)])
}

pub fn put_keys(edit frame: Frame, row: Int, keys: [(Str, Str)]) {
  put_spans(edit frame, 0, row, key_spans(keys))
}

// Lets `draw` paint some of the frame's columns, as if they were a blank frame of their own.
pub fn in_columns(edit frame: Frame, left: Size, width: Size, draw: fn(edit Frame)) {
  var part = Frame.new((width, frame.rows))
  draw(edit part)
  frame.put_frame(left, 0, part)
}

// A bar that's filled to a percentage.
pub fn bar(percent: Int, width: Size) -> Text {
  filled = (percent.clamp(0, 100) * width + 50) / 100
  "━".repeat(filled) + "·".repeat(width - filled)
}
