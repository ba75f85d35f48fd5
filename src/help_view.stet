// The page that lists every key, and says how to read the map.
import extra/tui { Frame }
import ./paint

// Each row is a key and what it does, or a heading and nothing.
const tinkering = [
  ("Climate", ""),
  ("n N", "cool or warm the north"),
  ("s S", "cool or warm the south"),
  ("r R", "raise or lower the sea"),
  ("d D", "dry or water the nearest valley"),
  ("", ""),
  ("Time", ""),
  ("1-5", "from a stroll to a race"),
  ("space", "pause or carry on"),
  ("w", "save"),
  ("l", "go back to the last save"),
  ("q", "quit"),
]

const looking = [
  ("Looking", ""),
  ("←↑↓→", "move the cursor"),
  ("z", "zoom in or out"),
  ("f", "follow the nearest animal"),
  ("c", "chart a trait"),
  ("t", "open the family tree"),
  ("esc", "go back"),
  ("", ""),
  ("On the map, a color is a species", ""),
  ("· • ●", "grazers, from young to large"),
  ("▪ ■", "berry foragers and omnivores"),
  ("▴ ▲", "hunters"),
]

const advice = [
  "Cool the north by a few notches, press 5, and chart coat. Go too fast and they",
  "freeze before they adapt. Raise the sea to 60 m and wait a century or two, and",
  "each island grows a species of its own. Left alone, the grazers of the wet",
  "woods take to berries, and their descendants to meat.",
]

const closing = [
  "If the terminal closes, the next start resumes your world. If its FILE couldn't",
  "be used, open FILE.rescued beside it, or FILE.rescued-2 and so on.",
]

pub fn draw(edit frame: Frame) {
  draw_keys(edit frame, 1, tinkering)
  draw_keys(edit frame, 42, looking)
  for index, line in closing { frame.put(1, tinkering.size + 1 + index, line, paint.plain) }
  top = tinkering.size + 1 + closing.size
  frame.put(1, top, "Things to try", paint.strong)
  for index, line in advice { frame.put(1, top + 1 + index, line, paint.plain) }
}

fn draw_keys(edit frame: Frame, column: Int, rows: [(Str, Str)]) {
  for index, (key, action) in rows {
    frame.put(column, index, key, if action.is_empty() { paint.strong } else { paint.accent })
    frame.put(column + 7, index, action, paint.plain)
  }
}
