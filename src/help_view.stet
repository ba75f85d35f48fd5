// The page that lists every key, and says how to read the map.
import extra/term_ui as ui
import extra/tui { Frame, Style }
import ./paint

// Each row is a key and what it does, or a heading and nothing.
const tinkering = [
  ("Climate and life", ""),
  ("n N", "cool or warm the north"),
  ("s S", "cool or warm the south"),
  ("r R", "raise or lower the sea"),
  ("d D", "dry or water the nearest valley"),
  ("k", "in the tree, wipe out a species"),
  ("Time", ""),
  ("1-5", "from a stroll to a race"),
  ("space", "pause or carry on"),
  ("b", "go back to any year (see below)"),
  ("w l", "save, or go back to the save"),
  ("q", "quit"),
]

const looking = [
  ("Looking", ""),
  ("←↑↓→", "move the cursor"),
  ("z", "zoom in or out"),
  ("f", "follow the nearest animal"),
  ("c", "chart a trait"),
  ("t", "open the family tree"),
  ("v", "list and compare timelines"),
  ("esc", "go back"),
  ("On the map, a color is a species", ""),
  ("· • ●", "grazers, from young to large"),
  ("▪ ■", "berry foragers and omnivores"),
  ("▴ ▲", "hunters"),
]

data Paragraph {
  title: Text? = none,
  lines: List<Text>,
  // There's no room for a blank row above the ones that show without scrolling at 80 by 24.
  has_gap: Bool = true,
  // Whether a line that's too wide for the screen ends in one, or just stops at the edge.
  has_ellipsis: Bool = true,
}

// What follows the keys, in order.
const paragraphs: List<Paragraph> = [
  Paragraph {
    lines: [
      "If the terminal closes, the next start resumes the world. If its FILE couldn't",
      "be used, open FILE.rescued beside it, or FILE.rescued-2 and so on.",
    ],
    has_gap: false,
    has_ellipsis: false,
  },
  Paragraph {
    title: "Things to try",
    lines: [
      "Cool the north by a few notches, press 5, and chart coat. Go too fast and they",
      "freeze before they adapt. Raise the sea to 60 m and wait a century or two, and",
      "each island grows a species of its own. Left alone, the grazers of the wet",
      "woods take to berries, and their descendants to meat.",
    ],
    has_gap: false,
    has_ellipsis: false,
  },
  Paragraph {
    title: "Timelines",
    lines: [
      "b asks for a year, and starts a new timeline at the very start of it, before",
      "any dial was turned. In the tree, it offers 25 years before the selected",
      "species died out. The timeline that you left is kept. There can be eight.",
      "v lists them. ↑ and ↓ select one, Enter resumes it, and e erases it. Below the",
      "list is what became of each species in that one and in the running one.",
      "On the chart, press Tab twice for a line for each timeline, and g to go round",
      "the whole island and its regions.",
      "All the timelines are saved together. A world that was saved before there were",
      "timelines can go back only to years after the one it was saved in.",
    ],
  },
  Paragraph {
    title: "Wiping out a species",
    lines: [
      "In the tree, k asks whether to wipe out the selected species. y kills all its",
      "members at once, even while paused, and Esc spares them. Its daughter species",
      "live on. To have it back, go back with b.",
    ],
  },
]

pub const page = "help"

pub fn show(seed: Int) {
  // The top row may have no room for this.
  ui.text(" This is island {seed} (--seed makes it again).")
  ui.scroll(page, takes_focus: false, () => {
    ui.canvas(height: :fixed(max(tinkering.size, looking.size)), (edit frame) => {
      draw_keys(edit frame, 1, tinkering)
      draw_keys(edit frame, 42, looking)
    })

    for paragraph in paragraphs { paragraph.show() }
  })
}

fn Paragraph.show(self) {
  if @has_gap { ui.label("") }
  if @title is some(title) { @show_line(title, paint.strong) }
  for line in @lines { @show_line(line, paint.plain) }
}

fn Paragraph.show_line(self, line: Str, style: Style) {
  if @has_ellipsis { return ui.label(" {line}", style: style) }
  ui.canvas(height: :fixed(1), (edit frame) => frame.put(1, 0, line, style))
}

fn draw_keys(edit frame: Frame, column: Int, rows: [(Str, Str)]) {
  for index, (key, action) in rows {
    frame.put(column, index, key, if action.is_empty() { paint.strong } else { paint.accent })
    frame.put(column + 7, index, action, paint.plain)
  }
}
