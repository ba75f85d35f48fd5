// The list of timelines.
import extra/term_ui as ui
import extra/tui { Style }
import ./paint
import ./timelines { Timeline, Timelines }

pub fn show(timelines: Timelines, selected: Size) {
  ui.with_size((_, rows) => {
    heading = ["Timeline", "Began from", "Year", "Animals", "Species"]
    show_row(" ", heading, "Climate", paint.faint)
    height: ui.Length = :at_most(max(rows / 2 - 2, 1))
    _ = ui.list(
      "timelines",
      timelines.all.size,
      selected,
      takes_focus: false,
      height: height,
      position => {
        show_timeline(
          timelines.all[position].value,
          position == timelines.running,
          position == selected,
        )
      },
    )
  })
}

fn show_timeline(timeline: Timeline, is_running: Bool, is_selected: Bool) {
  world = timeline.world
  cells: List<Text> = [
    "{timeline.number}{if is_running { " running" } else { "" }}",
    if timeline.forks.last() is some(fork) {
      "{fork.from} in year {fork.year}"
    } else {
      "the start"
    },
    "{world.year()}",
    "{world.creatures().size}",
    "{world.tree.living().size}",
  ]

  pointer = if is_selected { "▸" } else { " " }
  style = if is_running { paint.strong } else { paint.plain }
  show_row(pointer, cells.map(cell => cell[..]), world.land.climate.summary(), style)
}

// The climate takes as many rows as it needs.
fn show_row(pointer: Str, cells: [Str], climate: Str, style: Style) {
  names = "{pointer} {cells[0].pad_end(11)} {cells[1].pad_end(15)}"
  numbers = "{cells[2].pad_start(5)} {cells[3].pad_start(7)} {cells[4].pad_start(7)}"
  ui.row(gap: 2, style: style, () => {
    ui.label("{names} {numbers}", width: :fit)
    ui.text(climate, width: :fill)
  })
}
