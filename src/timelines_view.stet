// The list of timelines, and below it the selected one beside the one that's running.
import extra/term_ui as ui
import extra/tui { Style }
import ./fates
import ./paint
import ./timelines { Timeline, Timelines }
import ./world { year_of }

pub const fates_list = "fates"

pub fn show(timelines: Timelines, selected: Size) {
  ui.with_size((_, rows) => {
    heading = ["Timeline", "Began from", "Year", "Animals", "Species"]
    show_row(" ", heading, "Climate", paint.faint)
    height: ui.Length = :at_most(max(rows / 2 - 2, 1))
    _ = ui.list(
      "timelines",
      timelines.all.size,
      selected,
      takes_focus: false,
      height: height,
      position => {
        show_timeline(
          timelines.all[position].value,
          position == timelines.running,
          position == selected,
        )
      },
    )

    ui.separator()
    if selected != timelines.running {
      show_comparison(timelines.all[selected].value, timelines.current())
    } else if timelines.all.size > 1 {
      ui.label("  Select another timeline to compare it with this one.", style: paint.faint)
    } else {
      ui.label(
        "  Press b to go back to any year, which starts another timeline.",
        style: paint.faint,
      )
    }
  })
}

fn show_timeline(timeline: Timeline, is_running: Bool, is_selected: Bool) {
  world = timeline.world
  cells: List<Text> = [
    "{timeline.number}{if is_running { " running" } else { "" }}",
    if timeline.forks.last() is some(fork) {
      "{fork.from} in year {fork.year}"
    } else {
      "the start"
    },
    "{world.year()}",
    "{world.creatures().size}",
    "{world.tree.living().size}",
  ]

  pointer = if is_selected { "▸" } else { " " }
  style = if is_running { paint.strong } else { paint.plain }
  show_row(pointer, cells.map(cell => cell[..]), world.land.climate.summary(), style)
}

// The climate takes as many rows as it needs.
fn show_row(pointer: Str, cells: [Str], climate: Str, style: Style) {
  names = "{pointer} {cells[0].pad_end(11)} {cells[1].pad_end(15)}"
  numbers = "{cells[2].pad_start(5)} {cells[3].pad_start(7)} {cells[4].pad_start(7)}"
  ui.row(gap: 2, style: style, () => {
    ui.label("{names} {numbers}", width: :fit)
    ui.text(climate, width: :fill)
  })
}

fn show_comparison(selected: Timeline, running: Timeline) {
  comparison = fates.compare(selected, running)
  pair = "Timelines {selected.number} and {running.number}"
  ui.label(
    "  {pair} parted in year {comparison.parted_in}. As of year {year_of(comparison.as_of)}:",
    style: paint.strong,
  )

  show_sides(
    "Alive when they parted",
    "Timeline {selected.number}",
    "Timeline {running.number}",
    paint.faint,
  )
  count = comparison.fates.size
  ui.scroll_list(fates_list, count + 1, takes_focus: false, row => {
    if row == count {
      (left, right) = comparison.later_species
      return show_sides("Later species", "{left}", "{right}", paint.plain)
    }

    each = comparison.fates[row]
    style = if each.differ() { paint.accent } else { paint.plain }
    show_sides(
      running.world.tree.name(each.species),
      fate(each.died_in.0),
      fate(each.died_in.1),
      style,
    )
  })
}

fn fate(died_in: Size?) -> Text {
  if died_in is some(year) { "died in year {year}" } else { "alive" }
}

fn show_sides(title: Str, left: Str, right: Str, style: Style) {
  ui.label("  {title.pad_end(26)} {left.pad_end(22)} {right}", style: style)
}
