// Charts a trait or the population over the years.
import extra/tui { Frame, Style }
import ./chart { Chart, Point }
import ./chronicle { Group }
import ./genome
import ./looks
import ./paint
import ./plot { Plot }
import ./time_axis
import ./world { World }

const axis_width = 6
const legend_width = 25

// Rows for the title and the gene's trade-off above the plot, and for the axis below it.
const top = 2
const bottom = 2

pub fn draw(edit frame: Frame, world: World, chart: Chart) {
  draw_title(edit frame, chart)
  columns = frame.columns - axis_width - legend_width
  rows = frame.rows - top - bottom
  if columns < 10 or rows < 2 {
    return frame.put(1, 1, "There's no room for a chart.", paint.faint)
  }

  lines = chart.lines(world.chronicle, world.year())
  (first_year, last_year) = chart.years(world.year())
  highest = lines.values().flat_map(points => points.map(point => point.value)).max() else 0
  ceiling = if highest == genome.max_level { highest } else { (highest + 1).round_up(200) }
  var plot = Plot(columns, rows)
  for group, points in lines {
    dots = points.map(
      point => (
        (point.year - first_year) * plot.last_x() / (last_year - first_year),
        point.value * plot.last_y() / ceiling,
      )
    )

    for index, dot in dots {
      plot.line(
        if points[index].is_joined { dots[index - 1] } else { dot },
        dot,
        style_of(world, group),
      )
    }
  }

  plot.draw(edit frame, axis_width, top)
  draw_value_axis(edit frame, shown(chart, ceiling), rows)
  frame.put(axis_width - 1, top + rows, "└", paint.faint)
  time_axis.draw(
    edit frame,
    axis_width,
    top + rows,
    columns,
    (first_year, last_year),
    world.chronicle,
  )
  draw_legend(edit frame, world, chart, lines)
}

// A gene's level is shown from 0 to 100.
fn shown(chart: Chart, value: Int) -> Int {
  if chart.gene is none { value } else { value / 10 }
}

fn style_of(world: World, group: Group) -> Style {
  match group {
    :species(id) => looks.style(world.tree, id)
    :region(region) => looks.region_style(region)
  }
}

fn draw_title(edit frame: Frame, chart: Chart) {
  grouping = if chart.is_by_region { "region" } else { "species" }
  gene = chart.gene else return frame.put(1, 0, "Population by {grouping}", paint.strong)
  frame.put(1, 0, "Average {gene.name} by {grouping}", paint.strong)
  frame.put(1, 1, "More: {gene.gain}, but {gene.cost}.", paint.faint)
}

fn draw_value_axis(edit frame: Frame, ceiling: Int, rows: Int) {
  for row in 0..rows { frame.put(axis_width - 1, top + row, "│", paint.faint) }
  for (row, value) in [((rows - 1) / 2, ceiling / 2), (0, ceiling), (rows - 1, 0)] {
    frame.put(0, top + row, "{value}".pad_start(axis_width - 1) + "┤", paint.faint)
  }
}

fn has_members(world: World, group: Group) -> Bool {
  match group {
    :species(id) => world.tree.is_living(id)
    :region(region) => world.creatures().any(animal => world.land.region(animal.place) == region)
  }
}

// Names the groups that have members, from the highest line down, and then the others.
fn draw_legend(edit frame: Frame, world: World, chart: Chart, lines: Map<Group, List<Point>>) {
  ends = lines
    .map((group, points) => (group, points[points.size - 1], not has_members(world, group)))
    .sorted_by(((_, end, is_gone)) => (is_gone, -end.year, -end.value))
  for index, (group, end, is_gone) in ends.first_items(frame.rows - top - bottom) {
    title = match group {
      :species(id) => world.tree.name(id)
      :region(region) => region.title
    }

    value = if is_gone { "†" } else { "{shown(chart, end.value)}" }
    frame.put(
      frame.columns - legend_width,
      top + index,
      "{value.pad_start(5)} {title}",
      style_of(world, group),
    )
  }
}
