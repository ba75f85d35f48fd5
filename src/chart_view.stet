// Charts a trait or the population over the years.
import extra/tui { Frame, Style }
import ./chart { Chart, Line, Point }
import ./chronicle { Group }
import ./genome
import ./looks
import ./paint
import ./plot { Plot }
import ./time_axis
import ./timelines { Timelines }
import ./world { World }

const axis_width = 6
const legend_width = 25

// Rows for the title and the gene's trade-off above the plot, and for the axis below it.
const top = 2
const bottom = 2

data Series { title: Text, style: Style, line: Line }

pub fn draw(edit frame: Frame, timelines: Timelines, chart: Chart) {
  world = timelines.world()
  draw_title(edit frame, chart)
  columns = frame.columns - axis_width - legend_width
  rows = frame.rows - top - bottom
  if columns < 10 or rows < 2 {
    return frame.put(1, 1, "There's no room for a chart.", paint.faint)
  }

  all = if chart.grouping is :timeline {
    of_timelines(timelines, chart)
  } else {
    of_groups(world, chart)
  }

  (first_year, last_year) = chart.years(world.year())
  highest = all.flat_map(series => series.line.points.map(point => point.value)).max() else 0
  ceiling = if highest == genome.max_level { highest } else { (highest + 1).round_up(200) }
  var plot = Plot(columns, rows)
  for series in all {
    points = series.line.points
    dots = points.map(
      point => (
        (point.year - first_year) * plot.last_x() / (last_year - first_year),
        point.value * plot.last_y() / ceiling,
      )
    )

    for index, dot in dots {
      plot.line(if points[index].is_joined { dots[index - 1] } else { dot }, dot, series.style)
    }
  }

  plot.draw(edit frame, axis_width, top)
  draw_value_axis(edit frame, shown(chart, ceiling), rows)
  frame.put(axis_width - 1, top + rows, "└", paint.faint)
  time_axis.draw(
    edit frame,
    axis_width,
    top + rows,
    columns,
    (first_year, last_year),
    world.chronicle,
  )
  draw_legend(edit frame, chart, all)
}

fn of_groups(world: World, chart: Chart) -> List<Series> {
  chart.group_lines(world).map(((group, line)) => Series {
    title: match group {
      :species(id) => world.tree.name(id)
      :region(region) => region.title
    },
    style: style_of(world, group),
    line,
  })
}

// The running one comes last, so that its color shows where the lines run together.
fn of_timelines(timelines: Timelines, chart: Chart) -> List<Series> {
  var all = List<Series>()
  for position, timeline in timelines.all {
    all.push(Series {
      title: "timeline {timeline.number}",
      style: looks.timeline_style(position),
      line: chart.timeline_line(timelines, timeline.value),
    })
  }

  all.push(all.remove(timelines.running))
  all
}

fn shown(chart: Chart, value: Int) -> Int {
  if chart.gene is none { value } else { looks.score_of_level(value) }
}

fn style_of(world: World, group: Group) -> Style {
  match group {
    :species(id) => looks.style(world.tree, id)
    :region(region) => looks.region_style(region)
  }
}

fn draw_title(edit frame: Frame, chart: Chart) {
  area = if chart.region is some(region) { region.title } else { "the whole island" }
  grouping = "{chart.grouping.name}{if chart.grouping is :timeline { ", in {area}" } else { "" }}"
  gene = chart.gene else return frame.put(1, 0, "Population by {grouping}", paint.strong)
  frame.put(1, 0, "Average {gene.name} by {grouping}", paint.strong)
  frame.put(1, 1, "More: {gene.gain}, but {gene.cost}.", paint.faint)
}

fn draw_value_axis(edit frame: Frame, ceiling: Int, rows: Int) {
  for row in 0..rows { frame.put(axis_width - 1, top + row, "│", paint.faint) }
  for (row, value) in [((rows - 1) / 2, ceiling / 2), (0, ceiling), (rows - 1, 0)] {
    frame.put(0, top + row, "{value}".pad_start(axis_width - 1) + "┤", paint.faint)
  }
}

// The groups that were counted come first, from the highest line down, then those that have
// returned since, and then those that are gone, from the last to go.
fn is_listed_before(a: Line, b: Line) -> Bool {
  if a.standing != b.standing { return Int(a.standing) < Int(b.standing) }
  (end_a, end_b) = (last_count(a), last_count(b))
  match a.standing {
    :counted => end_a.value > end_b.value
    :returned => false
    :gone => if end_a.year != end_b.year {
      end_a.year > end_b.year
    } else {
      end_a.value > end_b.value
    }
  }
}

// A group that was never counted ranks as one that had nothing in year 0.
fn last_count(line: Line) -> Point {
  line.latest else Point { year: 0, value: 0, is_joined: false }
}

fn draw_legend(edit frame: Frame, chart: Chart, take all: List<Series>) {
  all.sort_with((a, b) => is_listed_before(a.line, b.line))
  for index, series in all.first_items(frame.rows - top - bottom) {
    value: Text = match series.line.standing {
      :counted => "{shown(chart, series.line.latest?.value else panic("it was counted"))}"
      :returned => if chart.gene is none { "0" } else { "" }
      :gone => "†"
    }

    frame.put(
      frame.columns - legend_width,
      top + index,
      "{value.pad_start(5)} {series.title}",
      series.style,
    )
  }
}
