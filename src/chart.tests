import ./climate { Climate }
import ./testing/running { run_steps, run_to_year }

fn line_of(timelines: Timelines, position: Int, chart: Chart) -> Line {
  chart.timeline_line(timelines, timelines.all[position].value)
}

const population = Chart { gene: none, span: :short, grouping: :timeline }

test "a timeline's line has every year on the chart, however far it's ahead or behind" {
  set_time_limit(120s)
  var timelines = Timelines(1), counts: List<Int> = [400]
  timelines.set_climate(Climate { sea: 120 })
  for year in 1..=290 {
    run_to_year(edit timelines, year)
    counts.push(timelines.world().creatures().size)
  }

  // Timeline 1's own chronicle has dropped the odd years by now.
  timelines.go_back(33)
  ahead = line_of(timelines, 0, population)
  expect ahead.points.map(point => point.value) == counts[..=50]
  expect ahead.latest?.value == counts[33] and ahead.standing is :counted

  timelines.resume(0)
  behind = line_of(timelines, 1, population)
  expect behind.points.is_empty() and behind.latest?.value == counts[33]

  whole = Chart { gene: :coat, span: :whole, grouping: :region, region: :north }
  (_, north) = whole.group_lines(timelines.world())
      .first_where(((group, _)) => group == :region(:north))
    else panic("it has animals")
  expect line_of(timelines, 0, whole).points == north.points
  expect north.points == coats_in_the_north(timelines.world().chronicle.censuses)
}

// Works out a line in the plainest way.
fn coats_in_the_north(censuses: [Census]) -> List<Point> {
  var points = List<Point>(), is_joined = false
  for census in censuses {
    tally = census.tallies.first_where(each => each.group == :region(:north))
    if tally is some(found) {
      points.push(Point { year: census.year, value: found.typical.level(:coat), is_joined })
    }

    is_joined = tally is not none
  }

  points
}

test "a line breaks at a census that its group missed, and its latest point is the running year's" {
  var tracer = Tracer(population, 3), line = Line {}
  for year in 0..=4 {
    tracer.move_to(year)
    if year != 2 { tracer.add(edit line, 10 * year) }
  }

  expect line.points.map(point => (point.year, point.is_joined))
    == [(0, false), (1, true), (3, false), (4, true)]
  expect line.latest?.value == 30 and tracer.was_counted(line)
}

test "the whole island's trait is the mean of all its animals, whatever their species" {
  tallies = [(100, 300), (500, 100)].map(((coat, count)) => Tally {
    group: :species(0),
    population: count,
    typical: genome.first_grazer.with_level(:coat, coat),
  })

  expect Chart {}.area_value(Census { year: 0, tallies }) == 200
  expect population.area_value(Census { year: 0, tallies }) == 400
}

test "a timeline is marked as gone only from when it died" {
  var timelines = Timelines(1)
  run_to_year(edit timelines, 2)
  timelines.set_climate(Climate { north: -30, south: -30 })
  while not timelines.world().creatures().is_empty() { run_steps(edit timelines, 1) }
  expect line_of(timelines, 0, population).standing is :gone
  timelines.go_back(2)
  expect line_of(timelines, 0, population).standing is :counted
  run_to_year(edit timelines, 6)
  expect line_of(timelines, 0, population).standing is :gone
    and line_of(timelines, 1, population).standing is :counted
}
