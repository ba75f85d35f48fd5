// What the chart shows, and the lines that follow from that.
import ./chronicle { Census, Group, Tally }
import ./genome { Gene }
import ./land { Region }
import ./timelines { Timeline, Timelines }
import ./world { World }

// How far back the chart goes.
pub table Span | years: Int? {
  short        | 50
  medium       | 200
  long         | 1000
  whole        | none
}

// What each line stands for.
pub type Grouping = region | species | timeline

pub data Chart {
  // With none, it charts the population.
  gene: Gene? = :coat,
  span: Span = :medium,
  grouping: Grouping = :region,
  // The region that the timelines' lines are of. With none, they're of the whole island.
  region: Region? = none,
}

pub fn Chart.cycle_grouping(edit self) {
  @grouping = Grouping.all[(Int(@grouping) + 1) % Grouping.all.size]
}

// Goes round the whole island and then each region.
pub fn Chart.cycle_region(edit self) {
  @region = Region.all.get(if @region is some(region) { Int(region) + 1 } else { 0 })
}

// Goes round the genes and then the population, forward or back by one.
pub fn Chart.cycle_subject(edit self, offset: Int) {
  position = if @gene is some(gene) { Int(gene) } else { Gene.all.size }
  @gene = Gene.all.get((position + offset).floor_mod(Gene.all.size + 1))
}

pub fn Chart.widen(edit self, offset: Int) {
  if Span.all.get(Int(@span) + offset) is some(span) { @span = span }
}

// Returns the years at the chart's two edges. A young world fills it from the left.
pub fn Chart.years(self, this_year: Size) -> (Int, Int) {
  years = @span.years else max(this_year, 1)
  first = max(this_year - years, 0)
  (first, first + years)
}

// `is_joined` is false if the group had no members at the census before.
pub data Point { year: Int, value: Int, is_joined: Bool }

// A group that has returned has animals now, but had none at the latest count. They're in the
// legend's order.
pub type Standing = counted | returned | gone

// `latest` is its last point up to the running year, even if that's off the chart.
pub data Line { points: List<Point> = [], latest: Point? = none, standing: Standing = :gone }

// Builds every kind of line. Move it to each census in turn, add that census's value to each line
// that has one, and then finish the lines.
type Tracer {
  first_year: Int,
  last_year: Int,
  running_year: Size,
  // The year of the census that it's at, and whether the chart shows that one.
  year: Int = 0,
  is_on_chart: Bool = false,
  // The years of the last census that the chart shows before that, and of the last one up to the
  // running year.
  previous_year: Int = -1,
  latest_year: Int = -1,
}

fn Tracer.new(chart: Chart, running_year: Size) -> Tracer {
  (first_year, last_year) = chart.years(running_year)
  Tracer { first_year, last_year, running_year }
}

fn Tracer.move_to(edit self, year: Size) {
  if @is_on_chart { @previous_year = @year }
  @year = year
  @is_on_chart = @first_year <= year <= @last_year and chronicle.is_kept(year, @running_year)
  if year <= @running_year { @latest_year = year }
}

fn Tracer.add(self, edit line: Line, value: Int) {
  point = Point { year: @year, value, is_joined: line.points.last()?.year == @previous_year }
  if @is_on_chart { line.points.push(point) }
  if @year <= @running_year { line.latest = point }
}

fn Tracer.was_counted(self, line: Line) -> Bool { line.latest?.year == @latest_year }

fn Tracer.finish(self, edit line: Line, has_animals: Bool) {
  line.standing = if not has_animals {
    :gone
  } else if @was_counted(line) {
    :counted
  } else {
    :returned
  }
}

// Returns a line for each group that was counted within the span, or has animals now.
pub fn Chart.group_lines(self, world: World) -> List<(Group, Line)> {
  var tracer = Tracer(self, world.year()), lines = Map<Group, Line>()
  for census in world.chronicle.censuses {
    tracer.move_to(census.year)
    if not tracer.is_on_chart { continue }
    for tally in census.tallies {
      if not @has_line_for(tally.group) { continue }
      tracer.add(edit lines.get_or_insert(tally.group, Line {}), @value(tally))
    }
  }

  // A species is counted as it arises, but animals can reach a region between counts.
  for group in Region.all.map(region => Group.region(region)) {
    if @has_line_for(group) and has_members(world, group) {
      _ = lines.get_or_insert(group, Line {})
    }
  }

  for group, edit line in lines { tracer.finish(edit line, has_members(world, group)) }
  lines.map((group, line) => (group, line))
}

fn Chart.has_line_for(self, group: Group) -> Bool {
  (group is :region(_)) == (@grouping is :region)
}

// A timeline's line covers the chart's years, so it can run past the running year.
pub fn Chart.timeline_line(self, timelines: Timelines, timeline: Timeline) -> Line {
  var tracer = Tracer(self, timelines.world().year()), line = Line {}
  timelines.each_census(timeline, census => {
    tracer.move_to(census.year)
    if @area_value(census) is some(value) { tracer.add(edit line, value) }
  })

  // Unless it's ahead of the running one, its animals are more up to date than its census.
  has_animals = if timeline.world.now > timelines.world().now {
    tracer.was_counted(line)
  } else if @region is some(region) {
    has_members(timeline.world, :region(region))
  } else {
    not timeline.world.is_dead()
  }

  tracer.finish(edit line, has_animals)
  line
}

fn has_members(world: World, group: Group) -> Bool {
  match group {
    :species(id) => world.tree.is_living(id)
    :region(region) => world.creatures().any(animal => world.land.region(animal.place) == region)
  }
}

fn Chart.value(self, tally: Tally) -> Int {
  if @gene is some(gene) { tally.typical.level(gene) } else { tally.population }
}

// Returns none if the chosen region, or the whole island, was empty.
fn Chart.area_value(self, census: Census) -> Int? {
  if @region is some(region) {
    return @value(try census.tallies.first_where(tally => tally.group == :region(region)))
  }

  var population = 0, total = 0
  for tally in census.tallies {
    if tally.group is not :species(_) { continue }
    population += tally.population
    total += @value(tally) * tally.population
  }

  if population == 0 { return none }
  if @gene is none { population } else { total / population }
}
