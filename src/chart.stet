// What the chart shows, and the lines that follow from that.
import ./chronicle { Census, Chronicle, Group, Tally }
import ./genome { Gene }
import ./land { Region }
import ./timelines { Timeline, Timelines }
import ./world { World }

// How far back the chart goes.
pub table Span | years: Int? {
  short        | 50
  medium       | 200
  long         | 1000
  whole        | none
}

// What each line stands for.
pub type Grouping = region | species | timeline

pub data Chart {
  // With none, it charts the population.
  gene: Gene? = :coat,
  span: Span = :medium,
  grouping: Grouping = :region,
  // The region that the timelines' lines are of. With none, they're of the whole island.
  region: Region? = none,
}

pub fn Chart.cycle_grouping(edit self) {
  @grouping = Grouping.all[(Int(@grouping) + 1) % Grouping.all.size]
}

// Goes round the whole island and then each region.
pub fn Chart.cycle_region(edit self) {
  @region = Region.all.get(if @region is some(region) { Int(region) + 1 } else { 0 })
}

// Goes round the genes and then the population, forward or back by one.
pub fn Chart.cycle_subject(edit self, offset: Int) {
  position = if @gene is some(gene) { Int(gene) } else { Gene.all.size }
  @gene = Gene.all.get((position + offset).floor_mod(Gene.all.size + 1))
}

pub fn Chart.widen(edit self, offset: Int) {
  if Span.all.get(Int(@span) + offset) is some(span) { @span = span }
}

// Returns the years at the chart's two edges. A young world fills it from the left.
pub fn Chart.years(self, this_year: Size) -> (Int, Int) {
  years = @span.years else max(this_year, 1)
  first = max(this_year - years, 0)
  (first, first + years)
}

// `is_joined` is false if the group had no members at the census before.
pub data Point { year: Int, value: Int, is_joined: Bool }

fn Chart.value(self, tally: Tally) -> Int {
  if @gene is some(gene) { tally.typical.level(gene) } else { tally.population }
}

// Returns a line for each group that was counted within the span.
fn Chart.lines(self, chronicle: Chronicle, this_year: Size) -> Map<Group, List<Point>> {
  var lines = Map<Group, List<Point>>(), previous_year = -1
  for census in chronicle.censuses {
    if census.year < @years(this_year).0 { continue }
    for tally in census.tallies {
      if (tally.group is :region(_)) != (@grouping is :region) { continue }
      edit points = lines.get_or_insert(tally.group, [])
      is_joined = points.last()?.year == previous_year
      points.push(Point { year: census.year, value: @value(tally), is_joined })
    }

    previous_year = census.year
  }

  lines
}

fn has_members(world: World, group: Group) -> Bool {
  match group {
    :species(id) => world.tree.is_living(id)
    :region(region) => world.creatures().any(animal => world.land.region(animal.place) == region)
  }
}

// A group that has returned has animals now, but had none at the latest count.
pub type Standing = counted | returned | gone

fn standing_of(has_animals: Bool, was_counted: Bool) -> Standing {
  if not has_animals { :gone } else if was_counted { :counted } else { :returned }
}

// `latest` is its last point up to the running year, even if that's off the chart.
pub data Line { points: List<Point> = [], latest: Point? = none, standing: Standing = :gone }

// Returns a line for each group that was counted within the span, or has animals now.
pub fn Chart.group_lines(self, world: World) -> List<(Group, Line)> {
  var lines = @lines(world.chronicle, world.year())
  for region in Region.all {
    if @grouping is :region and has_members(world, :region(region)) {
      _ = lines.get_or_insert(:region(region), [])
    }
  }

  lines.map((group, points) => {
    standing = standing_of(has_members(world, group), points.last()?.year == world.year())
    (group, Line { points, latest: points.last(), standing })
  })
}

// A timeline's line covers the chart's years, so it can run past the running year.
pub fn Chart.timeline_line(self, timelines: Timelines, timeline: Timeline) -> Line {
  this_year = timelines.world().year()
  (first_year, last_year) = @years(this_year)
  var line = Line {}, is_joined = false, was_counted = false
  timelines.each_census(timeline, census => {
    point = @area_value(census).map(value => Point { year: census.year, value, is_joined })
    if census.year <= this_year {
      (line.latest, was_counted) = (point else line.latest, point is not none)
    }

    if first_year <= census.year <= last_year and chronicle.is_kept(census.year, this_year) {
      if point is some(counted) { line.points.push(counted) }
      is_joined = point is not none
    }
  })

  // Unless it's ahead of the running one, its animals are more up to date than its census.
  has_animals = if timeline.world.now > timelines.world().now {
    was_counted
  } else if @region is some(region) {
    has_members(timeline.world, :region(region))
  } else {
    not timeline.world.is_dead()
  }

  line.standing = standing_of(has_animals, was_counted)
  line
}

// Returns none if the chosen region, or the whole island, was empty.
fn Chart.area_value(self, census: Census) -> Int? {
  if @region is some(region) {
    return @value(try census.tallies.first_where(tally => tally.group == :region(region)))
  }

  var population = 0, total = 0
  for tally in census.tallies {
    if tally.group is not :species(_) { continue }
    population += tally.population
    total += @value(tally) * tally.population
  }

  if population == 0 { return none }
  if @gene is none { population } else { total / population }
}
