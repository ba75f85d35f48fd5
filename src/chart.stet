// What the chart shows, and the lines that follow from that.
import ./chronicle { Chronicle, Group, Tally }
import ./genome { Gene }

// How far back the chart goes.
pub table Span | years: Int? {
  short        | 50
  medium       | 200
  long         | 1000
  whole        | none
}

pub data Chart {
  // With none, it charts the population.
  gene: Gene? = :coat,
  span: Span = :medium,
  is_by_region: Bool = true,
}

// Goes round the genes and then the population, forward or back by one.
pub fn Chart.cycle_subject(edit self, offset: Int) {
  position = if @gene is some(gene) { Int(gene) } else { Gene.all.size }
  @gene = Gene.all.get((position + offset).floor_mod(Gene.all.size + 1))
}

pub fn Chart.widen(edit self, offset: Int) {
  if Span.all.get(Int(@span) + offset) is some(span) { @span = span }
}

// Returns the years at the chart's two edges. A young world fills it from the left.
pub fn Chart.years(self, this_year: Size) -> (Int, Int) {
  years = @span.years else max(this_year, 1)
  first = max(this_year - years, 0)
  (first, first + years)
}

// `is_joined` is false if the group had no members at the census before.
pub data Point { year: Int, value: Int, is_joined: Bool }

fn Chart.value(self, tally: Tally) -> Int {
  if @gene is some(gene) { tally.typical.level(gene) } else { tally.population }
}

// Returns a line for each group that was counted within the span.
pub fn Chart.lines(self, chronicle: Chronicle, this_year: Size) -> Map<Group, List<Point>> {
  var lines = Map<Group, List<Point>>(), previous_year = -1
  for census in chronicle.censuses {
    if census.year < @years(this_year).0 { continue }
    for tally in census.tallies {
      if (tally.group is :region(_)) != @is_by_region { continue }
      edit points = lines.get_or_insert(tally.group, [])
      is_joined = points.last()?.year == previous_year
      points.push(Point { year: census.year, value: @value(tally), is_joined })
    }

    previous_year = census.year
  }

  lines
}
