// The chart, which c opens. chart.tests has the lines that it draws.
import system { FakeDisk }
import unix { FileInfo }
import ./climate
import ./land { Region }
import ./testing/running { run_steps, run_to_year }
import ./testing/terminal { Terminal, down, has_row, left, right, up }

with Fs, Disk, FileInfo = FakeDisk.new()

test "the chart shows each trait and the population, by species or by region" {
  var terminal = Terminal()
  _ = terminal.press("n5")
  _ = terminal.wait(2)
  screen = terminal.press("c")
  expect screen.contains("Average coat by region") and screen.contains("keeps out the cold")
  expect screen.contains("the north") and screen.contains("▲ climate changed")
  animals = terminal.app.world().creatures().map(animal => animal.genes.level(:coat))
  expect terminal.press("\t").contains("{animals.sum() / animals.size / 10} Meadow Gribwick")
  expect terminal.press(right).contains("Average shade by species")
  expect terminal.press(right.repeat(7)).contains("{animals.size} Meadow Gribwick")
  expect terminal.press("c").contains("follow")
}

test "the chart's third view has a line for each timeline, and g goes round the island's regions" {
  var terminal = Terminal.with_two_timelines()
  run_to_year(edit terminal.app.timelines, 2)
  genes = terminal.app.world().creatures().map(animal => animal.genes.level(:coat))
  screen = terminal.press("cg\t\t")
  expect screen.contains("Average coat by timeline, in the whole island")
  expect has_row(screen, "{genes.sum() / genes.size / 10} timeline 2")

  _ = terminal.press(left + left)
  (first, second) = (
    terminal.app.timelines.all[0].world.chronicle.censuses[2],
    terminal.app.world().chronicle.censuses[2],
  )
  for index, region in Region.all {
    in_region = terminal.press("g")
    expect in_region.contains("Population by timeline, in {region.title}")
    expect has_row(in_region, "{first.tallies[index + 1].population} timeline 1")
    expect has_row(in_region, "{second.tallies[index + 1].population} timeline 2")
  }

  expect terminal.press("g").contains("the whole island")
    and terminal.press("\t").contains("by region")
}

test "the chart doesn't count a species that has died out since the last census" {
  var terminal = Terminal()
  _ = terminal.press("n".repeat(10) + "s".repeat(10) + "5")
  _ = terminal.wait(2)
  expect terminal.press("c\t" + left + left).contains("† Meadow Gribwick")
}

test "in the first year of any climate, the chart marks just the groups that are empty" (
  dials: climate.Climate,
  steps: u8,
) {
  var terminal = Terminal()
  terminal.app.timelines.set_climate(dials)
  run_steps(edit terminal.app.timelines, steps % 24)
  world = copy terminal.app.world()
  by_region = terminal.press("c")
  for region in Region.all {
    is_empty = world.creatures().all(animal => world.land.region(animal.place) != region)
    expect by_region.contains("† {region.title}") == is_empty
  }

  expect terminal.press("\t").contains("† Meadow Gribwick") == world.creatures().is_empty()
}

// The rows of the chart's legend at 80 by 24, as in "37 the north".
fn legend(screen: Str) -> List<Text> {
  rows = screen.lines()[4..20].map(line => {
    var text = ""
    for column, character in line.char_list() {
      if column >= 55 { text.push_char(character) }
    }

    copy text.trim()
  })

  rows.filter(row => not row.is_empty())
}

test "animals that return to the vales don't bring back the count from before the flood" {
  set_time_limit(120s)
  var terminal = Terminal.on_island(5)
  run_to_year(edit terminal.app.timelines, 50)
  _ = terminal.press("b50\r" + "r".repeat(20))
  run_to_year(edit terminal.app.timelines, 70)
  expect terminal.press("b70\r").contains("37 animals")
  _ = terminal.press("R".repeat(20) + "c" + left + left + "1")
  var seen = Set<Text>()
  while terminal.app.world().year() == 70 {
    rows = legend(terminal.press(""))
    expect rows[0] == "37 the north"
    expect rows[1..].all(row => row.starts_with("0 ") or row.starts_with("† "))
    seen.extend(rows + legend(terminal.press(right)))
    _ = terminal.press(left)
    _ = terminal.wait(1)
  }

  for vale in ["East Vale", "West Vale"] {
    expect seen.keys().filter(row => row.ends_with(vale)).sorted() == ["0 {vale}", vale, "† {vale}"]
  }

  expect legend(terminal.press("")).first_items(3) == ["47 the north", "7 East Vale", "2 West Vale"]
}

// Returns a group's place in the legend's order, and its row, or none if it has no animals.
fn row_by_the_count(world: World, region: Region, title: Str, gene: genome.Gene?) -> (Int, Text)? {
  if world.creatures().all(animal => world.land.region(animal.place) != region) { return none }
  census = world.chronicle.censuses.last() else panic("year 0 was counted")
  tally = census.tallies.first_where(each => each.group == :region(region))
    else return (1, if gene is none { "0 {title}" } else { title })
  value = if gene is some(charted) { tally.typical.level(charted) } else { tally.population }
  (-value, "{if gene is none { value } else { value / 10 }} {title}")
}

type FloodYears = Int where 1 <= it <= 60

test "after any flood, the legend has the latest count of each region that has animals" (
  years: FloodYears,
  gene: genome.Gene?,
  span: chart.Span,
) {
  set_time_limit(120s)
  var terminal = Terminal.on_island(5)
  _ = terminal.press("c" + "r".repeat(20))
  run_to_year(edit terminal.app.timelines, years)
  _ = terminal.press("R".repeat(20))
  for _ in 0..12 {
    _ = terminal.app.timelines.run(5)
    world = copy terminal.app.world()
    terminal.app.chart = chart.Chart { gene, span }
    rows = legend(terminal.press(""))
    expected = Region.all
      .filter_map(region => row_by_the_count(world, region, region.title, gene))
      .sorted_by(((order, _)) => order)
    expect rows.first_items(expected.size).sorted() == expected.map(((_, row)) => row).sorted()
    expect rows[expected.size..].all(row => row.starts_with("†"))
    orders = rows[..expected.size].filter_map(row => expected.first_where(each => each.1 == row)?.0)
    expect orders.is_sorted()

    for region in Region.all {
      terminal.app.chart = chart.Chart { gene, span, grouping: :timeline, region }
      row = row_by_the_count(world, region, "timeline 1", gene)?.1 else "† timeline 1"
      expect legend(terminal.press("")) == [row]
    }
  }
}

test "up and down change the chart's years, and it says so if there's no room for it" {
  set_time_limit(300s)
  var terminal = Terminal.in_year_400()
  for (typed, first, last) in [
    ("c", 200, 400),
    (down, 350, 400),
    (down, 350, 400),
    (up, 200, 400),
    (up, 0, 1000),
    (up, 0, 400),
    (up, 0, 400),
  ] {
    expect has_row(terminal.press(typed), "year {first} {last}")
  }

  for (columns, rows, fits) in [(80, 10, true), (41, 24, true), (80, 9, false), (40, 24, false)] {
    screen = terminal.resize(columns, rows)
    expect screen.contains("┤") == fits and screen.contains("There's no room for a chart.") != fits
  }
}
