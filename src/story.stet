// Tells the history of a species in words.
import ./body
import ./chronicle { ClimateChange }
import ./climate { Climate }
import ./creature { Cause, SpeciesId }
import ./instant
import ./looks
import ./tree { Ending, Tree }
import ./world { World, year_of }

// Returns a few sentences, for separate lines.
pub fn of_species(world: World, id: SpeciesId) -> List<Text> {
  species = world.tree.species[id]
  var lines: List<Text> = [headcount(world, id), beginning(world, id)]
  if species.ending is some(ending) {
    lines.push(last_death(world, ending))
    lines.push("Climate then: {ending.climate.summary()}. {climate_trend(world, ending)}")
  }

  causes = world.chronicle.records[id].last_deaths
  if not causes.is_empty() { lines.push(death_toll(causes)) }
  lines
}

fn headcount(world: World, id: SpeciesId) -> Text {
  record = world.chronicle.records[id]
  kind = looks.kind(record.typical)
  if world.tree.species[id].ending is some(ending) {
    return "An extinct {kind}, once {max(record.peak, ending.victims)} strong."
  }

  alive = world.members(id).size
  "A {kind}: {alive} alive, and {max(record.peak, alive)} at its peak."
}

fn beginning(world: World, id: SpeciesId) -> Text {
  origin = world.tree.species[id].origin
  parent = origin.parent else return "Year 0: the island was stocked with it."
  region = world.land.region(origin.place).title
  "Year {year_of(origin.step)}: split from the {world.tree.name(parent)}, in {region}."
}

fn last_death(world: World, ending: Ending) -> Text {
  if ending.cause is :wiped_out {
    count = if ending.victims == 1 { "one" } else { "{ending.victims}" }
    return "Year {year_of(ending.step)}: you wiped out the last {count}."
  }

  place = world.land.region(ending.place).title
  weather = "{ending.weather.temperature / 10}°C, moisture {ending.weather.moisture}"
  "Year {year_of(ending.step)}: the last one {ending.cause.obituary} in {place} ({weather})."
}

const trend_years = 25

// Says how the dials moved in the years before a species ended.
fn climate_trend(world: World, ending: Ending) -> Text {
  earlier = changes_before(world, ending)
  latest = earlier.last() else return "It had never changed."
  since = ending.step - trend_years * body.steps_per_year
  first_recent = earlier.first_where(change => change.step >= since)
    else return "It had been steady since year {year_of(latest.step)}."
  shift = ending.climate.changes_from(first_recent.before)
  year = year_of(first_recent.step)
  if shift.is_empty() {
    "It had swung and come back since year {year}."
  } else {
    "Change since year {year}: {shift}."
  }
}

fn changes_before(world: World, ending: Ending) -> List<ClimateChange> {
  var earlier = world.chronicle.climate_changes.filter(
    change => instant.after_step(change.step) < ending.when()
  )

  // The chronicle merges an instant's turns of the dials, so only the ending knows which came
  // first.
  before = earlier.last()?.after else Climate {}
  if ending.when().is_after_step and ending.climate != before {
    earlier.push(ClimateChange { step: ending.step, before, after: ending.climate })
  }

  earlier
}

fn death_toll(causes: [Cause]) -> Text {
  counts = Cause.all
    .map(cause => (cause, causes.count(each => each == cause)))
    .filter(((_, count)) => count > 0)
    .sorted_by(((_, count)) => -count)
  parts = counts.map(((cause, count)) => "{cause.title} {count}")
  "Last {causes.size.with_noun("death", "deaths")}: {parts.join(", ")}."
}

// Says how two different species are related, and when their lines parted.
pub fn of_kinship(tree: Tree, a: SpeciesId, b: SpeciesId) -> Text {
  require a != b

  (line_a, line_b) = (tree.lineage(a), tree.lineage(b))
  shared = line_a.first_where(id => line_b.has(id)) else panic("all descend from the first species")

  // Ids are in order of age, so this is the first of the two lines to leave their shared ancestor.
  first_to_leave = (line_a + line_b).filter(id => id > shared).min() else panic("they differ")
  bond = if shared == a or shared == b {
    "The {tree.name(max(a, b))} descends from the {tree.name(shared)}."
  } else if tree.parent(a) == tree.parent(b) {
    "They're sisters: both split from the {tree.name(shared)}."
  } else {
    "They're cousins: both descend from the {tree.name(shared)}."
  }

  "{bond} Their lines parted in year {year_of(tree.species[first_to_leave].origin.step)}."
}
