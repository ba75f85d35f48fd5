// The island's records, for the charts and the tree. They have no effect on what happens.
import bytes { Bytes }
import ./body
import ./climate { Climate }
import ./creature { Cause, Creature, SpeciesId, Step }
import ./genome { Genome }
import ./land { Land, Region }

// A group of animals that can be charted.
pub type Group = species(SpeciesId) | region(Region)

pub data Tally { group: Group, population: Size, typical: Genome }

// One year's count. It leaves out groups that had no members.
pub data Census { year: Size, tallies: List<Tally> }

// What's remembered of a species, however old the censuses are.
pub data Record {
  // Its average genes when it was last counted.
  typical: Genome,
  peak: Size,
  // What its latest deaths were from, oldest first.
  last_deaths: List<Cause> = [],
}

pub data ClimateChange { step: Step, before: Climate, after: Climate }

pub type Chronicle {
  pub readonly censuses: List<Census> = [],
  // One for each species, by its id.
  pub readonly records: List<Record> = [],
  pub readonly climate_changes: List<ClimateChange> = [],
}

pub Chronicle is Bytes

pub fn Chronicle.new() -> Chronicle { Chronicle {} }

const deaths_remembered = 30

pub fn Chronicle.note_death(edit self, species: SpeciesId, cause: Cause) {
  edit causes = @records[species].last_deaths
  if causes.size == deaths_remembered { causes.remove(0) }
  causes.push(cause)
}

// Several turns of the dials in one step count as one change.
pub fn Chronicle.note_climate(edit self, step: Step, before: Climate, after: Climate) {
  var change = ClimateChange { step, before, after }
  if @climate_changes.last() is some(latest) and latest.step == step {
    change.before = latest.before
    _ = @climate_changes.pop()
  }

  if change.before != change.after { @climate_changes.push(change) }
}

// `living` is in order of id, and includes any species that's new since the last census.
pub fn Chronicle.take_census(
  edit self,
  year: Size,
  creatures: [Creature],
  living: [SpeciesId],
  land: Land,
) {
  var tallies = List<Tally>()
  for id in living {
    counted = tally(:species(id), creatures, animal => animal.species == id)
      else panic("a living species has members")
    if id == @records.size { @records.push(Record { typical: counted.typical, peak: 0 }) }
    edit record = @records[id]
    (record.typical, record.peak) = (counted.typical, max(record.peak, counted.population))
    tallies.push(counted)
  }

  for region in Region.all {
    counted =
      tally(:region(region), creatures, animal => land.region(animal.place) == region) else continue
    tallies.push(counted)
  }

  @censuses.push(Census { year, tallies })
  @censuses.retain(census => is_kept(census.year, year))
}

// The chronicle as it was at the start of an earlier year, given what it has since forgotten: the
// censuses up to that year, and the records of the species that were living. There were
// `species_count` in all, and an extinct one's record never changes.
pub fn Chronicle.as_of(
  self,
  year: Size,
  take censuses: List<Census>,
  living: [(SpeciesId, Record)],
  species_count: Size,
) -> Chronicle {
  censuses.retain(census => is_kept(census.year, year))
  var records = copy @records[..species_count]
  for (id, record) in living { records[id] = record }
  climate_changes = @climate_changes.filter(change => change.step < year * body.steps_per_year)
  Chronicle { censuses, records, climate_changes }
}

fn tally(group: Group, creatures: [Creature], belongs: fn(Creature) -> Bool) -> Tally? {
  genomes = creatures.filter(belongs).map(animal => animal.genes)
  if genomes.is_empty() { return none }
  Tally { group, population: genomes.size, typical: genome.average(genomes) }
}

// Every recent census is kept, then every second one, then every fourth and so on. So a world can
// run for ever, and a chart of any span still has enough points.
pub fn is_kept(census_year: Size, this_year: Size) -> Bool {
  var spacing = 1
  while spacing * 200 < this_year - census_year { spacing *= 2 }
  census_year % spacing == 0
}

test "old censuses thin out, and the first and the recent ones stay" {
  kept = List.filled_by(100_001, year => year).filter(year => is_kept(year, 100_000))
  expect kept.size < 1200 and kept[0] == 0 and kept.count(year => year >= 99_800) == 201
}

test "turns of the dials in one step are one change, or none if they cancel out" {
  var chronicle = Chronicle()
  (mild, cool, cold) = (Climate {}, Climate { north: -3 }, Climate { north: -6 })
  chronicle.note_climate(5, mild, cool)
  chronicle.note_climate(5, cool, cold)
  chronicle.note_climate(9, cold, cool)
  chronicle.note_climate(9, cool, cold)
  expect chronicle.climate_changes == [ClimateChange { step: 5, before: mild, after: cold }]
}
