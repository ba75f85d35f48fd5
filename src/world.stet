// The whole simulation, as one value. A step reads nothing else, so what happens next depends only
// on this value and on the dials that are turned.
import bytes { Bytes }
import random { Rng }
import ./body
import ./chronicle { Chronicle }
import ./climate { Climate }
import ./creature { Cause, Creature, SpeciesId, Step }
import ./food { Larder }
import ./genome
import ./grid
import ./land { Land }
import ./life { Wildlife }
import ./names
import ./speciation
import ./tree { Ending, Origin, Tree }

pub type World {
  pub readonly seed: Int,
  pub readonly now: Step = 0,
  pub readonly land: Land,
  pub readonly wildlife: Wildlife,
  pub readonly tree: Tree,
  pub readonly chronicle: Chronicle,
}

pub World is Bytes { is_saved = true }

const founder_count = 400

// Returns an island that's stocked with small grazers, which differ only slightly.
pub fn World.new(seed: Int) -> World uses nothing {
  var rng = random.new(seed)
  land = Land(edit rng)
  stock = genome.Genome { ..genome.first_grazer, song: rng.next() }
  var creatures = List<Creature>()
  while creatures.size < founder_count {
    place = grid.place_at(rng.below(grid.area))
    if not land.is_dry(place) { continue }
    creatures.push(Creature.founder(creatures.size, genome.inherit(stock, stock, edit rng), place))
  }

  tree = Tree(Origin {
    name: names.first(edit rng),
    parent: none,
    step: 0,
    climate: land.climate,
    place: creature.center(creatures),
    genes: stock,
  })

  var chronicle = Chronicle()
  chronicle.take_census(0, creatures, tree.living(), land)
  wildlife = Wildlife { creatures, larder: Larder(land), next_id: founder_count }
  World { seed, land, wildlife, tree, chronicle }
}

pub fn World.creatures(self) -> [Creature] { @wildlife.creatures }

pub fn World.members(self, species: SpeciesId) -> List<Creature> {
  @creatures().filter(animal => animal.species == species)
}

// The longest line of mothers from the first grazers to an animal that's alive.
pub fn World.generation(self) -> Size? { @creatures().map(animal => animal.generation).max() }

pub fn year_of(step: Step) -> Size { step / body.steps_per_year }

pub fn World.year(self) -> Size { year_of(@now) }

pub fn World.set_climate(edit self, climate: Climate) {
  @chronicle.note_climate(@now, @land.climate, climate)
  @land.climate = climate
}

// What happened in one step.
pub data Events { dead: List<Creature>, ended: List<SpeciesId>, arisen: List<SpeciesId> }

pub fn World.step(edit self) -> Events uses nothing {
  @now += 1

  // Each step's luck follows from the seed and the date, so there's no generator to save.
  var rng = random.stream(@seed, @now)
  dead = @wildlife.live(@land, @now, edit rng)
  for animal in dead {
    @chronicle.note_death(animal.species, cause_of_death(animal))
  }

  ended = @record_extinctions(dead)
  if @now % body.steps_per_year != 0 { return Events { dead, ended, arisen: [] } }

  arisen = @declare_new_species(edit rng)
  @chronicle.take_census(@year(), @wildlife.creatures, @tree.living(), @land)
  Events { dead, ended, arisen }
}

fn cause_of_death(animal: Creature) -> Cause { animal.death else panic("the dead have one") }

fn World.record_extinctions(edit self, dead: [Creature]) -> List<SpeciesId> {
  var ended = List<SpeciesId>()
  for last in dead {
    if not @tree.is_living(last.species) { continue }
    if @creatures().any(animal => animal.species == last.species) { continue }

    // allow(slow-guard): a species dies out only once.
    @tree.end(last.species, Ending {
      step: @now,
      climate: @land.climate,
      cause: cause_of_death(last),
      place: last.place,
      weather: @land.weather(last.place),
    })

    ended.push(last.species)
  }

  ended
}

fn World.declare_new_species(edit self, edit rng: Rng) -> List<SpeciesId> {
  @tree.living().filter_map(parent => {
    speciation.split(edit @wildlife.creatures, edit @tree, parent, @now, @land.climate, edit rng)
  })
}
