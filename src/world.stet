// The whole simulation, as one value. A step reads nothing else, so what happens next depends only
// on this value and on the dials that are turned.
part snapshot

import bytes { Bytes }
import random { Rng }
import ./body
import ./chronicle { Census, Chronicle, Record }
import ./climate { Climate }
import ./creature { Cause, Creature, SpeciesId, Step }
import ./food { Larder }
import ./genome
import ./grid
import ./instant
import ./land { Land }
import ./life { Wildlife }
import ./names
import ./speciation
import ./tree { Ending, Origin, Tree }

pub type World {
  pub readonly seed: Int,
  pub readonly now: Step = 0,
  pub readonly land: Land,
  pub readonly wildlife: Wildlife,
  pub readonly tree: Tree,
  pub readonly chronicle: Chronicle,
}
  // Every animal's species is in the tree, and one is extinct exactly when it has no members.
  // allow(slow-guard): it's tested only on loading, and the island feeds a few thousand at most.
  claim matches_tree(@wildlife.creatures, @tree)

  // The dead don't count as members.
  claim every animal in @wildlife.creatures { animal.death is none }

  // No two animals share an id.
  // allow(slow-guard): as above.
  claim creature.are_numbered(@wildlife.creatures, @wildlife.next_id)

  // An animal keeps its genes, and changes species only to found a new child of its own species.
  claim every method {
    every animal in @wildlife.creatures {
      every was in old @wildlife.creatures {
        if animal.id == was.id {
          animal.genes == was.genes
            and former_species(animal, @tree, old @tree.species.size) == was.species
        }
      }
    }
  }

  // An id is never given out again.
  claim every method { @wildlife.next_id >= old @wildlife.next_id }

  // No species is removed, moved to another parent or brought back.
  claim every method { keeps_history(@tree, old @tree) }

pub World is Bytes { is_saved = true }

spec fn has_members(creatures: [Creature], species: Int) -> Bool {
  any animal in creatures { animal.species == species }
}

spec fn matches_tree(creatures: [Creature], tree: Tree) -> Bool {
  (every animal in creatures { animal.species < tree.species.size })
    and every id in 0..tree.species.size {
      (tree.species[id].ending is none) == has_members(creatures, id)
    }
}

spec fn keeps_history(tree: Tree, earlier: Tree) -> Bool {
  tree.species.size >= earlier.species.size and every id, was in earlier.species {
    tree.species[id].origin == was.origin and (was.ending is none or tree.species[id] == was)
  }
}

const founder_count = 400

// Returns an island that's stocked with small grazers, which differ only slightly.
pub fn World.new(seed: Int) -> World uses nothing {
  var rng = random.new(seed)
  land = Land(edit rng)
  stock = genome.Genome { ..genome.first_grazer, song: rng.next() }
  var creatures = List<Creature>()
  while creatures.size < founder_count {
    invariant every i, animal in creatures {
      animal.id == i and animal.species == 0 and animal.death is none
    }

    place = grid.place_at(rng.below(grid.area))
    if not land.is_dry(place) { continue }
    creatures.push(Creature.founder(creatures.size, genome.inherit(stock, stock, edit rng), place))
  }

  tree = Tree(Origin {
    name: names.first(edit rng),
    parent: none,
    step: 0,
    climate: land.climate,
    place: creature.center(creatures),
    genes: stock,
  })

  var chronicle = Chronicle()
  chronicle.take_census(0, creatures, tree.living(), land)
  wildlife = Wildlife { creatures, larder: Larder(land), next_id: founder_count }
  World { seed, land, wildlife, tree, chronicle }
}

pub fn World.creatures(self) -> [Creature] { @wildlife.creatures }

// Nothing is left alive.
pub fn World.is_dead(self) -> Bool { @creatures().is_empty() }

pub fn World.members(self, species: SpeciesId) -> List<Creature> {
  @creatures().filter(animal => animal.species == species)
}

// The longest line of mothers from the first grazers to an animal that's alive.
pub fn World.generation(self) -> Size? { @creatures().map(animal => animal.generation).max() }

pub fn year_of(step: Step) -> Size { step / body.steps_per_year }

pub fn World.year(self) -> Size { year_of(@now) }

pub fn World.set_climate(edit self, climate: Climate) {
  claim identical(@wildlife, old @wildlife) and identical(@tree, old @tree)

  @chronicle.note_climate(@now, @land.climate, climate)
  @land.climate = climate
}

// Kills every member of a species at once, and returns them. They leave no meat. This comes between
// two steps, and instant.stet says how it's dated.
pub fn World.wipe_out(edit self, id: SpeciesId) -> List<Creature> {
  require id < @tree.species.size and @tree.is_living(id)

  // All its members die, and everyone else is just as they were.
  claim @wildlife.creatures == (old @wildlife.creatures).filter(animal => animal.species != id)

  // So are the plants, the meat, the dials and the date.
  claim @wildlife.larder == old @wildlife.larder and @land == old @land and @now == old @now

  // The tree puts its end down to the user, and says nothing new of any other species.
  claim @tree.species[id].ending is some(ending)
    and ending.cause is :wiped_out
    and ending.step == @now
    and ending.victims == (old self).members(id).size
  claim @tree.species.size == (old @tree.species).size
    and every other, was in old @tree.species { other == id or @tree.species[other] == was }

  var dead = @members(id)
  for edit animal in dead {
    animal.death = :wiped_out
    @chronicle.note_death(id, :wiped_out)
  }

  place = creature.center(dead)
  @wildlife.creatures.retain(animal => animal.species != id)

  // allow(slow-guard): a species is wiped out only once.
  @tree.end(id, Ending {
    step: @now,
    climate: @land.climate,
    cause: :wiped_out,
    place,
    weather: @land.weather(place),
    victims: dead.size,
  })

  dead
}

// What happened in one step.
pub data Events { dead: List<Creature>, ended: List<SpeciesId>, arisen: List<SpeciesId> }

pub fn World.step(edit self) -> Events uses nothing {
  spec first_new = (old @tree).species.size

  claim @now == old @now + 1

  // Each animal was here before, or is the child of two that were and that could breed. It's in
  // the species that it or they were in, or else in a new one that hangs under that.
  claim every animal in @wildlife.creatures {
    former_species(animal, @tree, first_new) is some(species)
      and life.comes_from(animal, old @wildlife, species)
  }

  // Each survivor has paid its upkeep, out of one meal at most.
  claim every animal in @wildlife.creatures {
    life.has_paid_its_way(animal, old @wildlife.creatures)
  }

  // Nobody lives on with no energy left, and a newborn is as young as this step.
  claim every animal in @wildlife.creatures {
    animal.energy > 0 and (animal.id < old @wildlife.next_id or animal.born == @now)
  }

  // Nobody leaves except by dying.
  claim every was in old @wildlife.creatures {
    (any animal in @wildlife.creatures { animal.id == was.id })
      or any animal in result.dead { animal.id == was.id and animal.death is not none }
  }

  // A new species is a population that has just parted from its relatives.
  claim are_offshoots(@wildlife.creatures, @tree, first_new, @now)

  // An extinction is recorded with the date and the climate of the step in which it happened.
  claim every id, was in old @tree.species {
    if was.ending is none and @tree.species[id].ending is some(ending) {
      ending.step == @now and ending.climate == old @land.climate
    }
  }

  // The user isn't blamed for any death in a step, or for any extinction.
  claim every animal in result.dead { animal.death is not :wiped_out }
  claim every id, was in old @tree.species {
    if was.ending is none and @tree.species[id].ending is some(ending) {
      ending.cause is not :wiped_out
    }
  }

  @now += 1

  // Each step's luck follows from the seed and the date, so there's no generator to save.
  var rng = random.stream(@seed, @now)
  dead = @wildlife.live(@land, @now, edit rng)
  for animal in dead {
    @chronicle.note_death(animal.species, cause_of_death(animal))
  }

  ended = record_extinctions(edit @tree, @wildlife.creatures, dead, @land, @now)
  if @now % body.steps_per_year != 0 { return Events { dead, ended, arisen: [] } }

  arisen = declare_new_species(edit @wildlife.creatures, edit @tree, @now, @land, edit rng)
  @chronicle.take_census(@year(), @wildlife.creatures, @tree.living(), @land)
  Events { dead, ended, arisen }
}

fn cause_of_death(animal: Creature) -> Cause { animal.death else panic("the dead have one") }

fn record_extinctions(
  edit tree: Tree,
  survivors: [Creature],
  dead: [Creature],
  land: Land,
  now: Step,
) -> List<SpeciesId> {
  proved require every animal in dead { animal.death is not :wiped_out }

  claim tree.species.size == (old tree.species).size
  claim every id in 0..tree.species.size {
    is_updated(tree, old tree, id, survivors, dead, now, land.climate)
  }

  var ended = List<SpeciesId>()
  for last in dead {
    if not tree.is_living(last.species) { continue }
    if survivors.any(animal => animal.species == last.species) { continue }

    // allow(slow-guard): a species dies out only once.
    tree.end(last.species, Ending {
      step: now,
      climate: land.climate,
      cause: cause_of_death(last),
      place: last.place,
      weather: land.weather(last.place),
    })

    ended.push(last.species)
  }

  ended
}

// A species whose last members are among the dead has ended now. Any other is as it was.
spec fn is_updated(
  tree: Tree,
  earlier: Tree,
  id: Int,
  survivors: [Creature],
  dead: [Creature],
  now: Step,
  climate: Climate,
) -> Bool {
  (species, was) = (tree.species[id], earlier.species[id])
  if was.ending is none and has_members(dead, id) and not has_members(survivors, id) {
    species.origin == was.origin
      and species.ending is some(ending)
      and ending.step == now
      and ending.climate == climate
      and ending.cause is not :wiped_out
  } else {
    species == was
  }
}

fn declare_new_species(
  edit creatures: List<Creature>,
  edit tree: Tree,
  now: Step,
  land: Land,
  edit rng: Rng,
) -> List<SpeciesId> {
  proved require matches_tree(creatures, tree)

  claim matches_tree(creatures, tree)
  claim has_only_branched(tree, old tree)
  claim are_offshoots(creatures, tree, (old tree.species).size, now)
  claim have_only_founded(creatures, old creatures, tree, (old tree.species).size)

  var arisen = List<SpeciesId>()
  parents = tree.living()
  for index, parent in parents {
    // Each split keeps what's claimed of them all.
    invariant matches_tree(creatures, tree)
      and are_offshoots(creatures, tree, (old tree.species).size, now)

    // No species splits twice, so a later split leaves both sides of an earlier one alone.
    invariant every id in (old tree.species).size..tree.species.size {
      every later in index..parents.size { tree.species[id].origin.parent != parents[later] }
    }

    spec earlier = creatures
    id = speciation.split(edit creatures, edit tree, parent, now, land, edit rng) else continue
    prove every other in (old tree.species).size..id {
      if tree.species[other].origin.parent is some(source) {
        speciation.have_parted(creatures, other, source)
      }
    } by {
      stay_parted(creatures, earlier, other, tree.species[other].origin.parent else 0)
    }

    arisen.push(id)
  }

  arisen
}

proof fn stay_parted(creatures: [Creature], earlier: [Creature], offshoot: Int, parent: Int) {
  require speciation.have_parted(earlier, offshoot, parent), creatures.size == earlier.size
  require every i, animal in creatures {
    (animal.species == offshoot) == (earlier[i].species == offshoot)
      and (animal.species == parent) == (earlier[i].species == parent)
      and animal.genes == earlier[i].genes
  }

  claim speciation.have_parted(creatures, offshoot, parent)
}

spec fn has_only_branched(tree: Tree, earlier: Tree) -> Bool {
  tree.species.size >= earlier.species.size
    and every id, was in earlier.species { tree.species[id] == was }
}

// Each species from `first_new` on began now, and has parted from the one that it hangs under.
spec fn are_offshoots(creatures: [Creature], tree: Tree, first_new: Size, now: Step) -> Bool {
  every id in first_new..tree.species.size {
    origin = tree.species[id].origin
    origin.step == now
      and origin.parent is some(parent)
      and speciation.have_parted(creatures, id, parent)
  }
}

// Each animal is as it was, except that it may have founded a child of its species.
spec fn have_only_founded(
  creatures: [Creature],
  earlier: [Creature],
  tree: Tree,
  first_new: Int,
) -> Bool {
  creatures.size == earlier.size and every i, animal in creatures {
    creature.is_same_animal(animal, earlier[i])
      and animal.death == earlier[i].death
      and animal.energy == earlier[i].energy
      and former_species(animal, tree, first_new) == earlier[i].species
  }
}

// An animal's species, or the one that it hangs under if its id is `first_new` or later.
spec fn former_species(animal: Creature, tree: Tree, first_new: Int) -> SpeciesId? {
  if animal.species < first_new { return animal.species }
  if animal.species < tree.species.size { tree.species[animal.species].origin.parent } else { none }
}
