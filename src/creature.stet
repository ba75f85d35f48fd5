// One animal.
import bytes { Bytes }
import random
import ./body
import ./genome { Genome }
import ./grid { Place }
import ./land { Weather }

// The number of steps since the world began.
pub type Step = Size

// A position in the tree's list of species.
pub type SpeciesId = Size

pub table Cause | title: Str | obituary: Str {
  old_age       | "old age"  | "died of old age"
  hunger        | "hunger"   | "starved"
  cold          | "cold"     | "froze"
  heat          | "heat"     | "died of the heat"
  thirst        | "thirst"   | "died of thirst"
  drowning      | "drowning" | "drowned"
  hunters       | "hunters"  | "was eaten"
  wiped_out     | "you"      | "was wiped out"
}

pub table Activity | title: Str {
  newborn          | "just born"
  searching        | "looking for food"
  grazing          | "grazing"
  browsing         | "eating berries"
  scavenging       | "eating meat"
  chasing          | "chasing prey"
  feasting         | "eating its kill"
  fleeing          | "fleeing"
  resting          | "resting"
  courting         | "looking for a mate"
  giving_birth     | "giving birth"
  wading           | "escaping the flood"
}

pub type Creature {
  // These are fixed at birth. The first grazers have no parents.
  pub readonly id: Size,
  pub readonly genes: Genome,
  pub readonly born: Step,
  pub readonly parents: (Size, Size)?,
  pub readonly generation: Size,

  // This changes only if it becomes a founder of a new species.
  pub readonly species: SpeciesId,

  pub place: Place,
  pub energy: Int,
  pub children: Size = 0,
  pub activity: Activity = :newborn,
  // This is set during the step in which it dies, and it's removed at the end of that step.
  pub death: Cause? = none,
}

pub Creature is Bytes

// They agree in all that's fixed at birth.
pub spec fn is_same_animal(a: Creature, b: Creature) -> Bool {
  a.id == b.id
    and a.genes == b.genes
    and a.born == b.born
    and a.parents == b.parents
    and a.generation == b.generation
}

// They're two adults of one species, and are enough alike.
pub spec fn could_mate(mother: Creature, father: Creature, now: Step) -> Bool {
  mother.id != father.id
    and mother.species == father.species
    and now - mother.born >= body.adult_age(mother.genes)
    and now - father.born >= body.adult_age(father.genes)
    and genome.are_compatible(mother.genes, father.genes)
}

pub spec fn is_child_of(child: Creature, mother: Creature, father: Creature) -> Bool {
  child.parents == (mother.id, father.id)
    and could_mate(mother, father, child.born)
    and genome.takes_after(child.genes, mother.genes, father.genes)
}

// No two share an id, and none has one that's yet to be given out.
pub spec fn are_numbered(creatures: [Creature], next_id: Int) -> Bool {
  every j in 0..creatures.size {
    creatures[j].id < next_id and every i in 0..j { creatures[i].id < creatures[j].id }
  }
}

pub fn Creature.founder(id: Size, genes: Genome, place: Place) -> Creature {
  energy = body.reserve(genes)
  Creature { id, genes, born: 0, parents: none, generation: 0, species: 0, place, energy }
}

pub fn Creature.join_species(edit self, species: SpeciesId) { @species = species }

pub fn Creature.is_adult(self, now: Step) -> Bool { @age(now) >= body.adult_age(@genes) }

pub fn Creature.age(self, now: Step) -> Size { now - @born }

pub fn Creature.carcass(self, now: Step) -> Int { body.carcass(@genes, @age(now)) }

// How full its reserve is, as a percentage.
pub fn Creature.fullness(self) -> Int { @energy * 100 / body.reserve(@genes) }

pub fn Creature.is_hungry(self) -> Bool { @fullness() < 85 }

// Any two adults can be mates, if they're enough alike. Species that have parted never merge again.
pub fn Creature.accepts(self, other: Creature, now: Step) -> Bool {
  other.id != @id
    and other.species == @species
    and other.death is none
    and other.is_adult(now)
    and genome.can_breed(@genes, other.genes)
}

// The mother pays for a birth. Some of what she spends is lost, and the rest is the child's start.
pub fn Creature.bear(
  edit self,
  father: Creature,
  id: Size,
  now: Step,
  edit rng: random.Rng,
) -> Creature {
  require father.species == @species
  proved require could_mate(self, father, now)

  claim is_child_of(result, old self, father)
  claim result.species == @species
    and result.id == id
    and result.born == now
    and result.death is none
  claim is_same_animal(self, old self) and @species == old @species
  claim 0 < result.energy < old @energy - @energy

  @energy -= body.reserve(@genes) * 35 / 100
  @children += 1
  @activity = :giving_birth
  Creature {
    id,
    genes: genome.inherit(@genes, father.genes, edit rng),
    born: now,
    parents: (@id, father.id),
    generation: @generation + 1,
    species: @species,
    place: @place,
    energy: body.reserve(@genes) * 22 / 100,
  }
}

// Pays for one step of life in this weather, and dies if it can't or if its time is up.
pub fn Creature.endure(edit self, weather: Weather, now: Step) {
  claim @energy <= old @energy - body.upkeep(@genes)
  claim @energy == old @energy - body.upkeep(@genes) - body.strain(@genes, weather)
  claim if @energy <= 0 {
    @death is some(cause) and is_to_blame(cause, @genes, weather)
  }

  // Of the genes, only size sets the lifespan.
  claim if @energy > 0 {
    is_old = now - @born >= 50 + @genes.level(:size) / 20 + @id % 24
    @death == if is_old { some(Cause.old_age) } else { old @death }
  }

  @energy -= body.upkeep(@genes) + body.strain(@genes, weather)
  if @energy <= 0 {
    @death = cause_of_collapse(@genes, weather)
  } else if @age(now) >= body.lifespan(@genes) + @id % body.steps_per_year {
    @death = :old_age
  }
}

// A kind of weather is to blame if it took the most, and at least a third as much as the upkeep.
// Hunger is if none did.
spec fn is_to_blame(cause: Cause, genes: Genome, weather: Weather) -> Bool {
  cold = body.cold_strain(genes, weather)
  heat = body.heat_strain(genes, weather)
  thirst = body.thirst_strain(genes, weather)
  upkeep = body.upkeep(genes)
  match cause {
    :cold => 3 * cold >= upkeep and cold >= heat and cold >= thirst
    :heat => 3 * heat >= upkeep and heat >= cold and heat >= thirst
    :thirst => 3 * thirst >= upkeep and thirst >= cold and thirst >= heat
    :hunger => 3 * cold < upkeep and 3 * heat < upkeep and 3 * thirst < upkeep
    :old_age | :drowning | :hunters | :wiped_out => false
  }
}

// An animal that runs out of energy died of the weather, if that was a large part of its costs.
fn cause_of_collapse(genes: Genome, weather: Weather) -> Cause {
  cold = body.cold_strain(genes, weather)
  heat = body.heat_strain(genes, weather)
  thirst = body.thirst_strain(genes, weather)
  worst = max(max(cold, heat), thirst)
  if worst * 3 < body.upkeep(genes) { return :hunger }
  if worst == cold { :cold } else if worst == heat { :heat } else { :thirst }
}

// The middle of a group's range.
pub fn center(group: [Creature]) -> Place {
  require not group.is_empty()

  Place {
    x: group.sum(animal => animal.place.x) / group.size,
    y: group.sum(animal => animal.place.y) / group.size,
  }
}
