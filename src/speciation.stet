// Decides when a population has become a species of its own.
//
// A *circle* is a set of animals that genes can flow through: each can breed with another in it,
// which can breed with a third, and so on. A species splits when it has fallen into two circles,
// and both are large enough to be populations.
import random { Rng }
import ./creature { Creature, SpeciesId, Step }
import ./genome { Genome }
import ./grid { Place }
import ./land { Land, Region }
import ./names
import ./tree { Origin, Tree }

pub const smallest_population = 20

// Marks the circle that the animal at `start` is in.
fn circle_of(creatures: [Creature], start: Size) -> List<Bool> {
  require start < creatures.size

  claim is_isolated(creatures, creatures[start].species, result) and result[start]
  claim is_indivisible(creatures, creatures[start].species, result)

  species = creatures[start].species
  var is_inside = List.filled(creatures.size, false), pending: List<Size> = [start]
  is_inside[start] = true
  while pending.pop() is some(member) {
    invariant every i in pending { i < creatures.size and is_inside[i] }
    invariant is_inside[start] and goes_with(creatures, species, is_inside, start)

    // Each marked animal is either waiting its turn, or has had all of its possible mates marked.
    invariant every i in 0..creatures.size {
      if is_inside[i] {
        creatures[i].species == species
          and (pending.has(i) or has_no_mate_outside(creatures, i, is_inside, creatures.size))
      }
    }

    for other in 0..creatures.size {
      invariant is_inside.size == creatures.size and is_inside[member]
      invariant is_inside[start] and goes_with(creatures, species, is_inside, start)
      invariant every i in 0..creatures.size {
        if is_inside[i] {
          creatures[i].species == species
            and (i == member
              or pending.has(i)
              or has_no_mate_outside(creatures, i, is_inside, creatures.size))
        }
      }

      if not is_inside[other]
          and creatures[other].species == species
          and genome.can_breed(creatures[member].genes, creatures[other].genes) {
        is_inside[other] = true
        pending.push(other)
      }
    }
  }

  is_inside
}

// Animal i can't breed with any unmarked one of its species, among the first `count`.
spec fn has_no_mate_outside(creatures: [Creature], i: Int, is_marked: [Bool], count: Int) -> Bool {
  every j in 0..count {
    is_marked[j]
      or creatures[j].species != creatures[i].species
      or not genome.are_compatible(creatures[i].genes, creatures[j].genes)
  }
}

// The marked animals are all of one species, and none of them can breed with an unmarked one of it.
spec fn is_isolated(creatures: [Creature], species: SpeciesId, is_marked: [Bool]) -> Bool {
  is_marked.size == creatures.size and every i in 0..creatures.size {
    if is_marked[i] {
      creatures[i].species == species and every j in 0..creatures.size {
        is_marked[j]
          or creatures[j].species != species
          or not genome.are_compatible(creatures[i].genes, creatures[j].genes)
      }
    }
  }
}

// No isolated group can take any of the marked animals without the one at `start`, or the reverse.
spec fn goes_with(
  creatures: [Creature],
  species: SpeciesId,
  is_marked: [Bool],
  start: Int,
) -> Bool {
  every group: List<Bool> {
    if is_isolated(creatures, species, group) {
      every i in 0..creatures.size { not is_marked[i] or group[i] == group[start] }
    }
  }
}

// Chains of possible mates link the marked animals: an isolated group has all of them or none.
spec fn is_indivisible(creatures: [Creature], species: SpeciesId, is_marked: [Bool]) -> Bool {
  is_marked.size == creatures.size and every group: List<Bool> {
    if is_isolated(creatures, species, group) {
      every i in 0..creatures.size {
        every j in 0..creatures.size {
          if is_marked[i] and is_marked[j] { group[i] == group[j] }
        }
      }
    }
  }
}

// The marked animals are one whole circle, of at least 20.
spec fn is_population(creatures: [Creature], species: SpeciesId, is_marked: [Bool]) -> Bool {
  opaque

  is_isolated(creatures, species, is_marked)
    and is_indivisible(creatures, species, is_marked)
    and is_marked.count(each => each) >= 20
}

spec fn has_two_populations(creatures: [Creature], species: SpeciesId) -> Bool {
  opaque

  any a: List<Bool> {
    any b: List<Bool> {
      is_population(creatures, species, a) and is_population(creatures, species, b) and a != b
    }
  }
}

fn head_count(is_marked: [Bool]) -> Size { is_marked.count(each => each) }

// Marks a population that has drifted away from the rest of its species, if there is one. It's the
// smaller of two, so the larger keeps the old name.
fn find_breakaway(creatures: [Creature], species: SpeciesId) -> List<Bool>? {
  claim (result is not none) == has_two_populations(creatures, species)
  claim if result is some(is_leaving) {
    is_population(creatures, species, is_leaving)
      and 2 * head_count(is_leaving) <= creatures.count(animal => animal.species == species)
  }

  var is_seen = List.filled(creatures.size, false), first: List<Bool>? = none
  for start in 0..creatures.size {
    invariant every i in 0..start { is_seen[i] or creatures[i].species != species }
    invariant if first is some(other) {
      is_population(creatures, species, other)
        and every i in 0..creatures.size { not other[i] or is_seen[i] }
    }

    // No other population has been seen.
    invariant every group: List<Bool> {
      if is_population(creatures, species, group) and first != group {
        every i in 0..creatures.size { not (group[i] and is_seen[i]) }
      }
    }

    if creatures[start].species != species or is_seen[start] { continue }
    circle = circle_of(creatures, start)
    for index, is_inside in circle {
      invariant is_seen.size == creatures.size

      if is_inside { is_seen[index] = true }
    }

    // Two different circles never overlap.
    prove every group: List<Bool> {
      if is_population(creatures, species, group) and circle != group {
        every i in 0..creatures.size { not (group[i] and circle[i]) }
      }
    }

    if head_count(circle) < smallest_population { continue }
    prove is_population(creatures, species, circle)
    if first is some(other) {
      prove other != circle
      proof separate_groups_add_up(creatures, species, other, circle)
      return if head_count(other) < head_count(circle) { other } else { circle }
    }

    first = circle
  }

  prove every group: List<Bool> {
    if is_population(creatures, species, group) { first == group }
  }

  none
}

proof fn separate_groups_add_up(creatures: [Creature], species: SpeciesId, a: [Bool], b: [Bool]) {
  require a.size == creatures.size, b.size == creatures.size
  require every i in 0..creatures.size {
    if a[i] or b[i] { creatures[i].species == species and a[i] != b[i] }
  }

  claim a.count(each => each) + b.count(each => each)
    <= creatures.count(animal => animal.species == species)

  last = creatures.size - 1
  if last >= 0 {
    separate_groups_add_up(creatures[..last], species, a[..last], b[..last])
  }
}

// There are 20 on each side, the larger side has kept the name, and no animal of the new species
// could breed with any of the relatives that it has left.
pub spec fn have_parted(creatures: [Creature], offshoot: Int, parent: Int) -> Bool {
  opaque

  founders = creatures.count(animal => animal.species == offshoot)
  20 <= founders <= creatures.count(animal => animal.species == parent) and every a in creatures {
    every b in creatures {
      if a.species == offshoot and b.species == parent {
        not genome.are_compatible(a.genes, b.genes)
      }
    }
  }
}

// No region has more of the species' members than the one that this place is in.
pub spec fn is_among_most(creatures: [Creature], id: Int, land: Land, place: Place) -> Bool {
  every region: Region {
    creatures.count(animal => animal.species == id and land.region(animal.place) == region)
      <= creatures.count(
        animal => animal.species == id and land.region(animal.place) == land.region(place)
      )
  }
}

// Declares a new species if a population has broken away from `parent`, and returns its id.
pub fn split(
  edit creatures: List<Creature>,
  edit tree: Tree,
  parent: SpeciesId,
  now: Step,
  land: Land,
  edit rng: Rng,
) -> SpeciesId? {
  require creatures.all(animal => animal.species < tree.species.size)

  claim creatures.size == (old creatures).size
  claim if result is none {
    creatures == old creatures and tree.species == old tree.species
  }

  // The new branch hangs under the species that every one of its founders was in.
  claim if result is some(id) {
    id == (old tree.species).size
      and tree.species.size == id + 1
      and tree.species[..id] == old tree.species
      and tree.species[id].origin.parent == parent
      and tree.species[id].origin.step == now
      and tree.species[id].ending is none
      and every i in 0..creatures.size {
        creature.is_same_animal(creatures[i], (old creatures)[i])
          and creatures[i].death == (old creatures)[i].death
          and creatures[i].energy == (old creatures)[i].energy
          and (old creatures)[i].species
            == if creatures[i].species == id { parent } else { creatures[i].species }
      }
  }

  // A species splits exactly when it's due, and what leaves is a population, not some odd births.
  claim (result is not none) == has_two_populations(old creatures, parent)
  claim if result is some(id) {
    is_population(old creatures, parent, creatures.map(animal => animal.species == id))
  }

  claim if result is some(id) { have_parted(creatures, id, parent) }

  // It's said to have begun where most of its founders live.
  claim if result is some(id) {
    is_among_most(creatures, id, land, tree.species[id].origin.place)
  }

  is_leaving = try find_breakaway(creatures, parent)
  id = tree.species.size
  for index in 0..creatures.size {
    invariant creatures.count(animal => animal.species == id)
      == is_leaving[..index].count(each => each)
    invariant creatures.count(animal => animal.species == parent)
        + is_leaving[..index].count(each => each)
      == (old creatures).count(animal => animal.species == parent)

    if is_leaving[index] { creatures[index].join_species(id) }
  }

  prove creatures.map(animal => animal.species == id) == is_leaving

  tree.branch(describe_origin(creatures, id, tree, parent, now, land, edit rng))
}

fn describe_origin(
  creatures: [Creature],
  id: SpeciesId,
  tree: Tree,
  parent: SpeciesId,
  now: Step,
  land: Land,
  edit rng: Rng,
) -> Origin {
  claim result.parent == parent and result.step == now
  claim is_among_most(creatures, id, land, result.place)

  var founders = List<Genome>(), relatives = List<Genome>()
  for animal in creatures {
    if animal.species == id {
      founders.push(animal.genes)
    } else if animal.species == parent {
      relatives.push(animal.genes)
    }
  }

  genes = genome.average(founders)
  name =
    names.offshoot(tree, tree.species[parent].origin, genome.average(relatives), genes, edit rng)
  Origin {
    name,
    badge: tree.next_badge(),
    parent,
    step: now,
    climate: land.climate,
    place: heartland(creatures, id, land),
    genes,
  }
}

// The place of one of the species' members, in the region that has the most of them.
fn heartland(creatures: [Creature], id: SpeciesId, land: Land) -> Place {
  claim is_among_most(creatures, id, land, result)

  most = Region.all.max_by(
    region => creatures.count(
      animal => animal.species == id and land.region(animal.place) == region
    )
  ) else panic("there are five regions")
  member = creatures.first_where(
    animal => animal.species == id and land.region(animal.place) == most
  ) else panic("the species has members")
  member.place
}
