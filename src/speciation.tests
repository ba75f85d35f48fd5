import random
import ./genome { first_grazer }
import ./testing/samples { hilltop }

// Returns a grazer whose song differs from the first one's in this many notes. Two can breed if
// they're within 15 notes.
fn singer(notes: Int) -> Genome { Genome { ..first_grazer, song: (u64(1) << notes) - 1 } }

// Takes groups as (notes, how many), and returns each animal's species after one attempt to split.
fn after_split(groups: [(Int, Int)]) -> List<SpeciesId> {
  var creatures = groups.flat_map(
    ((notes, count)) => List.filled(count, Creature.founder(0, singer(notes), hilltop))
  )
  _ = tree_after_split(edit creatures)
  creatures.map(animal => animal.species)
}

const island = samples.island()

fn tree_after_split(edit creatures: List<Creature>) -> Tree {
  var tree = Tree(samples.origin(none, 0)), rng = random.new(1)
  _ = split(edit creatures, edit tree, 0, 24, island, edit rng)
  tree
}

fn splits(groups: [(Int, Int)]) -> Bool { after_split(groups).has(1) }

test "one odd birth, or even nineteen, adds no branch" {
  expect not splits([(0, 100), (60, 1)])
  expect not splits([(60, 1), (0, 100)])
  expect not splits([(0, 100), (60, 19)])
  expect splits([(0, 100), (60, 20)])
}

test "a split never empties its parent, or leaves it fewer than twenty" {
  expect not splits([(60, 100)])
  expect not splits([(0, 19), (60, 100)]) and not splits([(0, 19), (60, 20)])
}

test "odd births that can't breed with each other aren't a population" {
  expect not splits([(0, 100), (20, 10), (40, 10), (60, 10)])
}

test "a population that can still just breed with its relatives stays with them" {
  expect not splits([(0, 50), (15, 50)])
  expect splits([(0, 50), (16, 50)])
}

test "one animal that can breed with both sides holds a species together" {
  expect not splits([(0, 50), (30, 50), (15, 1)])
}

test "the larger side keeps the name, and a tie still splits" {
  expect after_split([(0, 20), (40, 30)]) == List.filled(20, 1) + List.filled(30, 0)
  expect after_split([(0, 30), (40, 20)]) == List.filled(30, 0) + List.filled(20, 1)
  expect after_split([(0, 20), (40, 20)]).count(species => species == 1) == 20
}

test "a species with no members, or a few, is left alone" {
  expect not splits([]) and not splits([(0, 1), (60, 1)])
}

type Notes = Int where 0 <= it <= 63

// Songs that lie along a line fall into circles wherever there's a gap of more than 15 notes.
test "it splits exactly when two circles are each large enough" (songs: [Notes; 6]) {
  sorted = songs.sorted()
  var sizes: List<Int> = [10]
  for i in 1..sorted.size {
    if sorted[i] - sorted[i - 1] > 15 { sizes.push(0) }
    sizes[sizes.size - 1] += 10
  }

  expect splits(songs.map(notes => (notes, 10))) == (sizes.count(size => size >= 20) >= 2)
}

test "wherever the founders are, no region has more of them than the one that they split in" (
  homes: [Place; 7],
) {
  founders = homes.flat_map(place => List.filled(3, Creature.founder(0, singer(60), place)))
  var creatures = List.filled(30, Creature.founder(0, singer(0), hilltop)) + founders
  named = island.region(tree_after_split(edit creatures).species[1].origin.place)
  regions = homes.map(place => island.region(place))
  for region in Region.all {
    expect regions.count(each => each == region) <= regions.count(each => each == named)
  }
}
