// The family tree of every species that has lived on the island.
import bytes { Bytes }
import ./climate { Climate }
import ./creature { Cause, SpeciesId, Step }
import ./genome { Genome }
import ./grid { Place }
import ./instant { Instant }
import ./land { Weather }

pub const badge_count = 12

// Which color a species is drawn in.
pub type Badge = Int where 0 <= it < badge_count

// How a species began. This never changes afterward.
pub data Origin {
  name: Text,
  badge: Badge = 0,
  // Only the first species has none.
  parent: SpeciesId?,
  step: Step,
  climate: Climate,
  // A place in the region that had the most founders. For the first species, and in older saves,
  // it's the middle of their range.
  place: Place,
  // The founders' average.
  genes: Genome,
}

// When a species' last member died, of what, and in what weather.
pub data Ending {
  step: Step,
  climate: Climate,
  cause: Cause,
  place: Place,
  weather: Weather,
  // How many were alive, if the user wiped it out.
  victims: Size = 0,
}

pub fn Ending.when(self) -> Instant {
  if @cause is :wiped_out { instant.after_step(@step) } else { instant.in_step(@step) }
}

pub data Species { origin: Origin, ending: Ending? = none }

fn Species.as_of(self, until: Instant) -> Species {
  ending = @ending else return self
  if ending.when() > until { Species { origin: @origin } } else { self }
}

// A species' id is its position in the list.
pub type Tree { pub readonly species: List<Species> }
  claim @species.size >= 1 and @species[0].origin.parent is none

  // Every later species comes from an earlier one, which was alive at the time.
  claim every id in 1..@species.size {
    @species[id].origin.parent is some(parent)
      and parent < id
      and was_alive(@species[parent], @species[id].origin.step)
  }

  // History is never rewritten: nothing is removed, moved to another parent or brought back.
  claim every method {
    @species.size >= (old @species).size and every id in 0..(old @species).size {
      @species[id].origin == (old @species)[id].origin
        and ((old @species)[id].ending is none or @species[id].ending == (old @species)[id].ending)
    }
  }

pub Tree is Bytes

fn was_alive(species: Species, step: Step) -> Bool {
  species.origin.step <= step
    and (species.ending is none or species.ending is some(ending) and step <= ending.step)
}

pub fn Tree.new(take root: Origin) -> Tree {
  require root.parent is none

  Tree { species: [Species { origin: root }] }
}

// Adds a species below its parent, and returns its id.
pub fn Tree.branch(edit self, take origin: Origin) -> SpeciesId {
  require origin.parent is some(parent)
    and parent < @species.size
    and @species[parent].ending is none
    and @species[parent].origin.step <= origin.step

  claim result == (old @species).size
    and @species == old @species + [Species { origin: old origin }]

  @species.push(Species { origin })
  @species.size - 1
}

pub fn Tree.end(edit self, id: SpeciesId, ending: Ending) {
  require id < @species.size and @species[id].ending is none
  require @species.all(each => each.origin.step <= ending.step)

  claim @species[id].ending == ending and @species.size == (old @species).size
  claim every other in 0..@species.size { other == id or @species[other] == (old @species)[other] }

  @species[id].ending = ending
}

// The tree with only what had happened by the end of an earlier instant. Species are in the order
// that they arose.
pub fn Tree.as_of(self, until: Instant) -> Tree {
  require @species[0].origin.step <= until.date

  count = @species.find_where(each => each.origin.step > until.date) else @species.size
  Tree { species: @species[..count].map(each => each.as_of(until)) }
}

// Whether the trees are the same, apart from where each species began.
pub fn Tree.matches_but_for_places(self, other: Tree) -> Bool {
  @species.size == other.species.size and every id, mine in @species {
    origin = Origin { ..mine.origin, place: other.species[id].origin.place }
    Species { ..mine, origin } == other.species[id]
  }
}

pub fn Tree.name(self, id: SpeciesId) -> Str { @species[id].origin.name }

pub fn Tree.is_living(self, id: SpeciesId) -> Bool { @species[id].ending is none }

pub fn Tree.living(self) -> List<SpeciesId> {
  claim every id in result { id < @species.size and @species[id].ending is none }
  claim every id in 0..@species.size { @species[id].ending is not none or result.has(id) }
  claim every j in 0..result.size {
    every i in 0..j { result[i] < result[j] }
  }

  var ids = List<SpeciesId>()
  for id in 0..@species.size {
    if @is_living(id) { ids.push(id) }
  }

  ids
}

// Returns a badge for the next species, which no living one has if that's possible.
pub fn Tree.next_badge(self) -> Badge {
  worn = @living().map(id => @species[id].origin.badge)
  for offset in 0..badge_count {
    badge = (@species.size + offset) % badge_count
    if not worn.has(badge) { return badge }
  }

  @species.size % badge_count
}

pub fn Tree.parent(self, id: SpeciesId) -> SpeciesId? { @species[id].origin.parent }

// Lists the species so that each is followed by all of its descendants. Younger branches come
// first, which lets a diagram be drawn with no lines crossing.
pub fn Tree.in_order(self) -> List<SpeciesId> {
  var children = List.filled(@species.size, List<SpeciesId>())
  for id in 0..@species.size {
    if @parent(id) is some(parent) { children[parent].push(id) }
  }

  var order = List<SpeciesId>(), pending: List<SpeciesId> = [0]
  while pending.pop() is some(id) {
    order.push(id)
    pending.extend(children[id])
  }

  order
}

// Returns every species in the order of the tree's rows, and the row of this one.
pub fn Tree.locate(self, id: SpeciesId) -> (List<SpeciesId>, Size) {
  order = @in_order()
  row = order.find(id) else panic("every species is in the tree")
  (order, row)
}

// Returns a species, its parent, and so on back to the first one.
pub fn Tree.lineage(self, id: SpeciesId) -> List<SpeciesId> {
  var line: List<SpeciesId> = [id]
  while @parent(line[line.size - 1]) is some(parent) { line.push(parent) }
  line
}
