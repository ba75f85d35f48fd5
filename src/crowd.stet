// An index of who is near a place. It's built afresh for each step, from where everyone stood then.
import ./creature { Creature }
import ./genome
import ./grid { Place }

const block_size = 4
const blocks_across = grid.width / block_size
const blocks_down = grid.height / block_size

// `members` holds positions in the list of creatures, sorted by block. Block b's run from
// `starts[b]` up to `starts[b + 1]`.
pub type Crowd { starts: List<Int>, members: List<Int> }

fn block_of(place: Place) -> Int { place.y / block_size * blocks_across + place.x / block_size }

pub fn Crowd.new(creatures: [Creature], belongs: fn(Creature) -> Bool) -> Crowd {
  var starts = List.filled(blocks_across * blocks_down + 1, 0), total = 0
  for animal in creatures {
    if belongs(animal) { starts[block_of(animal.place)] += 1 }
  }

  for edit start in starts {
    total += start
    start = total
  }

  var members = List.filled(total, 0)
  for index, animal in creatures {
    if not belongs(animal) { continue }
    edit start = starts[block_of(animal.place)]
    start -= 1
    members[start] = index
  }

  Crowd { starts, members }
}

// Visits everyone who stood within `radius` steps of the place, and some who stood a bit further.
pub fn Crowd.each_near(self, place: Place, radius: Int, visit: fn(Int)) {
  _ = @first_near(place, radius, index => {
    visit(index)
    false
  })
}

// Visits them in the same order, but stops at the first that passes.
pub fn Crowd.first_near(self, place: Place, radius: Int, passes: fn(Int) -> Bool) -> Int? {
  left = max(place.x - radius, 0) / block_size
  right = min(place.x + radius, grid.width - 1) / block_size
  top = max(place.y - radius, 0) / block_size
  bottom = min(place.y + radius, grid.height - 1) / block_size
  for row in top..=bottom {
    first = row * blocks_across
    for index in @members[@starts[first + left]..@starts[first + right + 1]] {
      if passes(index) { return index }
    }
  }

  none
}

test "everyone within the radius is visited once" (places: List<Place>, center: Place, radius: u8) {
  creatures = places.map(place => Creature.founder(0, genome.first_grazer, place))
  var visited = List<Int>()
  Crowd(creatures, _ => true).each_near(center, radius, index => visited.push(index))
  for index, place in places {
    if place.steps_to(center) <= radius { expect visited.count(each => each == index) == 1 }
  }
}
