// The island under a climate: where the shore is, and what the weather is at each place.
import bytes { Bytes }
import random { Rng }
import ./climate { Climate, Valley }
import ./grid { Place }
import ./terrain { Ground, Percent }

// Tenths of a degree Celsius.
pub type Temperature = Int where -1000 <= it <= 1000

pub data Weather { temperature: Temperature, moisture: Percent }

pub table Region | title: Str {
  north          | "the north"
  south          | "the south"
  west_vale      | "West Vale"
  east_vale      | "East Vale"
  south_vale     | "South Vale"
}

type Grounds = List<Ground> where it.size == grid.area

pub type Land { grounds: Grounds, pub climate: Climate = Climate {} }

pub Land is Bytes

// Now and then the noise cuts off a headland, and then it tries again.
pub fn Land.new(edit rng: Rng) -> Land {
  loop {
    land = Land { grounds: terrain.generate(edit rng) }
    if land.island_count() == 1 { return land }
  }
}

// Meters above the present sea. It's 0 or less under water.
pub fn Land.altitude(self, place: Place) -> Int { @grounds[place.index()].elevation - @climate.sea }

pub fn Land.is_dry(self, place: Place) -> Bool { @altitude(place) > 0 }

pub fn Land.nearest_valley(self, place: Place) -> Valley { @grounds[place.index()].valley }

pub fn Land.region(self, place: Place) -> Region {
  ground = @grounds[place.index()]
  if ground.valley_share < 60 {
    return if place.y < 25 { :north } else { :south }
  }

  match ground.valley {
    :west => :west_vale
    :east => :east_vale
    :south => :south_vale
  }
}

// It's cooler to the north and on high ground. The north's dial fades into the south's across the
// middle of the island.
pub fn Land.weather(self, place: Place) -> Weather {
  ground = @grounds[place.index()]
  southness = (place.y - 20).clamp(0, 10)
  warming = @climate.north * (10 - southness) + @climate.south * southness
  watering = @climate.watering(ground.valley) * ground.valley_share / 100
  Weather {
    temperature: 130 + place.y * 3 / 2 - ground.elevation / 7 + warming,
    moisture: (ground.moisture + watering).clamp(0, 100),
  }
}

// A patch of dry land that's smaller than this is only a rock.
const smallest_island = 40

// Counts the islands that no animal can walk between.
pub fn Land.island_count(self) -> Int {
  var is_seen = List.filled(grid.area, false), count = 0
  for index in 0..grid.area {
    if @explore(grid.place_at(index), edit is_seen) >= smallest_island { count += 1 }
  }

  count
}

// Marks the unseen dry land that's joined to `start`, and returns its area.
fn Land.explore(self, start: Place, edit is_seen: [Bool]) -> Int {
  if is_seen[start.index()] or not @is_dry(start) { return 0 }
  var pending: List<Place> = [start], size = 0
  is_seen[start.index()] = true
  while pending.pop() is some(place) {
    size += 1
    for (east, south) in grid.directions {
      if place.offset(east, south) is some(next) and @is_dry(next) and not is_seen[next.index()] {
        is_seen[next.index()] = true
        pending.push(next)
      }
    }
  }

  size
}

// Whether heading straight from one place to another stays on dry land. No animal swims.
pub fn Land.can_walk(self, from: Place, to: Place) -> Bool {
  var place = from
  while place != to {
    place = place.toward(to)
    if not @is_dry(place) { return false }
  }

  true
}
