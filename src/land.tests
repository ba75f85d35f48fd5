import random

fn land_under(climate: Climate, seed: Int = 1) -> Land {
  var rng = random.new(seed)
  var land = Land(edit rng)
  land.climate = climate
  land
}

const northern_hills = Place { x: 48, y: 12 }
const southern_hills = Place { x: 28, y: 38 }

test "every island starts whole, and a rising sea parts its three highlands" (seed: Int) {
  var land = land_under(Climate {}, seed)
  expect land.island_count() == 1
  land.climate.sea = 70
  expect land.island_count() >= 3
}

test "a rising sea may cut off a headland as well" {
  expect land_under(Climate { sea: 70 }, 63665817).island_count() == 4
}

test "cooling the north leaves the south as it was" {
  before = land_under(Climate {})
  after = land_under(Climate { north: -9 })
  expect after.weather(northern_hills).temperature
    == before.weather(northern_hills).temperature - 90
  expect after.weather(southern_hills) == before.weather(southern_hills)
}

test "drying a valley dries that valley alone" {
  before = land_under(Climate {})
  after = land_under(Climate { valleys: [-40, 0, 0] })
  dried = List
    .filled_by(grid.area, index => grid.place_at(index))
    .filter(place => before.is_dry(place) and after.weather(place) != before.weather(place))
  expect dried.size > 200 and dried.all(place => before.nearest_valley(place) is :west)
  expect dried.all(place => after.weather(place).moisture < before.weather(place).moisture)
}

test "there's weather everywhere under any climate" (climate: Climate, place: Place) {
  expect land_under(climate).weather(place).temperature.abs() < 600
}
