import ./testing/samples { island }

const northern_hills = Place { x: 48, y: 12 }
const southern_hills = Place { x: 28, y: 38 }

test "every island starts whole, and a rising sea parts its three highlands" (seed: Int) {
  var land = island(seed: seed)
  expect land.island_count() == 1
  land.climate.sea = 70
  expect land.island_count() >= 3
}

test "a rising sea may cut off a headland as well" {
  expect island(Climate { sea: 70 }, 63665817).island_count() == 4
}

test "cooling the north leaves the south as it was" {
  before = island()
  after = island(Climate { north: -9 })
  expect after.weather(northern_hills).temperature
    == before.weather(northern_hills).temperature - 90
  expect after.weather(southern_hills) == before.weather(southern_hills)
}

test "drying a valley dries that valley alone" {
  before = island()
  after = island(Climate { valleys: [-40, 0, 0] })
  dried = List
    .filled_by(grid.area, index => grid.place_at(index))
    .filter(place => before.is_dry(place) and after.weather(place) != before.weather(place))
  expect dried.size > 200 and dried.all(place => before.nearest_valley(place) is :west)
  expect dried.all(place => after.weather(place).moisture < before.weather(place).moisture)
}

test "there's weather everywhere under any climate" (climate: Climate, place: Place) {
  expect island(climate).weather(place).temperature.abs() < 600
}
