import ./testing/samples { hilltop, island }

fn total(larder: Larder, food: Food) -> Int { larder.stocks.sum(stock => stock[Int(food)]) }

fn pass_time(edit larder: Larder, land: Land) {
  for step in 0..40 { larder.grow(land, step) }
}

test "berries need warm, wet ground, and grass hangs on where they can't" {
  woods = Weather { temperature: 160, moisture: 75 }
  expect berry_growth(woods) > 0
  for harsh in [Weather { ..woods, temperature: -50 }, Weather { ..woods, moisture: 5 }] {
    expect berry_growth(harsh) == 0 and grass_growth(harsh) > 0
  }
}

test "plants regrow until they're ripe, and meat rots" {
  land = island()
  var larder = Larder(land)
  young = total(larder, :grass)
  larder.add_meat(hilltop, 100_000)
  pass_time(edit larder, land)
  ripe = total(larder, :grass)
  expect ripe == 2 * young and total(larder, :meat) < 10_000
  pass_time(edit larder, land)
  expect total(larder, :grass) == ripe
}

test "drought withers the valleys' berries" {
  var land = island()
  var larder = Larder(land)
  valley_floor = Place { x: 38, y: 25 }
  expect larder.amount(valley_floor, :berries) > 0
  land.climate.valleys = [-80; 3]
  pass_time(edit larder, land)
  expect larder.amount(valley_floor, :berries) == 0
}
