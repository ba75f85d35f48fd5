import ./genome { first_grazer }

const meadow = Weather { temperature: 150, moisture: 50 }

test "the first grazer is at home in a meadow, and lives on grass" {
  expect strain(first_grazer, meadow) == 0
  expect nourishment(first_grazer, :grass, bite(first_grazer)) > 2 * upkeep(first_grazer)
  expect nourishment(first_grazer, :meat, bite(first_grazer)) < upkeep(first_grazer)
}

test "a thick coat pays in the cold, and not in the warm" {
  shaggy = first_grazer.with_level(:coat, 700)
  tundra = Weather { ..meadow, temperature: -40 }
  expect upkeep(shaggy) + strain(shaggy, tundra)
    < upkeep(first_grazer) + strain(first_grazer, tundra)
  expect strain(shaggy, meadow) > 0
}

test "thrift saves water, and wastes food" {
  thrifty = first_grazer.with_level(:thrift, 900)
  desert = Weather { ..meadow, moisture: 5 }
  expect strain(thrifty, desert) == 0 and strain(first_grazer, desert) > 0
  expect nourishment(thrifty, :grass, 10_000) < nourishment(first_grazer, :grass, 10_000)
}

test "no gut gets more from a meal than is in it" (genes: Genome, food: Food, amount: u16) {
  expect 0 <= nourishment(genes, food, amount) <= Int(amount) * food.richness / 100
}

test "each food has a gut that digests it best" {
  guts = [0, 500, 1000].map(diet => first_grazer.with_level(:diet, diet))
  for index, food in Food.all {
    expect guts.find_max_by(genes => nourishment(genes, food, 10_000)) == index
  }
}
