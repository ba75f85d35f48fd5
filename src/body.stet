// What a genome does for an animal, and what it costs. Energy is counted in mouthfuls of grass,
// and each cost is for one step of the world.
import ./food { Food }
import ./genome { Gene, Genome, Level }
import ./land { Weather }
import ./terrain { Percent }

pub const steps_per_year = 24

// What it burns even in perfect weather.
pub fn upkeep(genes: Genome) -> Int {
  claim result > 0

  size = genes.level(:size)
  bulk = 2 * size + size * size / 300
  3400 + bulk + genes.level(:coat) + genes.level(:legs) + genes.level(:roaming)
}

// The most energy that it can store.
pub fn reserve(genes: Genome) -> Int { 50_000 + 130 * genes.level(:size) }

// The most food that it can swallow in a step.
pub fn bite(genes: Genome) -> Int { 11_000 + 16 * genes.level(:size) }

// The percentage of a place's food that it can get at in one step. Berries grow high up.
pub fn reach(genes: Genome, food: Food) -> Percent {
  match food {
    :grass => 38 + genes.level(:size) / 32
    :berries => 22 + genes.level(:size) / 24
    :meat => 100
  }
}

// The meat that it leaves when it dies. A body is built from part of its upkeep, so the young are
// a small meal. Otherwise meat eaters could live on their own dead children for ever.
pub fn carcass(genes: Genome, age: Size) -> Int {
  claim result * Food.meat.richness / 100 <= age * upkeep(genes) * 3 / 5

  min(age, 3 * adult_age(genes)) * upkeep(genes) / 5
}

pub fn adult_age(genes: Genome) -> Int { 10 + genes.level(:size) / 60 }

pub fn lifespan(genes: Genome) -> Int { 50 + genes.level(:size) / 20 }

// The temperature that it's most comfortable at, in tenths of a degree.
pub fn ideal_temperature(genes: Genome) -> Int {
  260 - (34 * genes.level(:coat) + 8 * genes.level(:size) + 3 * genes.level(:shade)) / 100
}

// It's comfortable within this many tenths of a degree of its ideal.
pub const comfort_range = 30

pub fn cold_strain(genes: Genome, weather: Weather) -> Int {
  max(ideal_temperature(genes) - comfort_range - weather.temperature, 0) * 35
}

pub fn heat_strain(genes: Genome, weather: Weather) -> Int {
  max(weather.temperature - ideal_temperature(genes) - comfort_range, 0) * 35
}

// It's thirsty wherever the moisture is below this.
pub fn water_need(genes: Genome) -> Percent { 44 - genes.level(:thrift) * 44 / 1000 }

pub fn thirst_strain(genes: Genome, weather: Weather) -> Int {
  max(water_need(genes) - weather.moisture, 0) * 160
}

// All that the weather adds to its upkeep.
pub fn strain(genes: Genome, weather: Weather) -> Int {
  cold_strain(genes, weather) + heat_strain(genes, weather) + thirst_strain(genes, weather)
}

// The share of a food that its gut can use, out of 10,000. One gene runs from grass through berries
// to meat, so no gut is good at everything.
pub fn digestion(genes: Genome, food: Food) -> Int {
  diet = genes.level(:diet)
  match food {
    :grass => max(min(10_000 - 2 * diet, 11_600 - 18 * diet), 2 * (1000 - diet))
    :berries if diet <= 500 => 1500 + 17 * diet
    :berries => max(10_000 - (diet - 500) * (diet - 500) / 16, 0)
    :meat => max(10_000 - 13 * (1000 - diet), 2 * diet)
  }
}

// The food that it digests best.
pub fn staple(genes: Genome) -> Food {
  Food.all.max_by(food => digestion(genes, food)) else panic("there are foods")
}

// The share of each meal that it keeps, out of 10,000. A wary animal keeps looking up from its
// food, and a thrifty one spends some of it on holding water.
pub fn efficiency(genes: Genome) -> Int {
  10_000 - genes.level(:wariness) - 2 * genes.level(:thrift)
}

pub fn nourishment(genes: Genome, food: Food, amount: Int) -> Int {
  claim result == kept_from(genes, food, amount)
  claim if 0 <= amount <= bite(genes) { result <= fullest_meal(genes) } by {
    prove kept_from(genes, food, amount) <= kept_from(genes, food, bite(genes))
  }

  amount * food.richness * digestion(genes, food) * efficiency(genes) / 10_000_000_000
}

// What it gets from the best mouthful that it could ever find.
pub spec fn fullest_meal(genes: Genome) -> Int {
  opaque

  claim result >= 0

  plants = max(kept_from(genes, :grass, bite(genes)), kept_from(genes, :berries, bite(genes)))
  max(max(plants, kept_from(genes, :meat, bite(genes))), 0)
}

// Of what its gut can use, full wariness costs a tenth and full thrift a fifth.
spec fn kept_from(genes: Genome, food: Food, amount: Int) -> Int {
  share = 10_000 - genes.level(:wariness) - 2 * genes.level(:thrift)
  amount * food.richness * digestion(genes, food) * share / 10_000_000_000
}

// What it loses to squabbles when it has company.
pub fn jostling(genes: Genome) -> Int { genes.level(:herding) / 4 }

// How many places it looks at when it chooses where to feed.
pub fn places_searched(genes: Genome) -> Int { 2 + genes.level(:roaming) / 150 }

// The price of raising each gene. Shade's depends on the weather, and is in `strain`.
pub proof fn every_gene_has_a_price(genes: Genome, gene: Gene, higher: Level) {
  require higher > genes.level(gene)

  spec raised = genes.with_level(gene, higher)
  claim if gene is :size | :coat | :legs | :roaming { upkeep(raised) > upkeep(genes) }
  claim if gene is :thrift | :wariness { efficiency(raised) < efficiency(genes) }
  claim if gene is :herding {
    jostling(raised) >= jostling(genes) + (higher - genes.level(gene)) / 4
  }

  claim if gene is :diet { digestion(raised, :grass) < digestion(genes, :grass) }
}

// From the same meal, an animal that's warier or thriftier by a tenth of the gene's range gets at
// least 1% less, rounded down.
pub proof fn caution_costs_food(
  genes: Genome,
  gene: Gene,
  higher: Level,
  food: Food,
  amount: Size,
) {
  require gene is :wariness | :thrift, higher > genes.level(gene), amount <= bite(genes)

  spec before = nourishment(genes, food, amount)
  claim nourishment(genes.with_level(gene, higher), food, amount)
    <= before - before * (higher - genes.level(gene)) / 10_000

  smaller_share(
    amount * food.richness * digestion(genes, food),
    efficiency(genes),
    efficiency(genes.with_level(gene, higher)),
    higher - genes.level(gene),
  )
}

proof fn smaller_share(whole: Int, share: Int, smaller: Int, cut: Int) {
  require whole >= 0, cut >= 0, 0 <= smaller <= share - cut, share <= 10_000

  spec before = whole * share / 10_000_000_000
  claim whole * smaller / 10_000_000_000 <= before - before * cut / 10_000

  prove before * 1_000_000 <= whole
}

// No change of diet, up or down, is better for every food.
pub proof fn no_diet_is_best(a: Genome, b: Genome) {
  require a.level(:diet) != b.level(:diet)

  claim digestion(a, :grass) < digestion(b, :grass) or digestion(a, :meat) < digestion(b, :meat)
}

// Whatever helps against the cold hurts in the heat.
pub proof fn no_body_suits_all_weather(a: Genome, b: Genome, winter: Weather) {
  require cold_strain(a, winter) < cold_strain(b, winter)

  spec summer = Weather { temperature: 300, moisture: winter.moisture }
  claim heat_strain(a, summer) > heat_strain(b, summer)
}
