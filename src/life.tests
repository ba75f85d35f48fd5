import ./climate { Climate }
import ./genome { Gene, first_grazer }
import ./land { Weather }
import ./testing/samples { island }

const meadow = Place { x: 30, y: 31 }
const wolf = first_grazer.with_level(:diet, 950).with_level(:size, 400)

// The animals are put close together, and are too hungry to breed.
fn gathering(land: Land, genomes: [Genome]) -> Wildlife {
  var creatures = List<Creature>()
  for id, genes in genomes {
    var animal = Creature.founder(id, genes, Place { x: meadow.x + id % 4, y: meadow.y + id / 4 })
    animal.energy /= 3
    creatures.push(animal)
  }

  Wildlife { creatures, larder: Larder(land), next_id: genomes.size }
}

// Counts the kills when a hunter meets a herd, over many meetings.
fn kills(prey: Genome, herd_size: Int = 16, hunter: Genome = wolf) -> Int {
  land = island()
  var wildlife = gathering(land, [hunter] + List.filled(herd_size, prey)), count = 0
  var rng = random.new(1)
  start = copy wildlife.creatures
  for _ in 0..300 {
    wildlife.creatures = start
    count += wildlife.live(land, 30, edit rng).count(animal => animal.death is :hunters)
  }

  count
}

test "a hunter kills grazers, unless there are few enough to hide" {
  expect kills(first_grazer) > 100
  expect kills(first_grazer, hunting.hiding_places) == 0
}

test "a hunter spares its own kind" { expect kills(wolf) == 0 }

test "legs, wariness, herding and bulk each save lives" {
  for gene in [Gene.legs, :wariness, :herding, :size] {
    expect kills(first_grazer.with_level(gene, 900)) < kills(first_grazer) * 3 / 4
  }
}

test "a grazer that notices a chase runs away from it" {
  land = island()
  var wildlife = gathering(land, [first_grazer.with_level(:wariness, 1000), wolf])
  wildlife.creatures[1].activity = :chasing
  var rng = random.new(1)
  hunter_place = wildlife.creatures[1].place
  _ = wildlife.live(land, 30, edit rng)
  expect wildlife.creatures[0].activity is :fleeing
  expect wildlife.creatures[0].place.steps_to(hunter_place) == 3
}

// Whether the wariest grazer runs, once a hunter has come from `start` to `end` in this step.
fn notices_hunter(place: Place, start: Place, end: Place) -> Bool {
  land = island()
  var wildlife = gathering(land, [high(:wariness), wolf]), rng = random.new(1)
  (wildlife.creatures[0].place, wildlife.creatures[1].place) = (place, start)
  scene = scene_of(wildlife, land)
  (wildlife.creatures[1].place, wildlife.creatures[1].activity) = (end, :chasing)
  wildlife.flee(0, scene, edit rng)
}

test "the wariest grazer sees a hunter that has just run up, from either side" {
  place = Place { x: 29, y: 33 }
  expect notices_hunter(place, Place { ..place, x: each(31, 27) }, place)
}

type Run = Int where -4 <= it <= 4

test "wherever a chase began, the wariest grazer notices it exactly if it ends beside it" (
  place: Place,
  east: Offset,
  south: Offset,
  run_east: Run,
  run_south: Run,
) {
  expect hunting.stride(high(:legs)) == 4
  end = place.offset(east, south) else place
  start = end.offset(run_east, run_south) else end
  expect notices_hunter(place, start, end) == (place.steps_to(end) <= 1)
}

test "a pale coat hides on snow, and a dark one in the woods" {
  pale = first_grazer.with_level(:shade, 50)
  dark = first_grazer.with_level(:shade, 800)
  snow = Weather { temperature: -50, moisture: 80 }
  woods = Weather { temperature: 150, moisture: 80 }
  expect hunting.visibility(pale, snow) < hunting.visibility(dark, snow)
  expect hunting.visibility(dark, woods) < hunting.visibility(pale, woods)
}

test "a herding animal pays for its company, and a lone one doesn't" {
  land = island()
  herder = first_grazer.with_level(:herding, 1000)
  [alone, together] = [false, true].map(has_company => {
    var wildlife = gathering(land, [herder])
    wildlife.forage(0, Pasture {
      place: meadow,
      meal: wildlife.best_meal(herder, meadow),
      has_company,
    })

    wildlife.creatures[0].energy
  }) else panic("there are two")

  expect alone - together == 250
}

fn strip(edit larder: Larder, is_left: fn(Place, Food) -> Bool) {
  for index in 0..grid.area {
    place = grid.place_at(index)
    for food in Food.all {
      if not is_left(place, food) { larder.remove(place, food, larder.amount(place, food)) }
    }
  }
}

// For taking turns one at a time, with nothing growing back between them.
fn scene_of(wildlife: Wildlife, land: Land) -> Scene {
  from land

  Scene {
    land,
    now: 30,
    everyone: Crowd(wildlife.creatures, _ => true),
    hunters: Crowd(wildlife.creatures, animal => hunting.is_hunter(animal.genes)),
  }
}

// Returns what a lone animal gains in an average step, if food is left only where `is_left` says.
fn balance(genes: Genome, climate: Climate, is_left: fn(Place, Food) -> Bool) -> Int {
  land = island(climate)
  var start = gathering(land, [genes]), rng = random.new(1), total = 0
  start.larder.add_meat(meadow, 5000)
  strip(edit start.larder, is_left)

  // This takes the turn by itself, so that nothing grows back first.
  crowd = Crowd(start.creatures, _ => false)
  scene = Scene { land, now: 30, everyone: crowd, hunters: crowd }
  for _ in 0..200 {
    var wildlife = copy start
    wildlife.take_turn(0, scene, edit rng)
    total += wildlife.creatures[0].energy - start.creatures[0].energy
  }

  total / 200
}

fn fasting(genes: Genome, climate: Climate = Climate {}) -> Int {
  balance(genes, climate, (_, _) => false)
}

fn gain_from(genes: Genome, meal: Food) -> Int {
  balance(genes, Climate {}, (place, food) => place == meadow and food == meal) - fasting(genes)
}

fn low(gene: Gene) -> Genome { first_grazer.with_level(gene, 0) }

fn high(gene: Gene) -> Genome { first_grazer.with_level(gene, 1000) }

test "the wariest animal gets a tenth less from the same meal, and the thriftiest a fifth less" {
  careless = low(:wariness).with_level(:thrift, 0)
  food = each(Food.grass, :meat)
  whole = gain_from(careless, food)
  expect whole > 100
  expect (gain_from(careless.with_level(:wariness, 1000), food) - whole * 9 / 10).abs() <= 1
  expect (gain_from(careless.with_level(:thrift, 1000), food) - whole * 8 / 10).abs() <= 1
}

test "size, coat, legs and roaming each burn energy" {
  gene = each(Gene.size, :coat, :legs, :roaming)
  expect fasting(high(gene)) <= fasting(first_grazer) - 700
}

test "roaming pays where the grass is patchy, and not where it's everywhere" {
  [homely, roving] = [low(:roaming), high(:roaming)].map(
    genes => (
      balance(genes, Climate {}, (place, food) => food is :grass and place.x == meadow.x + 1),
      balance(genes, Climate {}, (_, food) => food is :grass),
    )
  ) else panic("there are two")

  expect roving.0 > homely.0 + 1000
  expect roving.1 < homely.1 - 500
}

test "size, coat and a dark shade each pay in the cold, and cost in the heat" {
  gene = each(Gene.size, :coat, :shade)
  (less, more) = (low(gene), first_grazer.with_level(gene, 200))
  expect fasting(more, Climate { south: -15 }) > fasting(less, Climate { south: -15 })
  expect fasting(more, Climate { south: 15 }) < fasting(less, Climate { south: 15 })
}

test "a meat eater gets more from meat than a grazer does, and less from grass" {
  expect gain_from(high(:diet), :meat) > 10 * gain_from(first_grazer, :meat)
  expect gain_from(first_grazer, :grass) > 10 * gain_from(high(:diet), :grass)
}

test "legs and size each help a hunter to kill" {
  gene = each(Gene.legs, :size)
  hunter = wolf.with_level(:diet, 800)
  expect kills(first_grazer, hunter: hunter.with_level(gene, 1000))
    > kills(first_grazer, hunter: hunter.with_level(gene, 0)) + 20
}

test "a hunter spares anything much larger than itself" {
  expect kills(first_grazer.with_level(:size, 700)) > 100
  expect kills(first_grazer.with_level(:size, 701)) == 0
}

test "on snow, a hunter takes the dark animals of a mixed herd" {
  land = island(Climate { south: -21 })
  herd = List.filled_by(16, i => if i % 2 == 0 { low(:shade) } else { high(:shade) })
  var rng = random.new(1), shades = List<Int>()

  // The nearest are at most risk, so the two shades take turns in each place.
  starts = [gathering(land, [wolf] + herd), gathering(land, [wolf] + herd.reversed())]
  for round in 0..300 {
    var wildlife = copy starts[round % 2]
    for prey in wildlife.live(land, 30, edit rng) { shades.push(prey.genes.level(:shade)) }
  }

  expect shades.count(shade => shade == 1000) > 2 * shades.count(shade => shade == 0)
}

// Feeds the first animal, and returns the father of the child that it bears in one step.
fn father_among(take wildlife: Wildlife, land: Land, now: Step = 30) -> Size? {
  wildlife.creatures[0].energy = body.reserve(wildlife.creatures[0].genes)
  var rng = random.new(1)
  _ = wildlife.live(land, now, edit rng)
  child = try wildlife.creatures.first_where(animal => animal.born == now)
  (try child.parents).1
}

test "an animal breeds only with an adult of its own species that's close enough" {
  land = island()
  pair = gathering(land, [first_grazer, Genome { ..first_grazer, song: 0x7fff }])
  expect father_among(pair, land) == 1
  expect father_among(gathering(land, [first_grazer]), land) is none

  strangers = gathering(land, [first_grazer, Genome { ..first_grazer, song: 0xffff }])
  expect father_among(strangers, land) is none

  var parted = copy pair
  parted.creatures[1].join_species(1)
  expect father_among(parted, land) is none

  // The large take longer to grow up.
  unequal = gathering(land, each([first_grazer, high(:size)], [high(:size), first_grazer]))
  expect father_among(unequal, land, 20) is none and father_among(unequal, land, 30) == 1
}

test "two animals breed across dry ground, and not across even one place of water" {
  whole = island()
  parted = island(Climate { sea: 50 })
  west = List.filled_by(grid.area, index => grid.place_at(index)).first_where(place => {
    [0, 1, 2].map(east => place.offset(east, 0).map(next => parted.is_dry(next)) else false)
      == [true, false, true]
  }) else panic("there's a narrow strait")

  var pair = gathering(whole, [first_grazer, first_grazer])
  (pair.creatures[0].place, pair.creatures[1].place) = (west, Place { ..west, x: west.x + 2 })
  expect father_among(pair, whole) == 1 and father_among(pair, parted) is none
}

test "anywhere on the island, a mate can be three places away over dry ground, and not four" {
  set_time_limit(120s)
  land = island()
  var wildlife = gathering(land, [first_grazer, first_grazer]), rng = random.new(1), births = 0
  wildlife.creatures[0].energy = body.reserve(first_grazer)
  pair = copy wildlife.creatures
  distance = each(3, 4)
  for index in 0..grid.area {
    place = grid.place_at(index)
    for (east, south) in grid.directions {
      other = place.offset(east * distance, south * distance) else continue
      if not land.is_dry(place) or not land.can_walk(place, other) { continue }
      wildlife.creatures = pair
      (wildlife.creatures[0].place, wildlife.creatures[1].place) = (place, other)
      wildlife.take_turn(0, scene_of(wildlife, land), edit rng)
      expect (wildlife.creatures.size == 3) == (distance == 3)
      births += wildlife.creatures.size - 2
    }
  }

  expect distance == 4 or births > 10_000
}

test "an animal prefers the mate whose diet is most like its own" {
  land = island()
  best = each(1..4)
  genomes = List.filled_by(
    4,
    i => first_grazer.with_level(:diet, if i == 0 or i == best { 100 } else { 200 }),
  )
  expect father_among(gathering(land, genomes), land) == best
}

// Keeps animal number 0 fed and alone, and returns how old it is when it dies of old age.
fn age_at_death(genes: Genome) -> Step {
  land = island()
  var wildlife = gathering(land, [genes]), rng = random.new(1), now = 0
  loop {
    now += 1
    wildlife.creatures[0].energy = body.reserve(genes)
    if wildlife.live(land, now, edit rng).first() is some(dead) {
      expect dead.death is :old_age
      return now
    }
  }
}

test "the first grazer lives for 60 steps, and no gene but size changes that" {
  expect age_at_death(first_grazer) == 60
  gene = each(Gene.all)
  expect age_at_death(high(gene)) == if gene is :size { 100 } else { 60 }
}

test "an animal in the sea reaches a shore that's three places away, and not four" {
  // The sea is raised to leave four places of it east of the land.
  land = island(Climate { sea: 60 })
  var shore = Place { x: 0, y: meadow.y }, rng = random.new(1)
  for index in 0..grid.area {
    place = grid.place_at(index)
    if land.is_dry(place) and place.x > shore.x { shore = place }
  }

  distance = each(1..=4)
  var wildlife = gathering(land, [first_grazer])
  wildlife.creatures[0].place = Place { x: shore.x + distance, y: shore.y }
  dead = wildlife.live(land, 30, edit rng)
  expect dead.any(animal => animal.death is :drowning) == (distance == 4)
}

// Returns where an animal ends up after a turn that it begins at this place, unless it drowns.
fn refuge(land: Land, place: Place) -> Place? {
  var wildlife = gathering(land, [first_grazer]), rng = random.new(1)
  wildlife.creatures[0].place = place
  wildlife.take_turn(0, scene_of(wildlife, land), edit rng)
  if wildlife.creatures[0].death is :drowning { none } else { wildlife.creatures[0].place }
}

test "at any sea level, an animal wades to the nearest shore if that's within three places" (
  sea: climate.SeaLevel,
  row: grid.Y,
) {
  land = island(Climate { sea })
  dry = List.filled_by(grid.area, index => grid.place_at(index)).filter(place => land.is_dry(place))
  for x in 0..grid.width {
    place = Place { x, y: row }
    nearest = dry.map(shore => shore.steps_to(place)).min() else 99
    if nearest is not 1..=4 { continue }
    shore = refuge(land, place)
    expect shore.map(found => found.steps_to(place)) == if nearest <= 3 { nearest } else { none }
    if shore is some(found) { expect land.is_dry(found) }
  }
}

// Over many turns from the same start, returns how often the first of two animals ends up beside
// where the second began, and the most energy that it has then.
fn togetherness(genes: Genome) -> (Int, Int) {
  land = island()
  start = gathering(land, [genes, genes])
  var rng = random.new(1), count = 0, most = 0

  // This takes the turn by itself, since fresh growth at its feet would keep any animal there.
  scene = scene_of(start, land)
  for _ in 0..200 {
    var wildlife = copy start
    wildlife.take_turn(0, scene, edit rng)
    animal = wildlife.creatures[0]
    if animal.place.steps_to(start.creatures[1].place) <= 1 {
      (count, most) = (count + 1, max(most, animal.energy))
    }
  }

  (count, most)
}

test "a herding animal keeps to its neighbor, and is jostled for it" {
  (herder, loner) = (togetherness(high(:herding)), togetherness(low(:herding)))
  expect herder.0 == 200 and loner.0 < 150
  expect loner.1 - herder.1 == 250
}

// Returns what the first of some herders pays for company in a turn with nothing to eat, and
// whether it ends up beside another. It starts in the meadow, and the others at these offsets.
fn price_of_company(offsets: [(Int, Int)], seed: Int) -> (Int, Bool) {
  (land, genes) = (island(), high(:herding))
  var wildlife = gathering(land, List.filled(offsets.size + 1, genes)), rng = random.new(seed)
  for index, (east, south) in offsets {
    wildlife.creatures[index + 1].place = Place { x: meadow.x + east, y: meadow.y + south }
  }

  strip(edit wildlife.larder, (_, _) => false)
  before = wildlife.creatures[0].energy
  wildlife.take_turn(0, scene_of(wildlife, land), edit rng)
  animal = wildlife.creatures[0]
  costs = body.upkeep(genes) + body.strain(genes, land.weather(animal.place))
  has_company = wildlife.creatures[1..].any(other => other.place.steps_to(animal.place) <= 1)
  (before - animal.energy - costs, has_company)
}

test "a herder pays for the neighbor at its side, even if another is further off" {
  for seed in 0..20 {
    expect price_of_company([(1, 0), (-2, -2)], seed) != (0, true)
  }
}

type Offset = Int where -3 <= it <= 3
type Offsets = List<(Offset, Offset)> where it.size <= 6

test "in any herd, an animal is jostled exactly when it feeds beside another" (
  offsets: Offsets,
  seed: Int,
) {
  (price, has_company) =
    price_of_company(offsets.map(((east, south)) => (Int(east), Int(south))), seed)
  expect price == if has_company { 250 } else { 0 }
}
