import ./genome { first_grazer }
import ./land { Weather }

const meadow = Place { x: 30, y: 31 }
const wolf = first_grazer.with_level(:diet, 950).with_level(:size, 400)

fn island() -> Land {
  var rng = random.new(1)
  Land(edit rng)
}

// The animals are put close together, and are too hungry to breed.
fn gathering(land: Land, genomes: [Genome]) -> Wildlife {
  var creatures = List<Creature>()
  for id, genes in genomes {
    var animal = Creature.founder(id, genes, Place { x: meadow.x + id % 4, y: meadow.y + id / 4 })
    animal.energy /= 3
    creatures.push(animal)
  }

  Wildlife { creatures, larder: Larder(land), next_id: genomes.size }
}

// Counts the kills when a hunter meets a herd, over many meetings.
fn kills(prey: Genome, herd_size: Int = 16) -> Int {
  land = island()
  var wildlife = gathering(land, [wolf] + List.filled(herd_size, prey)), count = 0
  var rng = random.new(1)
  start = copy wildlife.creatures
  for _ in 0..300 {
    wildlife.creatures = start
    count += wildlife.live(land, 30, edit rng).count(animal => animal.death is :hunters)
  }

  count
}

test "a hunter kills grazers, unless there are few enough to hide" {
  expect kills(first_grazer) > 100
  expect kills(first_grazer, hunting.hiding_places) == 0
}

test "a hunter spares its own kind" { expect kills(wolf) == 0 }

test "legs, wariness, herding and bulk each save lives" {
  for gene in [genome.Gene.legs, :wariness, :herding, :size] {
    expect kills(first_grazer.with_level(gene, 900)) < kills(first_grazer) * 3 / 4
  }
}

test "a grazer that notices a chase runs away from it" {
  land = island()
  var wildlife = gathering(land, [first_grazer.with_level(:wariness, 1000), wolf])
  wildlife.creatures[1].activity = :chasing
  var rng = random.new(1)
  hunter_place = wildlife.creatures[1].place
  _ = wildlife.live(land, 30, edit rng)
  expect wildlife.creatures[0].activity is :fleeing
  expect wildlife.creatures[0].place.steps_to(hunter_place) == 3
}

test "a pale coat hides on snow, and a dark one in the woods" {
  pale = first_grazer.with_level(:shade, 50)
  dark = first_grazer.with_level(:shade, 800)
  snow = Weather { temperature: -50, moisture: 80 }
  woods = Weather { temperature: 150, moisture: 80 }
  expect hunting.visibility(pale, snow) < hunting.visibility(dark, snow)
  expect hunting.visibility(dark, woods) < hunting.visibility(pale, woods)
}

test "a herding animal pays for its company, and a lone one doesn't" {
  land = island()
  herder = first_grazer.with_level(:herding, 1000)
  [alone, together] = [false, true].map(has_company => {
    var wildlife = gathering(land, [herder])
    wildlife.forage(0, Pasture {
      place: meadow,
      meal: wildlife.best_meal(herder, meadow),
      has_company,
    })

    wildlife.creatures[0].energy
  }) else panic("there are two")

  expect alone - together == 250
}
