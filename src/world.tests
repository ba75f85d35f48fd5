import ./creature { Cause }
import ./genome { Gene }

// Returns everyone who died.
fn World.run(edit self, years: Int) -> List<Creature> {
  var dead = List<Creature>()
  for _ in 0..years * body.steps_per_year { dead.append(@step().dead) }
  dead
}

fn World.mean(self, gene: Gene, lives_there: fn(Creature) -> Bool) -> Int {
  genome.average(@creatures().filter(lives_there).map(animal => animal.genes)).level(gene)
}

test "an island starts with small grazers that can all breed with each other" (seed: Int) {
  founders = World(seed).creatures().map(animal => animal.genes)
  expect founders.all(genes => genes.level(:size) < 250 and genes.level(:diet) < 150)
  expect founders.all(genes => genome.can_breed(genes, founders[0]))
}

test "animals keep their genes for life, and get them from their parents" {
  var world = World(1), births = 0
  world.set_climate(Climate { north: -12, valleys: [-60, 0, 0] })
  var known = Map.of(world.creatures(), animal => (animal.id, animal.genes))
  for _ in 0..3 * body.steps_per_year {
    _ = world.step()
    for animal in world.creatures() {
      expect known.get_or_insert(animal.id, animal.genes) == animal.genes
      if animal.born != world.now { continue }
      (mother, father) = animal.parents else panic("a child has parents")
      births += 1
      expect mother != father and genome.can_breed(known[mother], known[father])
      for gene in Gene.all {
        expect [mother, father].any(
          id => (known[id].level(gene) - animal.genes.level(gene)).abs() <= 40
        )
      }
    }
  }

  expect births > 500
}

test "coats thicken in a cold north, and not in the mild south" {
  set_time_limit(120s)
  var world = World(1)
  world.set_climate(Climate { north: -9 })
  dead = world.run(30)
  expect dead.any(animal => animal.death is :cold)
  expect world.mean(:coat, animal => animal.place.y < 21) > 280
  expect world.mean(:coat, animal => animal.place.y > 30) < 230
}

test "animals in a dried valley grow thrifty" {
  set_time_limit(120s)
  var world = World(1)
  world.set_climate(Climate { valleys: [-60; 3] })
  dead = world.run(60)
  expect dead.any(animal => animal.death is :thirst)
  expect world.mean(:thrift, animal => world.land.weather(animal.place).moisture < 20) > 230
}

test "a flood drowns those who can't reach the shore, and leaves nobody in the sea" {
  var world = World(1)
  world.set_climate(Climate { sea: 120 })
  expect world.step().dead.any(animal => animal.death is :drowning)
  expect world.creatures().any(animal => animal.activity is :wading)
  for _ in 0..50 {
    expect world.creatures().all(animal => world.land.is_dry(animal.place))
    _ = world.step()
  }
}

test "a world in which everything has died goes on turning" {
  var world = World(1)
  world.set_climate(Climate { north: -30, south: -30 })
  _ = world.run(4)
  expect world.creatures().is_empty() and world.year() == 4
}

test "left alone, the grazers give rise to berry eaters and then to hunters" {
  set_time_limit(120s)
  var world = World(4)
  expect not world.run(10).any(animal => animal.death is :hunters)
  expect world.run(60).count(animal => animal.death is :hunters) > 100
  expect world.creatures().count(animal => animal.genes.level(:diet) < 200) > 200
}
