import ./genome { Gene }
import ./testing/running { run_years }

fn World.mean(self, gene: Gene, lives_there: fn(Creature) -> Bool) -> Int {
  genome.average(@creatures().filter(lives_there).map(animal => animal.genes)).level(gene)
}

test "an island starts with small grazers that can all breed with each other" (seed: Int) {
  founders = World(seed).creatures().map(animal => animal.genes)
  expect founders.all(genes => genes.level(:size) < 250 and genes.level(:diet) < 150)
  expect founders.all(genes => genome.can_breed(genes, founders[0]))
}

test "animals keep their genes for life, and get them from their parents" {
  var world = World(1), births = 0
  world.set_climate(Climate { north: -12, valleys: [-60, 0, 0] })
  var known = Map.of(world.creatures(), animal => (animal.id, animal.genes))
  for _ in 0..3 * body.steps_per_year {
    _ = world.step()
    for animal in world.creatures() {
      expect known.get_or_insert(animal.id, animal.genes) == animal.genes
      if animal.born != world.now { continue }
      (mother, father) = animal.parents else panic("a child has parents")
      births += 1
      expect mother != father and genome.can_breed(known[mother], known[father])
      for gene in Gene.all {
        expect [mother, father].any(
          id => (known[id].level(gene) - animal.genes.level(gene)).abs() <= 40
        )
      }
    }
  }

  expect births > 500
}

test "coats thicken in a cold north, and not in the mild south" {
  set_time_limit(120s)
  var world = World(1)
  world.set_climate(Climate { north: -9 })
  dead = run_years(edit world, 30)
  expect dead.any(animal => animal.death is :cold)
  expect world.mean(:coat, animal => animal.place.y < 21) > 280
  expect world.mean(:coat, animal => animal.place.y > 30) < 230
}

test "animals in a dried valley grow thrifty" {
  set_time_limit(120s)
  var world = World(1)
  world.set_climate(Climate { valleys: [-60; 3] })
  dead = run_years(edit world, 60)
  expect dead.any(animal => animal.death is :thirst)
  expect world.mean(:thrift, animal => world.land.weather(animal.place).moisture < 20) > 230
}

test "a flood drowns those who can't reach the shore, and leaves nobody in the sea" {
  var world = World(1)
  world.set_climate(Climate { sea: 120 })
  expect world.step().dead.any(animal => animal.death is :drowning)
  expect world.creatures().any(animal => animal.activity is :wading)
  for _ in 0..50 {
    expect world.creatures().all(animal => world.land.is_dry(animal.place))
    _ = world.step()
  }
}

test "a flood drowns nobody who's within three places of a shore" {
  var world = World(1)
  world.set_climate(Climate { sea: 120 })
  places = List.filled_by(grid.area, index => grid.place_at(index))
  for animal in world.step().dead.filter(animal => animal.death is :drowning) {
    expect not places.any(place => place.steps_to(animal.place) <= 3 and world.land.is_dry(place))
  }
}

// Numbers the patches of dry land, so that two places have the same number if they're joined.
fn patches_of(land: Land) -> Map<grid.Place, Int> {
  var patches = Map<grid.Place, Int>()
  for index in 0..grid.area {
    var pending: List<grid.Place> = [grid.place_at(index)]
    while pending.pop() is some(place) {
      if not land.is_dry(place) or patches.has(place) { continue }
      patches[place] = index
      pending.append(grid.directions.filter_map(((east, south)) => place.offset(east, south)))
    }
  }

  patches
}

test "no animal crosses even the narrowest water to feed, court, hunt or flee" {
  set_time_limit(120s)
  var world = World(4)
  expect run_years(edit world, 70).any(animal => animal.death is :hunters)
  for sea in 10..=100 by 10 {
    world.set_climate(Climate { sea })
    _ = world.step()
    patches = patches_of(world.land)
    var homes = Map<Size, Int>()
    for _ in 0..3 * body.steps_per_year {
      for animal in world.creatures() {
        expect homes.get_or_insert(animal.id, patches[animal.place]) == patches[animal.place]
      }

      _ = world.step()
    }
  }
}

test "a world in which everything has died goes on turning" {
  var world = World(1)
  world.set_climate(Climate { north: -30, south: -30 })
  _ = run_years(edit world, 4)
  expect world.creatures().is_empty() and world.year() == 4
  ending = world.tree.species[0].ending else panic("it died out")
  expect ending.cause is :cold and ending.climate.north == -30 and ending.weather.temperature < 0
}

test "left alone, the grazers give rise to berry eaters and then to hunters" {
  set_time_limit(120s)
  var world = World(4)
  expect not run_years(edit world, 10).any(animal => animal.death is :hunters)
  expect run_years(edit world, 60).count(animal => animal.death is :hunters) > 100
  expect world.creatures().count(animal => animal.genes.level(:diet) < 200) > 200
}

// Lists the species on each highland. The straits wind, so this keeps well clear of them.
fn residents(world: World) -> List<List<SpeciesId>> {
  north = world.creatures().filter(animal => animal.place.y < 21)
  southwest = world.creatures().filter(animal => animal.place.y > 31 and animal.place.x < 42)
  southeast = world.creatures().filter(animal => animal.place.y > 31 and animal.place.x > 54)
  [north, southwest, southeast].map(group => Set.of(group.map(animal => animal.species)).keys())
}

fn is_any_species_shared(world: World) -> Bool {
  all = residents(world).flat_map(species => species)
  Set.of(all).size < all.size
}

test "a split island grows a species on each side, and the tree matches every animal's pedigree" {
  set_time_limit(120s)
  var world = World(3)
  world.set_climate(Climate { sea: 60 })

  // This is kept apart from the tree: the species that each animal is in, or was in when it died.
  var species_of = Map.of(world.creatures(), animal => (animal.id, animal.species))
  while is_any_species_shared(world) {
    expect world.year() < 400
    events = world.step()
    for animal in world.creatures() {
      if animal.born == world.now and animal.parents is some((mother, father)) {
        expect species_of[mother] == species_of[father]
        species_of[animal.id] = species_of[mother]
      }
    }

    for animal in world.creatures() {
      if animal.species == species_of[animal.id] { continue }
      expect events.arisen.has(animal.species)
      expect world.tree.species[animal.species].origin.parent == species_of[animal.id]
      species_of[animal.id] = animal.species
    }

    for id in 0..world.tree.species.size {
      expect world.tree.is_living(id) == world.creatures().any(animal => animal.species == id)
    }
  }

  expect world.year() > 40
  expect residents(world).all(species => not species.is_empty())
}

// Counts the groups of 20 or more that chains of possible mates link, in the plainest way.
fn population_count(animals: [Creature]) -> Int {
  var left = animals.map(animal => animal.genes), count = 0
  while left.pop() is some(first) {
    var pending: List<genome.Genome> = [first], size = 0
    while pending.pop() is some(genes) {
      size += 1
      pending.append(left.filter(other => genome.can_breed(genes, other)))
      left.retain(other => not genome.can_breed(genes, other))
    }

    if size >= 20 { count += 1 }
  }

  count
}

data Line { parent: SpeciesId?, began: Step, ended: (Step, Climate)? = none }

// A naturalist's own family tree, which is worked out from the animals and never from the world's.
data Notebook { species_of: Map<Size, SpeciesId>, lines: List<Line> }

fn Notebook.observe(edit self, animals: [Creature], now: Step, climate: Climate) {
  // Births come before splits, which leave out a parent that has just died.
  for animal in animals {
    if animal.born == now and animal.parents is some((mother, father)) {
      expect not @species_of.has(animal.id) and @species_of[mother] == @species_of[father]
      @species_of[animal.id] = @species_of[mother]
    }
  }

  var arisen = Map<SpeciesId, Line>()
  for animal in animals {
    parent = @species_of[animal.id]
    if animal.species == parent { continue }
    expect arisen.get_or_insert(animal.species, Line { parent, began: now }).parent == parent
    @species_of[animal.id] = animal.species
  }

  for id in arisen.keys().sorted() {
    expect id == @lines.size
    @lines.push(arisen[id])
  }

  for id in 0..@lines.size {
    is_seen = animals.any(animal => animal.species == id)
    expect @lines[id].ended is none or not is_seen
    if @lines[id].ended is none and not is_seen { @lines[id].ended = (now, climate) }
  }
}

// Takes a step, and compares the tree and the step's news with the notebook.
fn World.step_watched(edit self, edit notebook: Notebook) {
  events = @step()
  notebook.observe(@creatures(), @now, @land.climate)
  expect notebook.lines == @tree.species.map(each => Line {
    parent: each.origin.parent,
    began: each.origin.step,
    ended: each.ending.map(ending => (ending.step, ending.climate)),
  })

  for id, line in notebook.lines {
    expect events.arisen.has(id) == (line.began == @now)
    expect events.ended.has(id) == (line.ended == (@now, @land.climate))

    // At the end of a year, any species that was due to split has done so.
    has_split = events.arisen.any(child => notebook.lines[child].parent == id)
    if @now % 24 == 0 and not has_split { expect population_count(@members(id)) < 2 }
  }

  expect @now % 24 == 0 or events.arisen.is_empty()
}

test "the tree matches the pedigrees as lines branch, meet again, outlive their parents and die" {
  set_time_limit(300s)
  var world = World(each(1, 2, 4))
  var notebook = Notebook {
    species_of: Map.of(world.creatures(), animal => (animal.id, animal.species)),
    lines: [Line { parent: none, began: 0 }],
  }

  // The island is split until a branch has had a branch of its own.
  world.set_climate(Climate { sea: 70 })
  while not notebook.lines.any(line => line.parent is some(parent) and parent > 0) {
    expect world.year() < 600
    world.step_watched(edit notebook)
  }

  // Then the cousins compete, until a living line has lost its parent.
  world.set_climate(Climate { sea: 20, north: -9 })
  while not notebook.lines.any(line => {
    line.ended is none and line.parent is some(parent) and notebook.lines[parent].ended is not none
  }) {
    expect world.year() < 900
    world.step_watched(edit notebook)
  }

  world.set_climate(Climate { north: -30, south: -30 })
  for _ in 0..5 * body.steps_per_year { world.step_watched(edit notebook) }
  expect notebook.lines.all(line => line.ended is not none)
}

test "wiping out a species kills just its members, and only its end is put down to that" {
  set_time_limit(120s)
  var island = World(4)
  island.set_climate(Climate { sea: 60 })
  while island.tree.living().size < 3 { _ = island.step() }
  for id in island.tree.living() {
    var world = copy island
    dead = world.wipe_out(id)
    expect dead == island.members(id).map(animal => {
      var victim = copy animal
      victim.death = :wiped_out
      victim
    })

    others = island.creatures().filter(animal => animal.species != id)
    is_rest_same = world.wildlife == Wildlife { ..island.wildlife, creatures: others }
      and world.land == island.land
    expect is_rest_same and world.tree.living() == island.tree.living().filter(each => each != id)

    // The cold takes the rest.
    world.set_climate(Climate { north: -30, south: -30 })
    _ = run_years(edit world, 5)
    for other, species in world.tree.species {
      ending = species.ending else panic("nothing is left alive")
      expect (ending.cause is :wiped_out) == (other == id)
      expect world.chronicle.records[other].last_deaths.has(:wiped_out) == (other == id)
    }
  }
}

test "each year's census counts every animal once by species and once by region" {
  var world = World(1)
  _ = run_years(edit world, 3)
  expect world.chronicle.censuses.map(census => census.year) == [0, 1, 2, 3]
  tallies = world.chronicle.censuses[3].tallies
  expect tallies[0].group == :species(0) and tallies[0].population == world.creatures().size
  expect tallies[0].typical.level(:coat) == world.mean(:coat, _ => true)
  expect tallies[1..].sum(tally => tally.population) == world.creatures().size
  expect world.chronicle.records[0].last_deaths.size == 30
}

test "a saved world is refused if its tree doesn't match its animals" {
  world = World(1)
  var creatures = copy world.wildlife.creatures
  fault = each("none", "no members", "unknown species", "dead", "twins")
  match fault {
    "no members" => creatures.clear()
    "unknown species" => creatures[0].join_species(1)
    "dead" => creatures[0].death = :cold
    "twins" => creatures[1] = creatures[0]
    else => {}
  }

  saved = bytes.encode(World { ..world, wildlife: Wildlife { ..world.wildlife, creatures } })
  expect (bytes.try_decode<World>(saved) is not none) == (fault == "none")
}

test "a world goes back to the very one that it was, across splits, extinctions and thinned charts" {
  set_time_limit(300s)
  var world = World(4), snapshots: List<Frozen<Snapshot>> = [Frozen.of(world.snapshot(none))]
  var seen = List<World>()
  while world.year() < 260 {
    if world.now % (43 * 24) == 0 { seen.push(world) }

    // The dials are turned in every season, and at the start of a snapshot's year and of a seen
    // one.
    if world.now % 100 == 0 or world.year() == 86 {
      world.set_climate(Climate { sea: 70, north: -3 * (world.now % 3) })
    }

    // This wipes out some species that were alive in the earlier snapshots.
    if world.year() == 205 { world.set_climate(Climate { sea: 70, north: -30 }) }
    _ = world.step()
    if world.now % (10 * 24) == 0 { snapshots.push(Frozen.of(world.snapshot(world.year() - 10))) }
  }

  expect world.tree.species.any(each => each.ending is some(ending) and ending.step > 200 * 24)
  expect world.chronicle.censuses.size < 260 and seen.size == 7
  for earlier in seen {
    is_same = world.as_of(earlier.year(), snapshots[..earlier.year() / 10 + 1]) == earlier
    expect is_same
  }
}

test "going back keeps the place that an older version gave a split" {
  set_time_limit(120s)
  var world = World(2)
  _ = run_years(edit world, 59)
  snapshots = [Frozen.of(world.snapshot(none))]
  _ = run_years(edit world, 2)
  [first, second] = world.tree.species else panic("it has split in year 60")
  var tree = Tree(first.origin)
  _ = tree.branch(Origin { ..second.origin, place: grid.place_at(0) })
  older = World { ..world, tree }
  is_as_it_was = older.as_of(61, snapshots) == older
  expect is_as_it_was
}
