import crc
import ./testing/running { run_years }
import ./tree { Origin }

test "a living species' story says how many there are" {
  expect of_species(World(1), 0) == [
    "A small grazer: 400 alive, and 400 at its peak.",
    "Year 0: the island was stocked with it.",
  ]
}

test "an extinct species' story has the climate when it ended, and not today's" {
  var world = World(1)
  world.set_climate(Climate { sea: 10 })
  _ = run_years(edit world, 27)
  world.set_climate(Climate { sea: 10, north: -30, south: -30 })
  _ = run_years(edit world, 2)
  world.set_climate(Climate { north: 9 })
  [headline, _, death, weather, toll] = of_species(world, 0) else panic("it has five lines")
  expect headline.starts_with("An extinct small grazer")
    and death.starts_with("Year 27: the last one froze")
  expect weather
    == "Climate then: north -30°C, south -30°C, sea +10 m. Change since year 27: north -30°C, south -30°C."
  expect toll.starts_with("Last 30 deaths: cold ")
}

test "each species' last deaths are those of its own members" {
  set_time_limit(120s)
  var world = World(3), deaths = Map<SpeciesId, List<Cause>>()
  world.set_climate(Climate { sea: 70 })
  while world.year() < 300 {
    for animal in world.step().dead {
      deaths.get_or_insert(animal.species, []).push(animal.death else panic("it died"))
    }

    // This is checked at every step, to see each species while it has had fewer than 30 too.
    for id, record in world.chronicle.records {
      expect record.last_deaths == deaths.get_or_insert(id, []).last_items(30)
    }
  }

  expect world.tree.species.size > 2
  for id in 0..world.tree.species.size {
    latest = deaths[id].last_items(30)
    toll = of_species(world, id).last() else panic("it has a story")
    expect toll.starts_with("Last {latest.size} death")
    for cause in Cause.all {
      count = latest.count(each => each == cause)
      expect [",", "."].any(end => toll.contains(" {cause.title} {count}{end}")) == (count > 0)
    }
  }
}

test "a species that was wiped out says so, and how many were alive" {
  var world = World(1)
  _ = world.wipe_out(0)
  expect of_species(world, 0) == [
    "An extinct small grazer, once 400 strong.",
    "Year 0: the island was stocked with it.",
    "Year 0: you wiped out the last 400.",
    "Climate then: untouched. It had never changed.",
    "Last 30 deaths: you 30.",
  ]
}

test "a few that are wiped out count beside the deaths before them" {
  var world = World(1)
  world.set_climate(Climate { north: -30, south: -30 })
  while world.creatures().size >= 15 { _ = world.step() }
  count = world.wipe_out(0).size
  expect of_species(world, 0)[4] == "Last 30 deaths: cold {30 - count}, you {count}."
  ending = world.tree.species[0].ending else panic("it was wiped out")
  expect last_death(world, Ending { ..ending, victims: 1 }).ends_with("you wiped out the last one.")
}

test "a species that has grown since it was counted was once as strong as when it was wiped out" {
  var world = World(1)
  while world.creatures().size <= world.chronicle.records[0].peak { _ = world.step() }
  count = world.wipe_out(0).size
  expect of_species(world, 0)[0].ends_with("once {count} strong.")
}

test "a wiped-out species' climate has the dials that were turned just before, and not just after" {
  var world = World(1)
  _ = run_years(edit world, 1)
  world.set_climate(Climate { north: -3 })
  _ = world.wipe_out(0)
  world.set_climate(each(Climate { north: -3 }, Climate {}, Climate { sea: 10 }))
  expect of_species(world, 0)[3] == "Climate then: north -3°C. Change since year 1: north -3°C."
}

test "a climate that was steady is called so" {
  var world = World(1)
  ending = Ending {
    step: 2400,
    climate: Climate {},
    cause: :hunger,
    place: world.creatures()[0].place,
    weather: world.land.weather(world.creatures()[0].place),
  }

  expect climate_trend(world, ending) == "It had never changed."
  world.set_climate(Climate { sea: 10 })
  expect climate_trend(world, ending) == "It had been steady since year 0."
  _ = run_years(edit world, 1)
  world.set_climate(Climate {})
  expect climate_trend(world, Ending { ..ending, step: 48 })
    == "It had swung and come back since year 0."
}

test "kinship names the nearest shared ancestor, and the year when the first line left it" {
  root = World(1).tree.species[0].origin
  var tree = Tree(Origin { ..root, name: "A" })
  for (name, parent, year) in [("B", 0, 10), ("C", 1, 20), ("D", 1, 30), ("E", 2, 40)] {
    _ = tree.branch(Origin { ..root, name, parent, step: year * body.steps_per_year })
  }

  expect of_kinship(tree, 4, 0) == "The E descends from the A. Their lines parted in year 10."
  expect of_kinship(tree, 2, 4) == "The E descends from the C. Their lines parted in year 40."
  expect of_kinship(tree, 3, 2)
    == "They're sisters: both split from the B. Their lines parted in year 20."
  expect of_kinship(tree, 3, 4)
    == "They're cousins: both descend from the B. Their lines parted in year 20."
}

test "island 2's stories name the regions that had the most founders" {
  set_time_limit(300s)
  var world = World(2), told = Map<Text, Text>(), history = ""
  _ = run_years(edit world, 330)
  for id, species in world.tree.species {
    origin = species.origin
    told[origin.name] = of_species(world, id)[1]
    history.add(
      "{origin.name} {origin.parent else -1} {origin.step} {species.ending?.step else -1};"
    )
  }

  // The names, parents and dates are those from when stories named the middle of the range.
  expect crc.crc32(0, history) == 638211651
  expect told["Flocking Cobbit"] == "Year 319: split from the Keen Cobbit, in the south."
  expect told["Homely Cobbit"] == "Year 266: split from the Keen Cobbit, in the south."
  expect told["Keen Cobbit"] == "Year 70: split from the Meadow Hobdle, in the north."
}
