// Words what has just happened on the island, for a notice.
import ./creature { SpeciesId }
import ./world { World, year_of }

pub fn birth(world: World, id: SpeciesId) -> Text {
  origin = world.tree.species[id].origin
  parent = origin.parent else panic("a new species has a parent")
  "Year {year_of(origin.step)}: the {origin.name} has branched off from the {world.tree.name(parent)}."
}

pub fn extinction(world: World, id: SpeciesId) -> Text {
  death = "last {world.tree.name(id)} has died."

  // A dead island is paused, so the top row has the year, and there's no room for it here.
  if world.is_dead() { return "The {death}" }
  ending = world.tree.species[id].ending else panic("it has died out")
  "Year {year_of(ending.step)}: the {death}"
}

// What to do about a dead island. It's none if anything is alive.
pub fn way_back(world: World) -> Text? {
  if world.is_dead() { "Press b to go back." } else { none }
}

// For a world that has just been resumed, and is paused.
pub fn how_to_go_on(world: World, if_alive: Str = "Press space to carry on.") -> Text {
  way_back(world) else if_alive
}
