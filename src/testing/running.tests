// Runs a world on. Unlike `Timelines.run`, these carry on after the island has died.
import ../body
import ../creature { Creature }
import ../timelines { Timelines }
import ../world { World, start_of }

// Returns everyone who died.
pub fn run_years(edit world: World, years: Int) -> List<Creature> {
  var dead = List<Creature>()
  for _ in 0..years * body.steps_per_year { dead.append(world.step().dead) }
  dead
}

pub fn run_steps(edit timelines: Timelines, steps: Int) {
  for _ in 0..steps { _ = timelines.run(1) }
}

// Stops at the start of the year.
pub fn run_to_year(edit timelines: Timelines, year: Size) {
  run_steps(edit timelines, start_of(year) - timelines.world().now)
}
