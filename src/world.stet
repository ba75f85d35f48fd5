// The whole simulation, as one value. A step reads nothing else, so what happens next depends only
// on this value and on the dials that are turned.
import random
import ./body
import ./climate { Climate }
import ./creature { Creature, Step }
import ./food { Larder }
import ./genome
import ./grid
import ./land { Land }
import ./life { Wildlife }

pub type World {
  pub readonly seed: Int,
  pub readonly now: Step = 0,
  pub readonly land: Land,
  pub readonly wildlife: Wildlife,
}

const founder_count = 400

// Returns an island that's stocked with small grazers, which differ only slightly.
pub fn World.new(seed: Int) -> World uses nothing {
  var rng = random.new(seed)
  land = Land(edit rng)
  stock = genome.Genome { ..genome.first_grazer, song: rng.next() }
  var creatures = List<Creature>()
  while creatures.size < founder_count {
    place = grid.place_at(rng.below(grid.area))
    if not land.is_dry(place) { continue }
    creatures.push(Creature.founder(creatures.size, genome.inherit(stock, stock, edit rng), place))
  }

  wildlife = Wildlife { creatures, larder: Larder(land), rng, next_id: founder_count }
  World { seed, land, wildlife }
}

pub fn World.creatures(self) -> [Creature] { @wildlife.creatures }

pub fn year_of(step: Step) -> Size { step / body.steps_per_year }

pub fn World.year(self) -> Size { year_of(@now) }

pub fn World.set_climate(edit self, climate: Climate) { @land.climate = climate }

// What happened in one step.
pub data Events { dead: List<Creature> }

pub fn World.step(edit self) -> Events uses nothing {
  @now += 1
  Events { dead: @wildlife.live(@land, @now) }
}
