// Small, fixed pieces of a world, for the tests of any module.
import random
import ../climate { Climate }
import ../creature { SpeciesId, Step }
import ../genome { first_grazer }
import ../grid { Place }
import ../land { Land }
import ../tree { Origin }

pub const hilltop = Place { x: 48, y: 15 }

// The land of the island that has this number.
pub fn island(climate: Climate = Climate {}, seed: Int = 1) -> Land {
  var rng = random.new(seed)
  var land = Land(edit rng)
  land.climate = climate
  land
}

pub fn origin(parent: SpeciesId?, step: Step, name: Str = "Meadow Pipkin") -> Origin {
  Origin { name, parent, step, climate: Climate {}, place: hilltop, genes: first_grazer }
}
