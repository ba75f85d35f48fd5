// Compares what became of the species in two timelines.
import ./creature { SpeciesId, Step }
import ./instant
import ./timelines { Timeline }
import ./tree { Tree }
import ./world { start_of, year_of }

// The year that a species died in, in each of the two timelines, or none if it's alive there.
pub data Fates { species: SpeciesId, died_in: (Size?, Size?) }

pub fn Fates.differ(self) -> Bool { @died_in.0 != @died_in.1 }

pub data Comparison {
  parted_in: Size,
  // The earlier of their two dates.
  as_of: Step,
  // For each species that was alive when they parted. Those that differ come first.
  fates: List<Fates>,
  // A species that arose since is in only one timeline, even if the other has one of that name.
  later_species: (Size, Size),
}

pub fn compare(a: Timeline, b: Timeline) -> Comparison {
  parted_in = timelines.parting_year(a, b)
  as_of = min(a.world.now, b.world.now)
  shared = a.world.tree.as_of(instant.in_step(start_of(parted_in)))
  until = instant.after_step(as_of)
  (tree_a, tree_b) = (a.world.tree.as_of(until), b.world.tree.as_of(until))
  fates = shared.living()
    .map(species => Fates {
      species,
      died_in: (died_in(tree_a, species), died_in(tree_b, species)),
    })
    .sorted_by(each => not each.differ())
  count = shared.species.size
  Comparison {
    parted_in,
    as_of,
    fates,
    later_species: (tree_a.species.size - count, tree_b.species.size - count),
  }
}

fn died_in(tree: Tree, id: SpeciesId) -> Size? { year_of(try tree.species[id].ending?.step) }
