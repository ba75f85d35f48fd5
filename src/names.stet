// Makes up names for species, such as "Shaggy Pipkin". The first word says what sets it apart from
// its parent. It keeps its parent's second word, unless it eats something else or that name is
// taken.
import random { Rng }
import ./body
import ./genome { Gene, Genome }
import ./tree { Origin, Tree }

const openings = [
  "Bram", "Cob", "Dun", "Fen", "Grib", "Hob", "Jer", "Kip", "Lol", "Mun",
  "Nib", "Os", "Pip", "Quol", "Rum", "Snit", "Tam", "Vor", "Wim", "Yar",
]

const middles = ["a", "e", "i", "o", "le", "er"]

const closings = [
  "bit", "bok", "dle", "et", "kin", "ling", "ock", "pa", "rel", "ster", "ule", "wick",
]

// The words for having less of a gene than the parent, and for having more.
table adjectives(gene: Gene) -> (Str, Str) {
  :size     => ("Dwarf", "Great")
  :coat     => ("Sleek", "Shaggy")
  :shade    => ("Pale", "Dusky")
  :diet     => ("Gentle", "Keen")
  :legs     => ("Plodding", "Swift")
  :thrift   => ("Marsh", "Desert")
  :wariness => ("Bold", "Shy")
  :herding  => ("Lone", "Flocking")
  :roaming  => ("Homely", "Roving")
}

fn noun(edit rng: Rng, extra_syllables: Int) -> Text {
  var word: Text = openings[rng.below(openings.size)]
  for _ in 0..extra_syllables { word.add(middles[rng.below(middles.size)]) }
  word + closings[rng.below(closings.size)]
}

pub fn first(edit rng: Rng) -> Text { "Meadow {noun(edit rng, 0)}" }

// Returns a name that no species in the tree has. `relatives` is the parent species as it is now.
pub fn offshoot(
  tree: Tree,
  parent: Origin,
  relatives: Genome,
  genes: Genome,
  edit rng: Rng,
) -> Text {
  words = Gene.all
    .sorted_by(gene => -(genes.level(gene) - relatives.level(gene)).abs())
    .map(gene => {
      (less, more) = adjectives(gene)
      if genes.level(gene) < relatives.level(gene) { less } else { more }
    })

  var family: Text = parent.name.cut(' ').1 else panic("a name has two words"), attempts = 0
  if body.staple(genes) != body.staple(relatives) { family = noun(edit rng, 0) }
  loop {
    for word in words.first_items(3) {
      name = "{word} {family}"
      if not tree.species.any(each => each.origin.name == name) { return name }
    }

    attempts += 1
    family = noun(edit rng, attempts / 8)
  }
}
