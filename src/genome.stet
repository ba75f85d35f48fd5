// What an animal inherits, and who it can breed with. Nothing here knows about the weather, so
// inheritance can't lean toward what would be useful.
import random { Rng }

// `gain` and `cost` say what having more of it does.
pub table Gene | gain: Str                          | cost: Str {
  size         | "keeps warm and wins fights"       | "needs more food and time to grow"
  coat         | "keeps out the cold"               | "overheats and takes food to grow"
  shade        | "hides in woods and soaks up sun"  | "shows on snow and overheats"
  diet         | "digests berries and then meat"    | "loses grass and then berries"
  legs         | "outruns hunters and catches prey" | "burns more energy"
  thrift       | "needs less water"                 | "gets less from its food"
  wariness     | "sees hunters coming"              | "gets less from each meal"
  herding      | "is safer in company"              | "has to jostle for food"
  roaming      | "searches more ground"             | "burns more energy"
}

pub const gene_count = 9
pub const max_level = 1000
pub type Level = Int where 0 <= it <= max_level

pub data Genome {
  // One for each Gene, in order.
  levels: [Level; gene_count],
  // The 64 notes of its courtship song. They don't affect survival, so they drift freely.
  song: u64,
}

pub fn Genome.level(self, gene: Gene) -> Level { @levels[Int(gene)] }

pub fn Genome.with_level(self, gene: Gene, level: Level) -> Genome {
  var changed = self
  changed.levels[Int(gene)] = level
  changed
}

// The small grazer that every island starts with.
pub const first_grazer = Genome { levels: [200, 200, 450, 100, 250, 150, 200, 300, 300], song: 0 }

const max_mutation = 40
const births_per_mutation = 3
const births_per_new_note = 2

// No gene is more than 4% of its range from what one of the parents had.
pub spec fn takes_after(child: Genome, mother: Genome, father: Genome) -> Bool {
  every i in 0..gene_count {
    (child.levels[i] - mother.levels[i]).abs() <= 40
      or (child.levels[i] - father.levels[i]).abs() <= 40
  }
}

// Each gene comes from one parent or the other, and may then mutate a little either way.
pub fn inherit(mother: Genome, father: Genome, edit rng: Rng) -> Genome {
  claim takes_after(result, mother, father)

  var levels = mother.levels
  for i in 0..gene_count {
    parent = if rng.below(2) == 0 { mother } else { father }
    levels[i] = mutated(parent.levels[i], edit rng)
  }

  from_mother = rng.next()
  var song = (mother.song & from_mother) | (father.song & ~from_mother)
  if rng.below(births_per_new_note) == 0 { song ^= u64(1) << rng.below(64) }
  Genome { levels, song }
}

// A mutation that would leave the gene's range stops at its end.
fn mutated(level: Level, edit rng: Rng) -> Level {
  claim (result - level).abs() <= max_mutation

  if rng.below(births_per_mutation) != 0 { return level }
  (level + rng.between(-max_mutation, max_mutation)).clamp(0, max_level)
}

// Two animals can breed if they're no further apart than this.
pub const breeding_limit = 1500

const distance_per_note = 100

// How far apart two animals have drifted, in body, habits and song. Diet counts most, since
// animals that eat differently also smell and court differently.
pub fn distance(a: Genome, b: Genome) -> Int {
  var total = (a.song ^ b.song).count_ones() * distance_per_note
  for i in 0..gene_count { total += (a.levels[i] - b.levels[i]).abs() / 2 }
  total + (a.level(:diet) - b.level(:diet)).abs()
}

pub fn can_breed(a: Genome, b: Genome) -> Bool { distance(a, b) <= breeding_limit }

// The typical member of a group: its mean in each gene, and the notes that most of it sings.
pub fn average(genomes: [Genome]) -> Genome {
  require not genomes.is_empty()

  var typical = Genome { levels: [0; gene_count], song: 0 }
  for i in 0..gene_count {
    typical.levels[i] = genomes.sum(each => each.levels[i]) / genomes.size
  }

  for note in 0..64 {
    bit = u64(1) << note
    if genomes.count(each => (each.song & bit) != 0) * 2 > genomes.size { typical.song |= bit }
  }

  typical
}
