// What an animal inherits, and who it can breed with. Nothing here knows about the weather, so
// inheritance can't lean toward what would be useful.
import random { Rng }

// `gain` and `cost` say what having more of it does.
pub table Gene | gain: Str                          | cost: Str {
  size         | "keeps warm and wins fights"       | "needs more food and time to grow"
  coat         | "keeps out the cold"               | "overheats and takes food to grow"
  shade        | "hides in woods and soaks up sun"  | "shows on snow and overheats"
  diet         | "digests berries and then meat"    | "loses grass and then berries"
  legs         | "outruns hunters and catches prey" | "burns more energy"
  thrift       | "needs less water"                 | "gets less from its food"
  wariness     | "sees hunters coming"              | "gets less from each meal"
  herding      | "is safer in company"              | "has to jostle for food"
  roaming      | "searches more ground"             | "burns more energy"
}

pub const gene_count = 9
pub const max_level = 1000
pub type Level = Int where 0 <= it <= max_level

pub data Genome {
  // One for each Gene, in order.
  levels: [Level; gene_count],
  // The 64 notes of its courtship song. They don't affect survival, so they drift freely.
  song: u64,
}

pub fn Genome.level(self, gene: Gene) -> Level { @levels[Int(gene)] }

pub fn Genome.with_level(self, gene: Gene, level: Level) -> Genome {
  var changed = self
  changed.levels[Int(gene)] = level
  changed
}

// The small grazer that every island starts with.
pub const first_grazer = Genome { levels: [200, 200, 450, 100, 250, 150, 200, 300, 300], song: 0 }

const max_mutation = 40
const births_per_mutation = 3
const births_per_new_note = 2

// At most one note of its song is one that neither parent sang, and no gene is more than 4% of its
// range from what one of them had.
pub spec fn takes_after(child: Genome, mother: Genome, father: Genome) -> Bool {
  opaque

  new_notes = (child.song ^ mother.song) & (child.song ^ father.song)
  new_notes.count_ones() <= 1 and every i in 0..gene_count {
    (child.levels[i] - mother.levels[i]).abs() <= 40
      or (child.levels[i] - father.levels[i]).abs() <= 40
  }
}

// Each gene comes from one parent or the other, and may then mutate a little either way.
pub fn inherit(mother: Genome, father: Genome, edit rng: Rng) -> Genome {
  claim takes_after(result, mother, father)

  var levels = mother.levels
  for i in 0..gene_count {
    parent = if rng.below(2) == 0 { mother } else { father }
    levels[i] = mutated(parent.levels[i], edit rng)
  }

  Genome { levels, song: learned_song(mother.song, father.song, edit rng) }
}

fn learned_song(mother: u64, father: u64, edit rng: Rng) -> u64 {
  claim ((result ^ mother) & (result ^ father)).count_ones() <= 1

  from_mother = rng.next()
  song = (mother & from_mother) | (father & ~from_mother)
  if rng.below(births_per_new_note) != 0 { return song }
  song ^ (u64(1) << rng.below(64))
}

// A mutation that would leave the gene's range stops at its end.
fn mutated(level: Level, edit rng: Rng) -> Level {
  claim (result - level).abs() <= max_mutation

  if rng.below(births_per_mutation) != 0 { return level }
  (level + rng.between(-max_mutation, max_mutation)).clamp(0, max_level)
}

// Two animals can breed if they're no further apart than this.
pub const breeding_limit = 1500

const distance_per_note = 100

// How far apart two animals have drifted, in body, habits and song. Diet counts most, since
// animals that eat differently also smell and court differently.
pub fn distance(a: Genome, b: Genome) -> Int {
  var total = (a.song ^ b.song).count_ones() * distance_per_note
  for i in 0..gene_count { total += (a.levels[i] - b.levels[i]).abs() / 2 }
  total + (a.level(:diet) - b.level(:diet)).abs()
}

pub fn can_breed(a: Genome, b: Genome) -> Bool {
  claim result == are_compatible(a, b)

  distance(a, b) <= breeding_limit
}

// Who can breed, as NOTES.md gives it. Claims use this, which shares no helper or constant with the
// code, so that a slip in `distance` can't change what they mean.
pub spec fn are_compatible(a: Genome, b: Genome) -> Bool {
  opaque

  notes = Int((a.song ^ b.song).count_ones())
  body = gap(a, b, :size) / 2 + gap(a, b, :coat) / 2 + gap(a, b, :shade) / 2 + gap(a, b, :legs) / 2
  gut = gap(a, b, :diet) * 3 / 2 + gap(a, b, :thrift) / 2
  habits = gap(a, b, :wariness) / 2 + gap(a, b, :herding) / 2 + gap(a, b, :roaming) / 2
  100 * notes + body + gut + habits <= 1500
}

spec fn gap(a: Genome, b: Genome, gene: Gene) -> Int {
  (a.levels[Int(gene)] - b.levels[Int(gene)]).abs()
}

pub proof fn breeding_is_mutual(a: Genome, b: Genome) {
  about are_compatible(a, b)

  claim are_compatible(a, b) == are_compatible(b, a)
}

// One birth's mutations are never enough to cut a child off from parents that have the same genes.
pub proof fn one_birth_cuts_nobody_off(child: Genome, parent: Genome) {
  require takes_after(child, parent, parent)

  claim are_compatible(child, parent)
}

// The typical member of a group: its mean in each gene, and the notes that most of it sings.
pub fn average(genomes: [Genome]) -> Genome {
  require not genomes.is_empty()

  var typical = Genome { levels: [0; gene_count], song: 0 }
  for i in 0..gene_count {
    typical.levels[i] = genomes.sum(each => each.levels[i]) / genomes.size
  }

  for note in 0..64 {
    bit = u64(1) << note
    if genomes.count(each => (each.song & bit) != 0) * 2 > genomes.size { typical.song |= bit }
  }

  typical
}
