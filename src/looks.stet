// What animals and species look like.
import extra/tui { Frame, Style }
import ./body
import ./creature { SpeciesId }
import ./genome { Gene, Genome }
import ./hunting
import ./land { Region }
import ./paint { Rgb, rgb }
import ./tree { Tree, badge_count }

// These all stand out from grass, woods and sand.
const badge_colors: [Rgb; badge_count] = [
  rgb(255, 248, 220),
  rgb(255, 110, 100),
  rgb(110, 230, 255),
  rgb(255, 220, 50),
  rgb(255, 130, 240),
  rgb(170, 255, 120),
  rgb(255, 165, 60),
  rgb(175, 165, 255),
  rgb(90, 255, 205),
  rgb(255, 190, 195),
  rgb(110, 175, 255),
  rgb(220, 120, 255),
]

pub fn color(tree: Tree, id: SpeciesId) -> Rgb { badge_colors[tree.species[id].origin.badge] }

pub fn style(tree: Tree, id: SpeciesId) -> Style { Style { color: color(tree, id).color() } }

pub fn region_style(region: Region) -> Style {
  Style { color: badge_colors[[2, 3, 5, 4, 1][Int(region)]].color() }
}

// By its position in the list of timelines.
pub fn timeline_style(position: Size) -> Style { Style { color: badge_colors[position].color() } }

// An animal's mark on the map. Its shape shows what it eats, and it's larger for a larger body.
pub fn mark(genes: Genome, is_adult: Bool = true) -> Str {
  is_large = is_adult and genes.level(:size) >= 300
  match body.staple(genes) {
    :grass => if is_large { "●" } else if is_adult { "•" } else { "·" }
    :berries => if is_large { "■" } else { "▪" }
    :meat => if is_large { "▲" } else { "▴" }
  }
}

// Sums up a way of life, as in "small grazer".
pub fn kind(genes: Genome) -> Text {
  build = match genes.level(:size) {
    0..=119 => "tiny"
    120..=299 => "small"
    300..=599 => "sturdy"
    else => "giant"
  }

  eater = match body.staple(genes) {
    :grass => "grazer"
    :berries => if hunting.is_hunter(genes) { "omnivore" } else { "forager" }
    :meat => "hunter"
  }

  "{build} {eater}"
}

pub const portrait_rows = 5

// Draws an animal in text, at most 18 columns wide. Each part shows a gene: length and depth for
// size, the back for coat, the flank for shade, the face for diet, a hump for thrift, ears for
// wariness and the tail for herding.
pub fn portrait(genes: Genome) -> List<Text> {
  length = 4 + genes.level(:size) / 150
  fur = pick(genes, :coat, ["_", "~", "w", "W"])
  hump = pick(genes, :thrift, [fur, "^", "∩"])
  back = fur.repeat(length / 2) + hump + fur.repeat(length - length / 2 - 1)
  flank = pick(genes, :shade, [" ", "░", "▒", "▓"]).repeat(length)
  tail = pick(genes, :herding, [" ~", " @", "\\_"])
  ears = pick(genes, :wariness, [" ._. ", " n_n ", "/\\_/\\", "(\\_/)", "(|_|)"])
  (face, jaw) = match body.staple(genes) {
    :grass => ("(o.o)", "")
    :berries => ("(ouo)", "")
    :meat => ("(òwó)", "v v")
  }

  belly = pick(genes, :coat, [" ", " ", "'", "\""]).repeat(length - 4)
  var rows: List<Text> = ["   {back}{ears}", "{tail}({flank}{face}"]
  if genes.level(:size) >= 300 { rows.push("  ({flank}){jaw}") }
  if genes.level(:legs) >= 350 { rows.push("   ||{belly}||") }
  feet = pick(genes, :legs, ["uu", "ll", "/\\"])
  rows.push("   {feet}{" ".repeat(length - 4)}{feet}")
  List.filled(portrait_rows - rows.size, Text()) + rows
}

// Picks the part for a gene's level, from parts that cover its range evenly.
fn pick(genes: Genome, gene: Gene, parts: [Str]) -> Str {
  parts[genes.level(gene) * parts.size / (genome.max_level + 1)]
}

pub fn draw_portrait(edit frame: Frame, column: Int, row: Int, genes: Genome, fur: Style) {
  for index, line in portrait(genes) { frame.put(column, row + index, line, fur) }
}

// Levels are shown from 0 to 100.
pub fn score_of_level(level: Int) -> Int { level / 10 }

pub fn score(genes: Genome, gene: Gene) -> Int { score_of_level(genes.level(gene)) }

test "the first grazer is small and plain, and a hunter of the snows isn't" {
  expect portrait(genome.first_grazer) == ["", "", "   _____ ._. ", " ~(░░░░░(o.o)", "   uu uu"]
  hunter = Genome { levels: [700, 900, 100, 950, 700, 0, 500, 900, 0], song: 0 }
  expect portrait(hunter)[1] == "\\_(        (òwó)" and kind(hunter) == "giant hunter"
}

test "every portrait fits its box" (genes: Genome) {
  expect portrait(genes).size == portrait_rows
  expect portrait(genes).all(line => tui.display_width(line) <= 18)
}
