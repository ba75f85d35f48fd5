// What animals and species look like.
import extra/tui { Style }
import ./body
import ./creature { SpeciesId }
import ./genome { Genome }
import ./hunting
import ./paint { Rgb, rgb }
import ./tree { Tree, badge_count }

// These all stand out from grass, woods and sand.
const badge_colors: [Rgb; badge_count] = [
  rgb(255, 248, 220),
  rgb(255, 110, 100),
  rgb(110, 230, 255),
  rgb(255, 220, 50),
  rgb(255, 130, 240),
  rgb(170, 255, 120),
  rgb(255, 165, 60),
  rgb(175, 165, 255),
  rgb(90, 255, 205),
  rgb(255, 190, 195),
  rgb(110, 175, 255),
  rgb(220, 120, 255),
]

pub fn color(tree: Tree, id: SpeciesId) -> Rgb { badge_colors[tree.species[id].origin.badge] }

pub fn style(tree: Tree, id: SpeciesId) -> Style { Style { color: color(tree, id).color() } }

// An animal's mark on the map. Its shape shows what it eats, and it's larger for a larger body.
pub fn mark(genes: Genome, is_adult: Bool = true) -> Str {
  is_large = is_adult and genes.level(:size) >= 300
  match body.staple(genes) {
    :grass => if is_large { "●" } else if is_adult { "•" } else { "·" }
    :berries => if is_large { "■" } else { "▪" }
    :meat => if is_large { "▲" } else { "▴" }
  }
}

// Sums up a way of life, as in "small grazer".
pub fn kind(genes: Genome) -> Text {
  build = match genes.level(:size) {
    0..=119 => "tiny"
    120..=299 => "small"
    300..=599 => "sturdy"
    else => "giant"
  }

  eater = match body.staple(genes) {
    :grass => "grazer"
    :berries => if hunting.is_hunter(genes) { "omnivore" } else { "berry eater" }
    :meat => "hunter"
  }

  "{build} {eater}"
}
