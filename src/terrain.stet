// Makes up an island. It always has three highlands with a low valley between each two, so that a
// rising sea parts it, but their outlines differ from seed to seed.
import random { Rng }
import ./climate { Valley }
import ./grid

pub type Meters = Int where -1000 <= it <= 1000
pub type Percent = Int where 0 <= it <= 100

// What never changes about a place.
pub data Ground {
  elevation: Meters,
  // How wet it is in an untouched climate.
  moisture: Percent,
  // The nearest valley, and how much of a change in that valley's rain is felt here.
  valley: Valley,
  valley_share: Percent,
}

data Point { x: F64, y: F64 }

// Distance as the highlands see it: they're wider than they're tall.
fn Point.distance_to(self, other: Point) -> F64 {
  (((@x - other.x) / 1.7).powi(2) + (@y - other.y).powi(2)).sqrt()
}

// Smooth random bumps between -1 and 1, made by blending the corners of a coarse lattice.
type Noise { spacing: Int, corners: List<F64> }

fn Noise.new(edit rng: Rng, spacing: Int) -> Noise {
  count = (grid.width / spacing + 2) * (grid.height / spacing + 2)
  Noise { spacing, corners: List.filled_by(count, _ => rng.float() * 2.0 - 1.0) }
}

fn Noise.at(self, place: grid.Place) -> F64 {
  stride = grid.width / @spacing + 2
  first = place.y / @spacing * stride + place.x / @spacing
  across = F64(place.x % @spacing) / F64(@spacing)
  down = F64(place.y % @spacing) / F64(@spacing)
  upper = blend(@corners[first], @corners[first + 1], across)
  lower = blend(@corners[first + stride], @corners[first + stride + 1], across)
  blend(upper, lower, down)
}

fn blend(from: F64, to: F64, share: F64) -> F64 {
  from + (to - from) * share * share * (3.0 - 2.0 * share)
}

const northern_peak = Point { x: 48.0, y: 15.5 }
const western_peak = Point { x: 29.0, y: 34.5 }
const eastern_peak = Point { x: 67.0, y: 34.5 }
const highland_radius = 13.8

// A low plain joins the highlands.
const plain_center = Point { x: 48.0, y: 28.0 }

// Returns the nearest valley, and roughly how many steps away its floor is. A valley runs where
// two peaks are equally far.
fn nearest_valley(north: F64, west: F64, east: F64) -> (Valley, F64) {
  if north >= west and north >= east { return (:south, (west - east).abs() * 0.85) }
  if west < east {
    (:west, (north - west).abs() * 0.6)
  } else {
    (:east, (north - east).abs() * 0.6)
  }
}

// Returns the ground at each place on the grid.
pub fn generate(edit rng: Rng) -> List<Ground> {
  bend_x = Noise(edit rng, 14)
  bend_y = Noise(edit rng, 14)
  hills = Noise(edit rng, 9)
  bumps = Noise(edit rng, 4)
  rain = Noise(edit rng, 13)
  List.filled_by(grid.area, index => {
    place = grid.place_at(index)
    point = Point {
      x: F64(place.x) + 5.0 * bend_x.at(place),
      y: F64(place.y) + 2.5 * bend_y.at(place),
    }

    north = point.distance_to(northern_peak)
    west = point.distance_to(western_peak)
    east = point.distance_to(eastern_peak)
    (valley, from_valley) = nearest_valley(north, west, east)
    roughness = 0.17 * hills.at(place) + 0.09 * bumps.at(place)

    // This is 1 at a peak and 0 at the shore. The land is pressed down near the grid's edge.
    from_edge = min(min(place.x, grid.width - 1 - place.x), min(place.y, grid.height - 1 - place.y))
    highland = 1.0 - min(north, min(west, east)) / highland_radius
    plain = 0.6 - point.distance_to(plain_center) / 20.0
    inland = min(max(highland, plain) + roughness, 0.1 * F64(from_edge) - 0.12 + roughness / 3.0)

    hillside = 280.0 * inland + 140.0 * inland.powi(3)
    valley_floor = if valley is :south { 40.0 } else { 20.0 }
    valley_side = valley_floor + 4.0 * from_valley.powi(2) + 30.0 * roughness
    valley_share = (1.5 - from_valley / 5.0).clamp(0.0, 1.0)
    moisture = 44.0 + 22.0 * rain.at(place) + 5.0 * bumps.at(place) + 22.0 * valley_share
    Ground {
      elevation: min(hillside, valley_side).to_int_clamped(-1000, 1000),
      moisture: moisture.to_int_clamped(0, 100),
      valley,
      valley_share: (100.0 * valley_share).to_int_clamped(0, 100),
    }
  })
}
