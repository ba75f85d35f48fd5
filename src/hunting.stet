// The odds between a hunter and its prey. No hunters are put on the island. They're berry eaters'
// descendants, whose guts have gone on toward meat.
import ./genome { Genome }
import ./land { Weather }
import ./terrain { Percent }

pub const sight_range = 4
pub const alarm_range = 1
pub const territory = 4

// The ground within a hunter's sight has cover for this many animals, so scarce prey is safe.
pub const hiding_places = 10

pub fn is_hunter(genes: Genome) -> Bool { genes.level(:diet) >= 500 }

// A hunter leaves alone anything with a diet near its own, and anything much larger than itself.
pub fn can_prey_on(hunter: Genome, prey: Genome) -> Bool {
  is_hunter(hunter)
    and prey.level(:diet) + 250 <= hunter.level(:diet)
    and prey.level(:size) <= hunter.level(:size) + 300
}

pub const longest_stride = 4

// How many places it covers in a step when it runs.
pub fn stride(genes: Genome) -> Int {
  claim result <= longest_stride

  2 + genes.level(:legs) / 350
}

// The chance that it notices a hunter that's close.
pub fn alertness(genes: Genome) -> Percent { 10 + genes.level(:wariness) * 90 / 1000 }

// The shade of coat that would match the ground: white snow, pale sand, grass or dark woods.
fn ground_shade(weather: Weather) -> Int {
  if weather.temperature < 0 { 0 } else { 100 + weather.moisture * 8 }
}

// The chance that a hunter picks it out from the ground.
pub fn visibility(genes: Genome, weather: Weather) -> Percent {
  min(20 + (genes.level(:shade) - ground_shade(weather)).abs() / 6, 100)
}

pub data Strike {
  has_company: Bool = false,
  // The prey saw it coming, and ran.
  is_noticed: Bool = false,
  // Other hunters in the territory keep the prey on edge. This stops hunters from crowding in
  // until there's nothing left to eat.
  rivals: Size,
}

// The chance that a strike kills. Teeth come with the diet, so a berry eater seldom manages it.
pub fn kill_chance(hunter: Genome, prey: Genome, strike: Strike) -> Percent {
  teeth = (hunter.level(:diet) - 400) / 6
  speed = (hunter.level(:legs) - prey.level(:legs)) / 16
  strength = (hunter.level(:size) - prey.level(:size)) / 50
  var chance = (teeth + speed + strength).clamp(4, 95)
  if strike.is_noticed { chance /= 5 }
  if strike.has_company { chance -= chance * prey.level(:herding) / 1100 }
  chance * 3 / (3 + 2 * strike.rivals)
}
