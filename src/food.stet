// What there is to eat. Grass grows nearly anywhere, berries only in warm, wet woods, and meat is
// whatever has died.
import bytes { Bytes }
import ./grid { Place }
import ./land { Land, Weather }

// `richness` is the energy in a mouthful, as a percentage of grass's.
pub table Food | richness: Int {
  grass        | 100
  berries      | 175
  meat         | 300
}

pub type Amount = Int where 0 <= it <= 1_000_000_000

// The amount of each Food, in order, at each place on the grid.
type Stocks = List<[Amount; 3]> where it.size == grid.area

pub type Larder { stocks: Stocks }

pub Larder is Bytes

// Each place is updated once in this many steps, which spreads out the work.
const steps_per_growth = 4

// An ungrazed plant stops growing when it has this many spurts' worth.
const spurts_when_ripe = 8

// How much grass grows in one spurt. A little hangs on in the cold and the dry, for animals that
// can bear them.
fn grass_growth(weather: Weather) -> Int {
  warmth = min((weather.temperature + 260) * 100 / 340, (520 - weather.temperature) / 2)
  water = min(35 + weather.moisture * 2, 215 - weather.moisture * 2)
  warmth.clamp(0, 100) * water.clamp(0, 100) * 5 / 8
}

fn berry_growth(weather: Weather) -> Int {
  warmth = min(weather.temperature - 20, (420 - weather.temperature) / 2)
  warmth.clamp(0, 100) * ((weather.moisture - 50) * 5).clamp(0, 100) / 2
}

// Returns a larder in which every plant is half grown.
pub fn Larder.new(land: Land) -> Larder {
  var larder = Larder { stocks: List.filled(grid.area, [0; 3]) }
  for step in 0..steps_per_growth * spurts_when_ripe / 2 { larder.grow(land, step) }
  larder
}

pub fn Larder.amount(self, place: Place, food: Food) -> Amount { @stocks[place.index()][Int(food)] }

pub fn Larder.remove(edit self, place: Place, food: Food, amount: Int) {
  @stocks[place.index()][Int(food)] -= amount
}

pub fn Larder.add_meat(edit self, place: Place, amount: Int) {
  @stocks[place.index()][Int(Food.meat)] += amount
}

// Plants grow, or wither if the weather has turned against them. Meat rots.
pub fn Larder.grow(edit self, land: Land, step: Int) {
  for index in step % steps_per_growth..grid.area by steps_per_growth {
    place = grid.place_at(index)
    if not land.is_dry(place) {
      @stocks[index] = [0; 3]
      continue
    }

    weather = land.weather(place)
    [grass, berries, meat] = @stocks[index]
    @stocks[index] = [
      grown(grass, grass_growth(weather)),
      grown(berries, berry_growth(weather)),
      meat * 3 / 4,
    ]
  }
}

fn grown(amount: Amount, spurt: Int) -> Amount { min(amount + spurt, spurt * spurts_when_ripe) }
