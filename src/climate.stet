// The dials that the tinkerer turns. The weather at each place follows from these and from the
// shape of the land.

pub table Valley | title: Str {
  west           | "West Vale"
  east           | "East Vale"
  south          | "South Vale"
}

// Degrees above or below the island's natural temperature.
pub type Warming = Int where -30 <= it <= 30

// Points of moisture above or below a valley's natural share, on a scale where 100 is a swamp.
pub type Watering = Int where -80 <= it <= 80

// Meters above or below the original shore.
pub type SeaLevel = Int where -40 <= it <= 200

pub data Climate {
  north: Warming = 0,
  south: Warming = 0,
  sea: SeaLevel = 0,
  // One for each Valley, in order.
  valleys: [Watering; 3] = [0; 3],
}

pub type Dial = north | south | sea | valley(Valley)
pub type Direction = up | down

// Returns the climate after one notch of a dial, or none if the dial is already at that end.
pub fn Climate.turned(self, dial: Dial, direction: Direction) -> Climate? {
  sign = if direction is :up { 1 } else { -1 }
  var next = self
  match dial {
    :north => next.north = try Warming.of(@north + 3 * sign)
    :south => next.south = try Warming.of(@south + 3 * sign)
    :sea => next.sea = try SeaLevel.of(@sea + 10 * sign)
    :valley(valley) => next.valleys[Int(valley)] = try Watering.of(@watering(valley) + 20 * sign)
  }

  next
}

pub fn Climate.watering(self, valley: Valley) -> Watering { @valleys[Int(valley)] }

// Writes a number with its sign, as in +3.
pub fn signed(number: Int) -> Text {
  if number > 0 { "+{number}" } else { "{number}" }
}

// Lists what differs from `earlier`, as in "north -6°C, sea +20 m". It's empty if nothing does.
pub fn Climate.changes_from(self, earlier: Climate) -> Text {
  var parts = List<Text>()
  if @north != earlier.north { parts.push("north {signed(@north - earlier.north)}°C") }
  if @south != earlier.south { parts.push("south {signed(@south - earlier.south)}°C") }
  if @sea != earlier.sea { parts.push("sea {signed(@sea - earlier.sea)} m") }
  for valley in Valley.all {
    change = @watering(valley) - earlier.watering(valley)
    if change != 0 { parts.push("{valley.title} rain {signed(change)}") }
  }

  parts.join(", ")
}

pub fn Climate.summary(self) -> Text {
  if self == Climate {} { "untouched" } else { @changes_from(Climate {}) }
}

test "a dial moves a notch at a time, and stops at its end" {
  expect Climate {}.turned(:north, :down) == Climate { north: -3 }
  expect Climate {}.turned(:valley(:east), :down) == Climate { valleys: [0, -20, 0] }
  expect Climate { sea: 200 }.turned(:sea, :up) is none
}

test "turning a dial back undoes it" (climate: Climate, dial: Dial) {
  if climate.turned(dial, :up) is some(next) { expect next.turned(dial, :down) == climate }
}

test "a summary names only the dials that were moved" {
  expect Climate {}.summary() == "untouched"
  expect Climate { north: -6, sea: 20, valleys: [0, 0, -40] }.summary()
    == "north -6°C, sea +20 m, South Vale rain -40"
}
