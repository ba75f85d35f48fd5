// The world is a grid of a fixed size, whatever the size of the terminal. North is at y = 0.

pub const width = 96
pub const height = 52
pub const area = width * height

pub type X = Int where 0 <= it < width
pub type Y = Int where 0 <= it < height
pub data Place { x: X, y: Y }

// Returns none for a position that's off the grid.
pub fn place(x: Int, y: Int) -> Place? { Place { x: try X.of(x), y: try Y.of(y) } }

pub fn place_at(index: Int) -> Place { Place { x: index % width, y: index / width } }

// Where this place comes in a list that has an item for each place.
pub fn Place.index(self) -> Int { @y * width + @x }

pub fn Place.offset(self, east: Int, south: Int) -> Place? { place(@x + east, @y + south) }

// The number of steps between two places, where a diagonal counts as one.
pub fn Place.steps_to(self, other: Place) -> Int { max((@x - other.x).abs(), (@y - other.y).abs()) }

// The eight single steps, as (east, south).
pub const directions = [(-1, -1), (0, -1), (1, -1), (-1, 0), (1, 0), (-1, 1), (0, 1), (1, 1)]

// Returns the place that's one step nearer to `goal`.
pub fn Place.toward(self, goal: Place) -> Place {
  Place { x: @x + (goal.x - @x).sign(), y: @y + (goal.y - @y).sign() }
}

pub fn Place.squared_distance(self, other: Place) -> Int {
  (@x - other.x) * (@x - other.x) + (@y - other.y) * (@y - other.y)
}
