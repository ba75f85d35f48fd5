// Draws the island from above, scaled to fill whatever room there is.
import extra/tui { Frame, Style }
import ./app { App }
import ./creature { Creature }
import ./genome
import ./grid { Place }
import ./land { Land }
import ./looks
import ./paint { Rgb, rgb }
import ./world { World }

// The part of the grid that a frame shows.
data Camera { left: F64, top: F64, places_per_column: F64, places_per_row: F64 }

fn Camera.new(app: App, frame: Frame) -> Camera {
  whole = Camera {
    left: 0.0,
    top: 0.0,
    places_per_column: F64(grid.width) / F64(frame.columns),
    places_per_row: F64(grid.height) / F64(frame.rows),
  }

  if not app.is_zoomed { return whole }
  places_per_row = min(1.0, whole.places_per_row / 2.0)
  places_per_column = places_per_row / 2.0
  Camera {
    left: F64(app.cursor.x) - places_per_column * F64(frame.columns / 2),
    top: F64(app.cursor.y) - places_per_row * F64(frame.rows / 2),
    places_per_column,
    places_per_row,
  }
}

data Spot { color: Rgb, is_dry: Bool }

// Returns the ground at a point on the screen. Beyond the grid there's only sea, which is as deep
// as at the edge.
fn Camera.spot_at(self, land: Land, column: F64, row: F64) -> Spot {
  x = (@left + column * @places_per_column).floor().to_int_clamped(-1, grid.width)
  y = (@top + row * @places_per_row).floor().to_int_clamped(-1, grid.height)
  if grid.place(x, y) is some(place) {
    return Spot { color: color_of(land, place), is_dry: land.is_dry(place) }
  }

  edge = Place { x: x.clamp(0, grid.width - 1), y: y.clamp(0, grid.height - 1) }
  Spot { color: sea_color(max(-land.altitude(edge), 0)), is_dry: false }
}

// Returns the column and row of a place, which may be off the screen.
fn Camera.cell_of(self, place: Place) -> (Int, Int) {
  column = (F64(place.x) + 0.5 - @left) / @places_per_column
  row = (F64(place.y) + 0.5 - @top) / @places_per_row
  (column.floor().to_int_clamped(-1, 1 << 20), row.floor().to_int_clamped(-1, 1 << 20))
}

fn sea_color(depth: Int) -> Rgb { rgb(20, 96, 168).toward(rgb(0, 28, 110), depth * 2) }

// The land's colors have little blue, or a terminal with 256 colors would round them to gray.
fn color_of(land: Land, place: Place) -> Rgb {
  altitude = land.altitude(place)
  if altitude <= 0 { return sea_color(-altitude) }
  weather = land.weather(place)
  rgb(170, 132, 44)
    .toward(rgb(78, 124, 22), (weather.moisture - 12) * 3)
    .toward(rgb(8, 84, 20), (weather.moisture - 52) * 4)
    .toward(rgb(164, 88, 16), min((weather.temperature - 240) / 2, 75))
    .toward(rgb(104, 100, 92), (altitude - 150) / 3)
    .toward(rgb(170, 186, 200), (60 - weather.temperature) * 2 / 3)
    .toward(rgb(176, 164, 116), 50 - altitude * 6)
}

// A cell of the screen covers two places, one above the other.
fn Camera.halves(self, land: Land, column: Int, row: Int) -> (Spot, Spot) {
  middle = F64(column) + 0.5
  (@spot_at(land, middle, F64(row) + 0.25), @spot_at(land, middle, F64(row) + 0.75))
}

// Half blocks are kept for the shore, so that the island has an outline even without colors.
fn draw_ground(edit frame: Frame, land: Land, camera: Camera, column: Int, row: Int) {
  (upper, lower) = camera.halves(land, column, row)
  (above, below) = (upper.color, lower.color)
  both = above.toward(below, 50)
  (mark, color, background) = match (upper.is_dry, lower.is_dry) {
    (true, true) => (" ", both, both)
    (true, false) => ("▀", above, below)
    (false, true) => ("▄", below, above)
    (false, false) => {
      is_wave = (column * column + row * row * 3 + column * row) % 13 == 0
      (if is_wave { "~" } else { " " }, both.toward(rgb(150, 200, 230), 25), both)
    }
  }

  frame.put(column, row, mark, Style { color: color.color(), background: background.color() })
}

fn draw_animal(edit frame: Frame, world: World, camera: Camera, animal: Creature) {
  (column, row) = camera.cell_of(animal.place)
  ground = color_of(world.land, animal.place)

  // From far off, an animal on the shore would cover a narrow strait.
  (upper, lower) = camera.halves(world.land, column, row)
  is_shore = not upper.is_dry or not lower.is_dry
  if is_shore and camera.places_per_row > 1.0 { return }

  // Bright colors would be lost on snow.
  color = looks.color(world.tree, animal.species)
    .toward(rgb(0, 0, 0), if ground.blue > 150 { 55 } else { 0 })
  mark = looks.mark(animal.genes, animal.is_adult(world.now))
  frame.put(column, row, mark, Style { color: color.color(), background: ground.color() })
}

// Lists the living species, with how many there are of each.
pub fn draw_legend(edit frame: Frame, world: World) {
  living = world.tree.living()
  for index, id in living {
    row = 2 * index
    if row + 3 > frame.rows {
      return frame.put(1, row, "and {living.size - index} more", paint.faint)
    }

    members = world.members(id)
    typical = genome.average(members.map(animal => animal.genes))
    frame.put(1, row, "{looks.mark(typical)} {world.tree.name(id)}", looks.style(world.tree, id))
    frame.put(3, row + 1, "{members.size} × {looks.kind(typical)}", paint.faint)
  }
}

pub fn draw(edit frame: Frame, app: App) {
  camera = Camera(app, frame)
  for row in 0..frame.rows {
    for column in 0..frame.columns {
      draw_ground(edit frame, app.world().land, camera, column, row)
    }
  }

  for animal in app.world().creatures() { draw_animal(edit frame, app.world(), camera, animal) }

  // The followed animal goes on top of any that share its cell.
  (column, row) = camera.cell_of(app.cursor)
  if app.followed is some(animal) {
    mark = if animal.death is none {
      looks.mark(animal.genes, animal.is_adult(app.world().now))
    } else {
      "†"
    }

    frame.put(column, row, mark, Style {
      ..looks.style(app.world().tree, animal.species),
      background: :rgb(0, 0, 0),
    })
  }

  bracket = Style { color: :rgb(255, 255, 255), background: :rgb(0, 0, 0), bold: true }
  frame.put(column - 1, row, "[", bracket)
  frame.put(column + 1, row, "]", bracket)
}

// Describes the place under the cursor.
pub fn survey(app: App) -> Text {
  valley = app.world().land.nearest_valley(app.cursor).title
  if not app.world().land.is_dry(app.cursor) { return "Sea, nearest {valley}" }
  weather = app.world().land.weather(app.cursor)
  altitude = app.world().land.altitude(app.cursor)
  "{altitude} m, {weather.temperature / 10}°C, moisture {weather.moisture}, nearest {valley}"
}
