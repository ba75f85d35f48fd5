// The state of the interface, and what the user can do to it. This module draws nothing.
import random
import ./climate { Dial, Direction }
import ./grid { Place }
import ./land { Land }

pub data App {
  land: Land,
  cursor: Place = Place { x: 38, y: 25 },
  is_zoomed: Bool = false,
  // The latest thing that the user should know.
  notice: Text = "",
}

pub fn App.new(seed: Int) -> App {
  var rng = random.new(seed)
  App { land: Land(edit rng) }
}

// The cursor stops at the edge of the map.
pub fn App.move_cursor(edit self, east: Int, south: Int) {
  stride = if @is_zoomed { 1 } else { 2 }
  if @cursor.offset(east * stride, south * stride) is some(next) { @cursor = next }
}

pub fn App.turn(edit self, dial: Dial, direction: Direction) {
  next = @land.climate.turned(dial, direction) else {
    @notice = "That dial goes no further."
    return
  }

  @notice = "Climate: {next.summary()}."
  islands_before = @land.island_count()
  @land.climate = next
  islands = @land.island_count()
  if islands > islands_before { @notice += " The land has split into {islands} islands." }
  if 0 < islands < islands_before {
    @notice += " That leaves {islands.with_noun("island", "islands")}."
  }
}

// Changes the rain in the valley that's nearest to the cursor.
pub fn App.turn_rain(edit self, direction: Direction) {
  @turn(:valley(@land.nearest_valley(@cursor)), direction)
}
