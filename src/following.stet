// The cursor, and following an animal.
part of app

// The cursor stops at the edge of the map.
pub fn App.move_cursor(edit self, east: Int, south: Int) {
  @followed = none
  stride = if @is_zoomed { 1 } else { 2 }
  if @cursor.offset(east * stride, south * stride) is some(next) { @cursor = next }
}

// Follows the animal that's nearest to the cursor. If one is being followed already, it moves on to
// that one's youngest child, or else to its nearest neighbor.
pub fn App.follow_next(edit self) {
  others = @world().creatures().filter(animal => some(animal.id) != @followed?.id)
  next = @heir() else others.min_by(animal => animal.place.squared_distance(@cursor))
  if next is some(animal) { @follow(animal) } else { @notify("There's nobody to follow.") }
}

// Goes to the map, and follows the youngest member of the selected species.
pub fn App.follow_selected(edit self) {
  animal = @world().members(@selected).last() else {
    @notify("The {@world().tree.name(@selected)} is extinct.")
    return
  }

  (@screen, @followed) = (:map, none)
  @follow(animal)
}

// A whole life would go by in a blink at any higher speed.
fn App.follow(edit self, animal: Creature) {
  if @followed is none { (@is_zoomed, @speed) = (true, :stroll) }
  (@followed, @cursor) = (animal, animal.place)
}

pub fn App.stop_following(edit self) { (@followed, @is_zoomed) = (none, false) }

// The youngest living child of the animal that's being followed.
pub fn App.heir(self) -> Creature? {
  parent = try @followed
  @world().creatures().last_where(animal => {
    animal.parents is some((mother, father)) and (mother == parent.id or father == parent.id)
  })
}

// Brings the followed animal up to date, given those that have just died.
fn App.keep_up(edit self, dead: [Creature]) {
  followed = @followed else return
  if followed.death is not none { return }
  latest = @world().creatures().first_where(animal => animal.id == followed.id)
    else dead.first_where(animal => animal.id == followed.id)
    else panic("an animal is either alive or among the dead")
  (@followed, @cursor) = (latest, latest.place)
}
