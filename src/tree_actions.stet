// Selecting a species in the tree, and comparing it or wiping it out.
part of app

// Moves the selection up or down the tree's rows, as far as it can go.
pub fn App.move_selection(edit self, rows: Int) {
  (order, row) = @world().tree.locate(@selected)
  @selected = order[(row + rows).clamp(0, order.size - 1)]
}

pub fn App.select_parent(edit self) {
  if @world().tree.parent(@selected) is some(parent) { @selected = parent }
}

// Goes on down the tree to a living species, and round to the top if need be.
pub fn App.select_next_living(edit self) {
  (order, row) = @world().tree.locate(@selected)
  onward = order[row + 1..] + order[..row]
  if onward.first_where(id => @world().tree.is_living(id)) is some(id) { @selected = id }
}

// Sets the selected species beside the one that's a row up or down from `from` in the tree.
pub fn App.compare_with_next(edit self, from: SpeciesId, rows: Int) {
  (order, first_row) = @world().tree.locate(from)
  if order.size == 1 {
    @notify("There's only one species so far.")
    return
  }

  var row = first_row
  loop {
    row = (row + rows).floor_mod(order.size)
    if order[row] != @selected { break }
  }

  @screen = :comparison(order[row])
}

pub fn App.ask_to_wipe_out(edit self) {
  if @world().tree.is_living(@selected) {
    @question = :wipe_out
  } else {
    @notify("The {@world().tree.name(@selected)} is extinct already.")
  }
}

pub fn App.wipe_out_selected(edit self) {
  dead = @timelines.wipe_out(@selected)
  @keep_up(dead)
  @report_ending("You wiped out the {@world().tree.name(@selected)}.")
}
