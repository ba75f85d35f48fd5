// Lays out part of the family tree as a diagram. Each species has a row, on which its line runs
// from its first year to its last, and hangs from its parent's line at the year they parted.
import ./creature { SpeciesId, Step }
import ./tree { Tree }

// `owner` is the species whose color the mark has.
pub data Mark { character: Char, owner: SpeciesId }

// The scale is chosen to fit the species that are shown, so that a long history stays legible.
pub data Diagram { first_step: Step, last_step: Step, rows: List<List<Mark?>> }

// Draws the species at positions `first` up to `end` of `order`.
pub fn lay_out(
  tree: Tree,
  order: [SpeciesId],
  first: Size,
  end: Size,
  now: Step,
  columns: Size,
) -> Diagram {
  require first < end <= order.size and columns >= 2

  shown = order[first..end]
  first_step = shown.map(id => tree.species[id].origin.step).min() else panic("one is shown")
  latest = shown.map(id => tree.species[id].ending?.step else now).max() else panic("one is shown")
  var diagram = Diagram {
    first_step,
    last_step: max(latest, first_step + 1),
    rows: List.filled(shown.size, List<Mark?>.filled(columns, none)),
  }

  // A species below the last row is included if its stem starts in sight.
  drawn = order[first..].filter(
    id => shown.has(id) or tree.parent(id) is some(parent) and shown.has(parent)
  )
  starts = diagram.start_columns(tree, drawn.sorted())
  for row, id in shown {
    forks = drawn.filter(other => tree.parent(other) == id).map(child => starts[child])
    last =
      max(diagram.column_of(tree.species[id].ending?.step else now), forks.max() else starts[id])
    edit marks = diagram.rows[row]
    for column in starts[id]..=last { marks[column] = Mark { character: '─', owner: id } }
    for column in forks { marks[column] = Mark { character: '┬', owner: id } }
    marks[last + 1] = Mark { character: if tree.is_living(id) { '●' } else { '†' }, owner: id }
  }

  for row, id in drawn {
    parent = tree.parent(id) else continue
    diagram.draw_stem(id, (shown.find(parent) else -1) + 1, row, starts[id])
  }

  diagram
}

// The last column is kept for the mark at the end of a line.
fn Diagram.column_of(self, step: Step) -> Int {
  (step - @first_step) * (@rows[0].size - 2) / (@last_step - @first_step)
}

// Returns the column where each line starts. That's its year's, moved as little as it takes for a
// child to start to the right of its parent, and no further left than its older siblings. Stems
// that come from above the top row keep their order too, and only sisters share one.
fn Diagram.start_columns(self, tree: Tree, oldest_first: [SpeciesId]) -> Map<SpeciesId, Int> {
  var starts = Map<SpeciesId, Int>(), from_above = List<SpeciesId>()
  for id in oldest_first {
    starts[id] = @column_of(tree.species[id].origin.step)
    parent = tree.parent(id) else continue
    if starts.has(parent) {
      starts[id] = max(starts[id], starts[parent] + 1)
      continue
    }

    if from_above.last() is some(older) {
      starts[id] = max(starts[id], starts[older] + room_between(tree, older, id))
    }

    from_above.push(id)
  }

  // Whatever that pushed past the right edge comes back, and makes room to its left.
  edge = @rows[0].size - 2
  var leftmost_child = Map<SpeciesId?, Int>()
  for id in oldest_first.reversed() {
    before_children = (leftmost_child.get(id) else edge + 1) - 1
    before_siblings = leftmost_child.get(tree.parent(id)) else edge
    if from_above.find(id) is some(index) and from_above.get(index + 1) is some(younger) {
      starts[id] = min(starts[id], starts[younger] - room_between(tree, id, younger))
    }

    starts[id] = max(min(starts[id], min(before_children, before_siblings)), 0)
    leftmost_child[tree.parent(id)] = starts[id]
  }

  starts
}

fn room_between(tree: Tree, a: SpeciesId, b: SpeciesId) -> Int {
  if tree.parent(a) == tree.parent(b) { 0 } else { 1 }
}

// Draws the stem from row `top` down to a species' own row, which may be out of sight.
fn Diagram.draw_stem(edit self, id: SpeciesId, top: Int, row: Int, column: Int) {
  for between in top..min(row, @rows.size) {
    edit cell = @rows[between][column]
    if cell is none { cell = Mark { character: '│', owner: id } }
    if edit cell is some(mark) and mark.character == '└' { mark.character = '├' }
  }

  if row < @rows.size { @rows[row][column] = Mark { character: '└', owner: id } }
}
