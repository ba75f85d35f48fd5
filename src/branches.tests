import ./climate { Climate }
import ./land { Weather }
import ./testing/samples { hilltop, origin }
import ./tree { Ending }

fn ending(step: Step) -> Ending {
  weather = Weather { temperature: 0, moisture: 0 }
  Ending { step, climate: Climate {}, cause: :cold, place: hilltop, weather }
}

fn sample() -> Tree {
  var tree = Tree(origin(none, 0))
  _ = tree.branch(origin(0, 2))
  _ = tree.branch(origin(0, 4))
  _ = tree.branch(origin(1, 5))
  tree.end(1, ending(7))
  _ = tree.branch(origin(2, 8))
  tree
}

fn picture(diagram: Diagram) -> List<Text> {
  diagram.rows.map(marks => marks.map(mark => "{mark?.character else ' '}").join(""))
}

test "each species hangs from its parent at the year they parted" {
  tree = sample()
  expect tree.in_order() == [0, 2, 4, 1, 3] and tree.lineage(3) == [3, 1, 0]
  expect picture(lay_out(tree, tree.in_order(), 0, 5, 10, 12)) == [
    "──┬─┬──────●",
    "  │ └───┬──●",
    "  │     └──●",
    "  └──┬──†   ",
    "     └─────●",
  ]
}

test "stems run off the edge toward species that are out of sight" {
  tree = sample()
  expect picture(lay_out(tree, tree.in_order(), 2, 4, 10, 10)) == ["│     └──●", "└──┬──†   "]
}

test "branches that come in a rush at the right edge still show who came from whom" {
  var tree = Tree(origin(none, 0))
  for parent in [0, 0, 2] { _ = tree.branch(origin(parent, 1)) }
  expect picture(lay_out(tree, tree.in_order(), 0, 4, 1, 6))
    == ["───┬─●", "   ├┬●", "   │└●", "   └─●"]
}

test "an aunt and her niece don't share a stem when their parents are out of sight" {
  var tree = Tree(origin(none, 0))
  for (parent, step) in [(0, 1), (0, 2), (2, 3)] { _ = tree.branch(origin(parent, step)) }
  expect tree.in_order() == [0, 2, 3, 1]
  expect picture(lay_out(tree, tree.in_order(), 2, 4, 100, 6)) == ["│└───●", "└────●"]
}

type Event = branch(u8) | end(u8) | wait(u8)

// Returns the tree, and the date when the events are over.
fn history(events: [Event]) -> (Tree, Step) {
  var tree = Tree(origin(none, 0)), now = 0
  for event in events.first_items(25) {
    living = tree.living()
    if living.is_empty() { break }
    match event {
      :branch(pick) => _ = tree.branch(origin(living[pick % living.size], now))
      :end(pick) => tree.end(living[pick % living.size], ending(now))
      :wait(steps) => now += steps
    }
  }

  (tree, now)
}

// Each stem leads up to the true parent, or else off the top in a column that only sisters share.
fn expect_true_stems(tree: Tree, shown: [SpeciesId], rows: [List<Mark?>]) {
  var parent_above = Map<Int, SpeciesId>()
  for row, id in shown {
    parent = tree.parent(id) else continue
    column = rows[row].find_where(mark => mark?.owner == id) else panic("it has a line")
    var above = row - 1
    while above >= 0 and rows[above][column]?.character is some('│' | '├') { above -= 1 }
    if shown.has(parent) {
      expect rows[above][column]?.character == '┬' and shown[above] == parent
    } else {
      expect above == -1 and parent_above.get_or_insert(column, parent) == parent
    }
  }
}

test "in any history, and however it's scrolled, a stem leads to the true parent" (
  events: List<Event>,
) {
  (tree, now) = history(events)
  order = tree.in_order()
  expect order.sorted() == List.filled_by(tree.species.size, id => id)
  for first in 0..order.size {
    _ = lay_out(tree, order, first, order.size, now, 2)
    for end in first + 1..=order.size {
      // The narrower has just enough room for each row to hang from the one before.
      for columns in [end - first + 2, 60] {
        expect_true_stems(
          tree,
          order[first..end],
          lay_out(tree, order, first, end, now, columns).rows,
        )
      }
    }
  }
}
