import random
import ./genome { first_grazer }
import ./names
import ./testing/samples { hilltop, origin }

test "an extinct species stays in the tree, above its descendants" {
  var tree = Tree(origin(none, 0))
  child = tree.branch(origin(0, 100, "Shaggy Pipkin"))
  weather = Weather { temperature: -80, moisture: 40 }
  tree.end(0, Ending { step: 200, climate: Climate {}, cause: :cold, place: hilltop, weather })
  expect tree.living() == [child] and tree.name(0) == "Meadow Pipkin"
  expect tree.species[child].origin.parent == 0
}

test "a name says what's new, and keeps the family's word unless the diet changed" {
  var rng = random.new(1)
  root = origin(none, 0)
  tree = Tree(root)
  shaggy = first_grazer.with_level(:coat, 700)
  expect names.offshoot(tree, root, first_grazer, shaggy, edit rng) == "Shaggy Pipkin"
  hunter = names.offshoot(tree, root, first_grazer, first_grazer.with_level(:diet, 900), edit rng)
  expect hunter.starts_with("Keen ") and not hunter.ends_with("Pipkin")
}

test "no two species share a name, even after the short names run out" {
  var rng = random.new(1)
  root = origin(none, 0)
  var tree = Tree(root)
  for _ in 0..800 {
    name = names.offshoot(tree, root, first_grazer, first_grazer.with_level(:coat, 700), edit rng)
    _ = tree.branch(origin(0, 1, name))
  }

  expect Set.of(tree.species.map(each => each.origin.name)).size == 801
}
