import ./climate { Climate }
import ./testing/running { run_steps }
import ./timelines { Timelines }

fn compare_first_two(timelines: Timelines) -> Comparison {
  compare(timelines.all[0].value, timelines.all[1].value)
}

test "a death counts only once both timelines have reached its date" {
  var timelines = Timelines(1)
  timelines.set_climate(Climate { north: -30, south: -30 })
  while not timelines.world().creatures().is_empty() { run_steps(edit timelines, 1) }
  end = timelines.world().now
  timelines.go_back(0)
  run_steps(edit timelines, end - 1)
  expect compare_first_two(timelines).fates == [Fates { species: 0, died_in: (none, none) }]
  run_steps(edit timelines, 1)
  expect compare_first_two(timelines).fates == [Fates { species: 0, died_in: (end / 24, none) }]
  run_steps(edit timelines, 30)
  expect compare_first_two(timelines).as_of == end
}

test "a species that had died before the parting is left out" {
  var timelines = Timelines(1)
  timelines.set_climate(Climate { north: -30, south: -30 })
  run_steps(edit timelines, 5 * 24)
  timelines.go_back(4)
  expect compare_first_two(timelines)
    == Comparison { parted_in: 4, as_of: 4 * 24, fates: [], later_species: (0, 0) }
}

test "a species that's wiped out as soon as two timelines part was alive then, and has died since" {
  var timelines = Timelines(1)
  run_steps(edit timelines, 2 * 24)
  is_first = each(true, false)
  if is_first { _ = timelines.wipe_out(0) }
  timelines.go_back(2)
  if not is_first { _ = timelines.wipe_out(0) }
  died_in: (Size?, Size?) = if is_first { (2, none) } else { (none, 2) }
  expect compare_first_two(timelines).fates == [Fates { species: 0, died_in }]
}
