import ./climate { Dial, Direction }
import ./testing/running { run_steps, run_to_year }

// What a timeline should be. The model keeps the whole world from the start of every year,
// and the number of the timeline that first reached each.
data History { number: Int, world: World, years: Map<Int, World>, makers: List<Int> }

data Model { histories: List<History>, running: Int = 0, made: Int = 1 }

type Steps = Int where 1 <= it <= 40

type Move =
  | run(Steps)
  | next_year
  | turn(Dial, Direction)
  | wipe_out
  | go_back(u8)
  | resume(u8)
  | erase(u8)
  | reload

type Moves = List<Move> where it.size <= 24

fn Model.step(edit self, edit timelines: Timelines) {
  edit history = @histories[@running]
  expect timelines.run(1, spacing: 2) == [history.world.step()]
  if history.world.now % 24 != 0 { return }
  history.years[history.world.year()] = history.world
  history.makers.push(history.number)
}

fn Model.play(edit self, edit timelines: Timelines, move: Move) {
  match move {
    :run(steps) => for _ in 0..steps { @step(edit timelines) }
    :next_year => for _ in @histories[@running].world.now % 24..24 { @step(edit timelines) }
    :turn(dial, direction) => {
      edit world = @histories[@running].world
      climate = world.land.climate.turned(dial, direction) else return
      world.set_climate(climate)
      timelines.set_climate(climate)
    }
    :wipe_out => {
      edit world = @histories[@running].world
      species = world.tree.living().last() else return
      expect timelines.wipe_out(species) == world.wipe_out(species)
    }
    :go_back(choice) => {
      var years = copy @histories[@running].years
      expect timelines.is_full() == (@histories.size == 8)
      if years.is_empty() or @histories.size == 8 { return }
      year = years.keys()[choice % years.size]
      years.retain((other, _) => other <= year)
      makers = copy @histories[@running].makers[..=year]
      (@running, @made) = (@histories.size, @made + 1)
      @histories.push(History { number: @made, world: years[year], years, makers })
      timelines.go_back(year)
    }
    :resume(choice) => {
      @running = choice % @histories.size
      timelines.resume(@running)
    }
    :erase(choice) => {
      position = choice % @histories.size
      if position == @running { return }
      @histories.remove(position)
      if position < @running { @running -= 1 }
      timelines.erase(position)
    }
    :reload =>
      timelines = bytes.try_decode<Timelines>(bytes.encode(timelines)) else panic("it reads")
  }
}

fn Model.matches(self, timelines: Timelines) -> Bool {
  timelines.running == @running
    and timelines.all.size == @histories.size
    and every i, history in @histories {
      timelines.all[i].number == history.number and timelines.all[i].world == history.world
    }
    and every i, a in @histories {
      every j, b in @histories {
        parting_year(timelines.all[i].value, timelines.all[j].value) == a.last_year_shared_with(b)
      }
    }
}

fn History.last_year_shared_with(self, other: History) -> Int {
  var year = 0
  while @makers.get(year + 1) is some(maker) and other.makers.get(year + 1) == maker { year += 1 }
  year
}

// Tries every year of every timeline.
fn Model.goes_back_as(self, timelines: Timelines) -> Bool {
  for position, history in @histories {
    var resumed = copy timelines
    resumed.resume(position)
    if resumed.is_full() { resumed.erase((position + 1) % 8) }
    for year in -1..=history.world.year() + 1 {
      if resumed.can_go_back_to(year) != history.years.has(year) { return false }
      if not history.years.has(year) { continue }
      var earlier = copy resumed
      earlier.go_back(year)
      if earlier.world() != history.years[year] { return false }
    }
  }

  true
}

// With `old_save_steps`, it starts as a world that was saved then, before there were timelines. The
// flood leaves few animals, which makes it quick.
fn check_moves(moves: [Move], old_save_steps: Int?) {
  var world = World(1), timelines = Timelines(1), years = Map.of_pairs([(0, world)])
  world.set_climate(Climate { sea: 120 })
  timelines.set_climate(Climate { sea: 120 })
  if old_save_steps is some(steps) {
    for _ in 0..steps { _ = world.step() }
    (timelines, years) = (Timelines.without_past(world), Map())
  }

  makers = List.filled(world.year() + 1, 1)
  var model = Model { histories: [History { number: 1, world, years, makers }] }
  for move in moves {
    model.play(edit timelines, move)
    is_as_expected = model.matches(timelines)
    expect is_as_expected
  }

  goes_back = model.goes_back_as(timelines)
  expect goes_back
}

test "whatever is done in them, timelines go back to the very worlds that they ran through" (
  moves: Moves,
  old_save_steps: Steps?,
) {
  set_time_limit(120s)
  check_moves([Move.run(40), :next_year] + moves, old_save_steps)
}

test "a timeline still goes back after each one that it descends from is erased" {
  var moves = List<Move>()
  for year in [3, 5, 2, 4, 4, 6, 1, 3, 2] {
    moves.extend([:turn(:north, :down), :run(40), :turn(:south, :up), :run(40), :run(40)])
    moves.extend([:go_back(u8(year)), :erase(0)])
  }

  check_moves(moves, none)
}

test "there are eight timelines at most, and an erased number isn't reused" {
  check_moves(List.filled(8, Move.go_back(0)) + [:resume(0), :erase(7), :go_back(0)], none)
}

test "an old save goes back to its later years, even if a dial is turned as it's opened" {
  check_moves([:turn(:sea, :down), :next_year, :next_year], each(0, 5, 24))
}

test "a wipe-out is gone back to or past, in any season and whatever dials are turned around it" {
  (cool, warm) = (Move.turn(:north, :down), Move.turn(:north, :up))
  before = each(List<Move>(), [:run(5)], [:next_year], [:next_year, :next_year])
  around: List<Move> = each([:wipe_out], [cool, :wipe_out, warm], [cool, :wipe_out, cool])
  check_moves(before + around + [:run(40), :run(40), :reload, :go_back(3), :next_year], none)
}

test "the species that were spared live the same years again, after others were wiped out" {
  set_time_limit(120s)
  var timelines = Timelines(4), seen = List<World>()
  timelines.set_climate(Climate { sea: 60 })
  while timelines.world().tree.living().size < 3 { _ = timelines.run(1, spacing: 10) }

  // Two go at the moment when the third has arisen, the younger first, with a dial turned between.
  seen.push(timelines.world())
  _ = timelines.wipe_out(2)
  timelines.set_climate(Climate { sea: 50 })
  _ = timelines.wipe_out(0)
  for _ in 0..11 {
    _ = timelines.run(24, spacing: 10)
    seen.push(timelines.world())
  }

  expect timelines.world().tree.is_living(1)
  for earlier in seen {
    var again = copy timelines
    again.go_back(earlier.year())
    is_same = again.world() == earlier
    expect is_same
  }
}

test "turning the same dials at the same moments repeats history" {
  var timelines = Timelines(1)
  for _ in 0..2 {
    run_to_year(edit timelines, 2)
    timelines.set_climate(Climate { north: -9 })
    run_steps(edit timelines, 31)
    timelines.set_climate(Climate { sea: 40 })
    run_to_year(edit timelines, 5)
    timelines.go_back(1)
  }

  is_repeated = timelines.all[0].world == timelines.all[1].world
  expect is_repeated
}

test "shared years are saved once, and erasing a timeline frees just the years that were its own" {
  var timelines = Timelines(1)
  timelines.set_climate(Climate { sea: 120 })
  run_to_year(edit timelines, 61)
  timelines.go_back(31)
  expect timelines.snapshots.map(taken => taken.snapshot.year) == [0, 30, 60]
  timelines.erase(0)
  expect timelines.snapshots.map(taken => taken.snapshot.year) == [0, 30]
}

test "many steps at once are the same as one at a time, and stop when the island dies" (
  steps: u8,
  is_frozen: Bool,
) {
  var together = Timelines(1)
  together.set_climate(Climate { sea: 120, north: if is_frozen { -30 } else { 0 }, south: -30 })
  var singly = copy together, news = List<Events>()
  while news.size < steps and not singly.world().creatures().is_empty() {
    news.append(singly.run(1, spacing: 2))
  }

  is_same = together.run(steps, spacing: 2) == news and together == singly
  expect is_same
}
