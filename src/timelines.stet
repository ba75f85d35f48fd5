// Every history of one island, and the snapshots that they go back by. Only one of them runs.
import bytes { Bytes }
import ./chronicle { Census }
import ./climate { Climate }
import ./creature { Creature, SpeciesId }
import ./world { Events, Snapshot, World, start_of }

pub const max_timelines = 8

// Going back lives up to this many years again, which takes two seconds on a crowded island. A
// snapshot adds about 130 KB to the save.
const years_per_snapshot = 30

// A timeline has the history of the one numbered `from`, up to the start of `year`.
pub data Fork { from: Size, year: Size }

pub data Timeline {
  number: Size,
  // One for each timeline that it descends from, erased or not. The last is the one it began from.
  forks: List<Fork> = [],
  world: World,
}

// Timelines share the snapshots of the years that they share, so each is saved only once.
data Taken { timeline: Size, snapshot: Frozen<Snapshot> }

fn Timeline.has(self, taken: Taken) -> Bool {
  taken.timeline == @number
    or @forks.any(fork => fork.from == taken.timeline and taken.snapshot.year <= fork.year)
}

// The last year whose start two timelines share.
pub fn parting_year(a: Timeline, b: Timeline) -> Size {
  shared = a.lineage().filter_map(mine => {
    theirs = try b.lineage().first_where(fork => fork.from == mine.from)
    min(mine.year, theirs.year)
  })

  shared.max() else panic("all descend from timeline 1")
}

fn Timeline.lineage(self) -> List<Fork> { @forks + [Fork { from: @number, year: @world.year() }] }

// The interface copies its state at every key and beat, so whatever is large is Frozen.
pub type Timelines {
  pub readonly all: List<Frozen<Timeline>>,
  // The position of the running one in `all`.
  pub readonly running: Size = 0,
  next_number: Size = 2,
  snapshots: List<Taken> = [],
}
  claim @running < @all.size <= 8

  // They're in order of their numbers, and none has a number that's yet to be given out.
  // allow(slow-guard): there are eight at most.
  claim every j in 0..@all.size {
    @all[j].number < @next_number and every i in 0..j { @all[i].number < @all[j].number }
  }

  // None shares a year that the timeline it came from is yet to reach.
  // allow(slow-guard): as above.
  claim every timeline in @all {
    every fork in timeline.forks {
      fork.from < timeline.number and every source in @all {
        source.number != fork.from or fork.year <= source.world.year()
      }
    }
  }

  // A number is never given out again.
  claim every method {
    @next_number >= old @next_number and every timeline in @all {
      timeline.number >= old @next_number or any was in old @all { was.number == timeline.number }
    }
  }

  // Nothing changes a timeline that wasn't running, or the snapshots that it goes back by.
  claim every method {
    every position, was in old @all {
      every timeline in @all {
        if position != old @running and timeline.number == was.number {
          timeline == was and snapshots_of(was, @snapshots) == snapshots_of(was, old @snapshots)
        }
      }
    }
  }

pub Timelines is Bytes

spec fn snapshots_of(timeline: Timeline, snapshots: [Taken]) -> [Taken] {
  snapshots.filter(taken => timeline.has(taken))
}

pub fn Timelines.new(seed: Int) -> Timelines {
  var timelines = Timelines.without_past(World(seed))
  timelines.snapshots.push(timelines.current().next_snapshot([]))
  timelines
}

// For a world that was saved before there were timelines. Its past begins with its next year.
pub fn Timelines.without_past(take world: World) -> Timelines {
  Timelines { all: [Frozen.of(Timeline { number: 1, world })] }
}

pub fn Timelines.current(self) -> read Timeline { @all[@running].value }

pub fn Timelines.world(self) -> read World { @current().world }

// The snapshots that a timeline goes back by, oldest first.
fn Timelines.past(self, timeline: Timeline) -> List<Frozen<Snapshot>> {
  @snapshots.filter(taken => timeline.has(taken)).map(taken => taken.snapshot)
}

// Visits a timeline's censuses in order, including those that its chronicle has thinned out.
pub fn Timelines.each_census(self, timeline: Timeline, visit: fn(Census)) {
  past = @past(timeline)
  for snapshot in past {
    for census in snapshot.censuses { visit(census) }
  }

  for census in timeline.world.chronicle.censuses {
    if census.year > (past.last()?.year else -1) { visit(census) }
  }
}

pub fn Timelines.set_climate(edit self, climate: Climate) {
  claim @all.size == (old @all).size and @running == old @running

  @all[@running].edit_value(timeline => timeline.world.set_climate(climate))
}

// Returns the animals that it killed.
pub fn Timelines.wipe_out(edit self, species: SpeciesId) -> List<Creature> {
  claim @all.size == (old @all).size and @running == old @running

  @all[@running].edit_value(timeline => timeline.world.wipe_out(species))
}

// Takes this many steps, or stops at one that leaves the island dead, and returns what happened in
// each. The interface runs in an isolated task, where every `edit_value` copies the whole world, so
// they're all taken in one. Tests pass a shorter `spacing` of snapshots, so that they needn't run
// so long.
pub fn Timelines.run(edit self, steps: Size, spacing: Int = years_per_snapshot) -> List<Events> {
  claim @all.size == (old @all).size and @running == old @running

  var news = List<Events>()
  @all[@running].edit_value(
    timeline => for _ in 0..steps {
      events = timeline.world.step()
      if is_snapshot_due(timeline.world, spacing, @snapshots) {
        @snapshots.push(timeline.next_snapshot(@snapshots))
      }

      has_died_out = not events.ended.is_empty() and timeline.world.is_dead()
      news.push(events)
      if has_died_out { break }
    }
  )

  news
}

// One is taken every `spacing` years, at the start of the year. A world that was saved before there
// were timelines has none, so it gets one as its next year starts.
fn is_snapshot_due(world: World, spacing: Int, snapshots: [Taken]) -> Bool {
  world.now == start_of(world.year()) and (world.year() % spacing == 0 or snapshots.is_empty())
}

fn Timeline.next_snapshot(self, snapshots: [Taken]) -> Taken {
  previous = snapshots.last_where(taken => @has(taken))?.snapshot.year
  Taken { timeline: @number, snapshot: Frozen.of(@world.snapshot(previous)) }
}

// The first year that can be gone back to, which is the same in every timeline.
pub fn Timelines.earliest_year(self) -> Size? { @snapshots.first()?.snapshot.year }

pub fn Timelines.is_full(self) -> Bool { @all.size == max_timelines }

pub fn Timelines.can_go_back_to(self, year: Int) -> Bool {
  @earliest_year() is some(earliest) and earliest <= year <= @world().year()
}

// Starts a new timeline at the very start of a year of the running one, and runs that instead.
pub fn Timelines.go_back(edit self, year: Size) {
  require @can_go_back_to(year) and not @is_full()

  // Every timeline is kept where it stopped, including the one that's left.
  claim @all[..@running] == old @all and @all.size == @running + 1 and @snapshots == old @snapshots
  claim @current().number == old @next_number and @world().now == start_of(year)

  left = @current()
  timeline = Timeline {
    number: @next_number,
    forks: left.lineage().map(fork => Fork { from: fork.from, year: min(fork.year, year) }),
    world: left.world.as_of(year, @past(left).filter(snapshot => snapshot.year <= year)),
  }

  @running = @all.size
  @all.push(Frozen.of(timeline))
  @next_number += 1
}

pub fn Timelines.resume(edit self, position: Size) {
  require position < @all.size

  claim self == Timelines { ..old self, running: position }

  @running = position
}

// Its snapshots go with it, except for those that another timeline has.
pub fn Timelines.erase(edit self, position: Size) {
  require position < @all.size and position != @running

  claim @all == (old @all)[..position] + (old @all)[position + 1..]
  claim @current() == (old self).current()
  claim every timeline in @all {
    snapshots_of(timeline, @snapshots) == snapshots_of(timeline, old @snapshots)
  }

  @all.remove(position)
  if position < @running { @running -= 1 }
  @snapshots.retain(taken => @all.any(timeline => timeline.has(taken)))
  prove every timeline in @all {
    snapshots_of(timeline, @snapshots) == snapshots_of(timeline, old @snapshots)
  } by {
    keeps_its_own(timeline, @all, old @snapshots)
  }
}

proof fn keeps_its_own(timeline: Frozen<Timeline>, all: [Frozen<Timeline>], snapshots: [Taken]) {
  require all.has(timeline)

  claim snapshots_of(timeline.value, snapshots.filter(taken => all.any(each => each.has(taken))))
    == snapshots_of(timeline.value, snapshots)

  if snapshots.size > 0 {
    keeps_its_own(timeline, all, snapshots[..snapshots.size - 1])
  }
}
