// Going back to an earlier year, by restoring a snapshot and living the years since then again.
part of world

// The start of a year, before the user did anything in it. It holds only what can't be worked out
// from any later state of that world, which still has the land, the tree and each change of
// climate.
pub type Snapshot {
  pub readonly year: Size,
  wildlife: Wildlife,
  living: List<(SpeciesId, Record)>,
  // Those since the snapshot before. The world's own chronicle thins them out as they age.
  pub readonly censuses: List<Census>,
}
  claim every animal in @wildlife.creatures { animal.death is none }

  // allow(slow-guard): it's tested only on loading, and the island feeds a few thousand at most.
  claim creature.are_numbered(@wildlife.creatures, @wildlife.next_id)

pub Snapshot is Bytes

pub fn start_of(year: Size) -> Step { year * body.steps_per_year }

// `previous` is the year of the snapshot before, and must be recent enough that no census since has
// been thinned out.
pub fn World.snapshot(self, previous: Size?) -> Snapshot {
  require @now == start_of(@year())

  Snapshot {
    year: @year(),
    wildlife: @wildlife,
    living: @tree.living().map(id => (id, @chronicle.records[id])),
    censuses: @chronicle.censuses.filter(census => census.year > (previous else -1)),
  }
}

// Returns this world as it was at the start of a year, before the user did anything in it. The
// snapshots are all those that were taken of it up to then, in order.
pub fn World.as_of(self, year: Size, snapshots: [Frozen<Snapshot>]) -> World uses nothing {
  require snapshots.last() is some(latest) and latest.year <= year <= @year()

  claim result.now == start_of(year)

  var world = @restored(snapshots)
  while world.now < start_of(year) {
    world.repeat_meddling(self)
    _ = world.step()
  }

  // An older version may have run those years, and put a split in another place. Its story stands.
  told = @tree.as_of(instant.in_step(world.now))
  if told.matches_but_for_places(world.tree) and is_tree_of(world.wildlife.creatures, told) {
    return World { ..world, tree: told }
  }

  world
}

// Does what the user did at this date in the history of a later world.
fn World.repeat_meddling(edit self, later: World) {
  claim @now == old @now

  change = later.chronicle.climate_changes.first_where(each => each.step == @now)
  climate = change?.after else @land.climate
  for id, species in later.tree.species {
    if species.ending is some(ending) and ending.when() == instant.after_step(@now) {
      // The dials may have been turned both before and after.
      @set_climate(ending.climate)
      _ = @wipe_out(id)
    }
  }

  @set_climate(climate)
}

// The world of the last of the snapshots.
fn World.restored(self, snapshots: [Frozen<Snapshot>]) -> World {
  claim result.now == start_of(snapshots[snapshots.size - 1].year)

  latest = snapshots[snapshots.size - 1]
  now = start_of(latest.year)
  var land = copy @land
  if @chronicle.climate_changes.first_where(change => change.step >= now) is some(next) {
    land.climate = next.before
  }

  tree = @tree.as_of(instant.in_step(now))
  censuses = snapshots.flat_map(snapshot => snapshot.censuses)
  chronicle = @chronicle.as_of(latest.year, censuses, latest.living, tree.species.size)
  if not is_tree_of(latest.wildlife.creatures, tree) { panic("the snapshot is of another history") }
  World { seed: @seed, now, land, wildlife: latest.wildlife, tree, chronicle }
}

fn is_tree_of(creatures: [Creature], tree: Tree) -> Bool {
  claim result == matches_tree(creatures, tree)

  creatures.all(animal => animal.species < tree.species.size) and every id in 0..tree.species.size {
    tree.is_living(id) == creatures.any(animal => animal.species == id)
  }
}
