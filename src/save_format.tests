import ./climate { Climate }
import ./testing/running { run_steps }

test "a world that's reloaded again and again matches one that never was" {
  set_time_limit(120s)
  var kept = Timelines(4), reloaded = Timelines(4)
  for round in 0..16 {
    reloaded = decode(encode(reloaded)).save
    climate = Climate { north: -3 * min(round, 3), sea: 10 * min(round, 4) }
    kept.set_climate(climate)
    reloaded.set_climate(climate)

    // This isn't a whole number of years, so the saves fall in different seasons.
    run_steps(edit kept, 173)
    run_steps(edit reloaded, 173)
    expect reloaded == kept
  }

  expect kept.world().tree.species.size > 1
}

// The bytes that the program wrote before there were timelines.
pub fn old_file(save: World, unsaved: World? = none) -> List<u8> {
  if unsaved is none { return seal("island world\n", bytes.encode(save)) }
  seal("island world+", bytes.encode(StoredV1 { save, unsaved }))
}

test "a file from before there were timelines opens as timeline 1, with no year to go back to" {
  unsaved = each(none, some(World(2)))
  found = decode(old_file(World(1), unsaved))
  expect found.save.world() == World(1) and found.unsaved.map(kept => copy kept.world()) == unsaved
  for timelines in [found.save, found.newest()] {
    expect timelines.all.map(timeline => timeline.number) == [1]
      and timelines.earliest_year() is none
  }
}

test "a file that's cut short or has a changed byte is refused" (
  at: u32,
  change: u8,
  has_unsaved: Bool,
) {
  var contents = encode(Timelines(1), if has_unsaved { Timelines(2) } else { none })
  position = signature.size + Int(at) % (contents.size - signature.size)
  expect decode(contents[..position]) fails Unusable.damaged
  contents[position] ^= max(change, 1)
  expect decode(contents) fails Unusable.damaged
}

test "some other file isn't taken for a world" {
  expect decode("") fails Unusable.not_a_world
  expect decode("shopping list") fails Unusable.not_a_world
}
