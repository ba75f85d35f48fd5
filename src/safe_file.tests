import sim
import system { FakeDisk }
import tasks
import unix { FileInfo }

with Fs, Disk, FileInfo = FakeDisk.new()

type Unreadable {}

// A few bytes stand in for a world in these tests, so that there's time to try every fault.
fn replace_stand_in(contents: Str) -> Bool {
  replace_checked("island.world", contents, 30s, found => {
    if not found.ends_with(" world") { fail Unreadable {} }
  }) catch _ {
    return false
  }

  true
}

test "no fault tears a file, or lets an unreadable one be replaced" {
  earlier = each("old world", "shopping list")
  io.save("island.world", earlier)
  is_saved = simulate(() => sim.with_crashes(() => replace_stand_in("new world")))
  Disk.restart(Sim.below(9))
  found = Fs.files["island.world"]
  expect (found == "new world" and earlier == "old world") or (found == earlier and not is_saved)
}

test "writes that pass their check take turns, and all succeed" {
  worlds = ["first world", "second world", "third world"]
  outcomes = simulate(only: [], () => tasks.map(worlds, contents => replace_stand_in(contents)))
  expect outcomes == [true, true, true]
  expect worlds.any(contents => Fs.files["island.world"] == contents)
}

test "a file that's spoiled in the middle of a save is left alone" {
  io.save("island.world", "old world")
  expect replace_checked("island.world", "new world", 30s, found => {
    if found != "old world" { fail Unreadable {} }
    Fs.files["island.world"] = copy "shopping list".bytes
  }) fails Unreadable {}

  expect Fs.files["island.world"] == "shopping list"
}
