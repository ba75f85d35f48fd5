import file_details
import sim
import system { FakeDisk, FakeLog }
import tasks
import unix { FileControl, FileInfo }
import ./rescue
import ./save_format { old_file }
import ./testing/running { run_steps }
import ./world { World }

test "an old file counts as saved, and its save outlasts a world that's kept beside it"
    with Fs, Disk, FileInfo = FakeDisk.new() {
  Fs.files["island.world"] = old_file(World(1))
  var file = SaveFile()
  var resumed = (file.load("island.world") else panic("it's there")).newest()
  file.keep("island.world", resumed)
  expect file.holds("island.world", resumed) and Fs.files["island.world"] == old_file(World(1))
  run_steps(edit resumed, 30)
  file.keep("island.world", resumed)
  expect decode(Fs.files["island.world"]).unsaved == resumed
  expect file.reload("island.world") == Stored { save: Timelines.without_past(World(1)) }
}

// A simulation tries as many faults as it has steps for, so what its runs share is made only once.
const earlier_file = encode(Timelines(1))
const later_file = encode(Timelines(2))
const file_with_unsaved = encode(Timelines(1), Timelines(2))

// Puts these bytes on the disk, and returns what a copy of the program that wrote them knows.
fn start_with(contents: [u8]) -> SaveFile {
  io.save("island.world", contents)
  SaveFile { latest: checksum_of(contents) }
}

test "crashes and disk faults during a save leave the old world or the new one"
    with Fs, Disk, FileInfo = FakeDisk.new() {
  file = start_with(earlier_file)
  later = decode(later_file).save
  is_saved = simulate(() => sim.with_crashes(() => {
    var restarted = copy file
    restarted.save("island.world", later) catch _ { return false }
    true
  }))

  Disk.restart(Sim.below(9))
  found = Fs.files["island.world"]
  expect found == later_file or (found == earlier_file and not is_saved)
}

test "crashes and disk faults leave the save whole, as an unsaved world is kept or removed"
    with Fs, Disk, FileInfo = FakeDisk.new(), Log = FakeLog.new() {
  is_keeping = each(true, false)
  file = start_with(if is_keeping { earlier_file } else { file_with_unsaved })
  is_done = simulate(() => sim.with_crashes(() => {
    // A crash ends the program, and takes its running world with it, so there's no second try.
    if Log.lines.has("started") { return false }
    Log.line("started")
    var running = copy file
    {
      if is_keeping {
        running.keep("island.world", decode(later_file).save)
      } else {
        _ = running.reload("island.world")
      }
    } catch _ {
      return false
    }

    true
  }))

  Disk.restart(Sim.below(9))
  found = Fs.files["island.world"]
  expect found == earlier_file or found == file_with_unsaved
  if is_done { expect (found == file_with_unsaved) == is_keeping }
}

test "keeping the save writes nothing, even beside another copy's unsaved world"
    with Fs, Disk, FileInfo = FakeDisk.new() {
  var file = SaveFile()
  file.save("island.world", Timelines(1))
  var other = copy file
  if each(false, true) { other.keep("island.world", Timelines(2)) }
  before = Fs.changes_tried
  file.keep("island.world", Timelines(1))
  expect Fs.changes_tried == before
}

test "a save that fails after it has reached the file isn't trusted, and can be replaced"
    with Fs, Disk, FileInfo = FakeDisk.new() {
  var file = SaveFile()
  file.save("island.world", Timelines(1))
  Fs.free_bytes = 0
  expect file.save("island.world", Timelines(2)) fails io.Error { .. }
  Fs.free_bytes = 1 << 30
  if each(false, true) { Fs.files["island.world"] = encode(Timelines(2)) }
  expect not file.holds("island.world", Timelines(2))
  file.save("island.world", Timelines(3))
  expect file.holds("island.world", Timelines(3))
  expect decode(Fs.files["island.world"]).save.world().seed == 3
}

const islands: List<World> = [1, 2, 3, 4].map(seed => World(seed))
const lone_file = encode(Timelines.without_past(islands[0]))

test "of the copies that save different worlds at the same time, just one succeeds"
    with Fs, Disk, FileInfo = FakeDisk.new() {
  contenders = islands[..3].map(island => Timelines.without_past(island))
  outcomes = simulate(only: [], () => tasks.map(contenders, timelines => {
    var file = SaveFile()
    file.save("island.world", timelines) catch Unusable.another_save { return false }
    true
  }))

  kept = decode(Fs.files["island.world"])
  expect outcomes == contenders.map(timelines => Stored { save: timelines } == kept)
}

test "of the copies that are closed at the same time, one is kept and the rest are rescued"
    with Fs, Disk, FileInfo = FakeDisk.new() {
  file = start_with(lone_file)
  contenders = islands[1..].map(island => Timelines.without_past(island))
  simulate(only: [], () => {
    _ = tasks.map(contenders, timelines => {
      var own = copy file
      own.keep("island.world", timelines) catch Unusable.another_save {
        _ = rescue.save_beside("island.world", timelines)
      }
    })
  })

  names = ["island.world", "island.world.rescued", "island.world.rescued-2"]
  found = names.map(name => decode(Fs.files[name]))
  expect Fs.files.size == 3
    and contenders.all(timelines => found.any(each => each.newest() == timelines))
  expect found[0].save == Timelines.without_past(islands[0])
}

test "a pipe in the file's place is refused, and not waited for"
    with Fs, Disk, FileInfo, FileControl = FakeDisk.new() {
  file_details.make_pipe("island.world", 0o600)
  var file = SaveFile()
  expect file.keep("island.world", Timelines(1)) fails io.Error { reason: :not_file, .. }
  expect file.save("island.world", Timelines(1)) fails io.Error { reason: :not_file, .. }
}
