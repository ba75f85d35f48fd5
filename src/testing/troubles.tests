// What can happen to a world's file behind the program's back.
import io
import system { FakeDisk }
import tasks
import unix { FileInfo }
import ../save_format
import ../timelines { Timelines }

with Fs, Disk, FileInfo = FakeDisk.new()

pub type Trouble = spoiled | cut_short | denied | another_save | another_kept | another_is_stuck

// The file has to hold a world already.
pub fn cause(trouble: Trouble, path: Path = "island.world") {
  name = path.display()
  match trouble {
    :spoiled => Fs.files[name] = copy "shopping list".bytes
    :cut_short => Fs.files[name].truncate(1000)
    :denied => Fs.denied.push(name)
    :another_save => Fs.files[name] = save_format.encode(Timelines(2))
    :another_kept => Fs.files[name] = save_format.encode(Timelines(1), Timelines(2))
    :another_is_stuck => hold(path, 1m)
  }
}

// Begins a write as another program would, and gives it up after this long.
pub fn hold(path: Path, time: Duration) {
  io.save_with(path, _ => {
    _ = tasks.sleep(time)
    fail io.error(path, :canceled)
  }) catch _ {}
}

// The name that the first rescue of island.world gets, and then the second and so on.
pub fn rescue_name(index: Int) -> Text {
  if index == 0 { "island.world.rescued" } else { "island.world.rescued-{index + 1}" }
}
