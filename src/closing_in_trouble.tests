// What closing the terminal writes and says, when something has happened to the world's file.
import ./climate
import ./main { run_and_meddle, saved }
import ./save_format
import ./testing/troubles { Trouble, cause, hold, rescue_name }
import ./timelines { Timelines }

with main

test "a signal doesn't put an unchanged world back over another copy's save" {
  run_as_written()
  Fs.files["island.world"] = save_format.encode(Timelines(1))
  Signals.after(2s, :hup)
  run_and_meddle(1s, () => cause(:another_save))
  expect saved().world().seed == 2
}

test "a signal saves an unchanged world if its file is gone" {
  run_as_written()
  Fs.files["island.world"] = save_format.encode(Timelines(1))
  Signals.after(2s, :hup)
  run_and_meddle(1s, () => _ = Fs.files.swap_remove("island.world"))
  expect Fs.files.has("island.world") and saved().world().seed == 1
}

test "closing the terminal doesn't put a new island over one that another copy has saved" {
  run_as_written()
  Env.arguments = ["--seed", "1"]
  Signals.after(2s, :hup)
  run_and_meddle(1s, () => cause(:another_save))
  expect saved().world().seed == 2
}

test "a file that's spoiled while the world runs is left alone when the terminal closes" {
  run_as_written()
  Env.arguments = ["a.world", "--seed", "5"]
  Stdin.after(2s, each("ly", " "))
  Signals.after(3s, each(:hup, :term))
  run_and_meddle(1s, () => cause(:spoiled, "a.world"))
  expect Fs.files["a.world"] == "shopping list" and Terminal.mode is :normal
  expect Log.lines.any(line => line.contains("can't save over a.world: it isn't a saved world"))
}

// Resumes island 1, cools its north, and gets a hangup once `meddle` has begun. Returns that world.
fn close_in_trouble(meddle: concurrent fn()) -> Timelines {
  var timelines = Timelines(1)
  Fs.files["island.world"] = save_format.encode(timelines)
  Stdin.after(1s, "n")
  Signals.after(3s, :hup)
  run_and_meddle(2s, meddle)
  expect Signals.exit_signal == :hup
  timelines.set_climate(climate.Climate { north: -3 })
  timelines
}

test "whatever is wrong with its file, the running world goes to the first name that's free" (
  is_taken: [Bool; 4],
) {
  run_as_written()
  set_time_limit(120s)
  trouble = each(Trouble.all)
  for index in 0..is_taken.size {
    if is_taken[index] { Fs.files[rescue_name(index)] = [] }
  }

  name = rescue_name(is_taken.find(false) else is_taken.size)
  timelines = close_in_trouble(() => cause(trouble))
  is_rescued = Fs.files.get(name) == save_format.encode(timelines)
  expect is_rescued and Log.lines.any(line => line.ends_with(name))

  // Apart from that, the files are as they'd be if the program had never run.
  _ = Fs.files.swap_remove(name)
  left = copy Fs.files["island.world"]
  Fs.files["island.world"] = save_format.encode(Timelines(1))
  cause(trouble)
  is_untouched = Fs.files["island.world"] == left
  taken = is_taken.count(each => each)
  expect is_untouched and Fs.files.size == 1 + taken
  expect Fs.files.count((_, contents) => contents.is_empty()) == taken
}

test "a file that another program holds is waited for, but only for 5 seconds" {
  run_as_written()
  held_after_hangup = each(1s, 4.9s, 5.1s, 20s)
  timelines = close_in_trouble(() => hold("island.world", 1s + held_after_hangup))
  is_kept = saved() == timelines
  is_rescued = Fs.files.get(rescue_name(0)) == save_format.encode(timelines)
  expect is_kept == (held_after_hangup < 5s) and is_rescued != is_kept
}

test "if no file can be written, it says why, and the save is still whole" {
  run_as_written()
  _ = close_in_trouble(() => Fs.free_bytes = 100)
  expect Fs.files.size == 1 and Fs.files["island.world"] == save_format.encode(Timelines(1))
  expect Log.lines.any(
    line => line.contains(`rescue the running world to "island.world.rescued": `)
  )
}
