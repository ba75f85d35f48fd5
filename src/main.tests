// Starting the program and quitting it. closing.tests says where to test being stopped by a signal.
import ./testing/running { run_steps }

with main

test "a world is saved on the way out, and resumed where it was" {
  // If a key were lost, the program would rightly keep running.
  run_as_written()
  Env.arguments = ["mine.world", "--seed", "7"]
  Stdin.after(1s, "n")
  Stdin.after(2s, "qy")
  expect main() == 0 and Terminal.mode is :normal
  var expected = saved("mine.world")
  expect expected.world().seed == 7
    and expected.world().land.climate.north == -3
    and expected.world().now > 0

  Env.arguments = ["mine.world"]
  Stdin.after(1s, " ")
  Stdin.after(2s, "wq")
  expect main() == 0 and Stdout.out.contains("Resumed")
  later = saved("mine.world")
  expect later.world().now > expected.world().now
  run_steps(edit expected, later.world().now - expected.world().now)
  expect later == expected
}

test "x, or a second Ctrl-C, quits without saving" {
  run_as_written()
  Stdin.after(1s, each("qx", "\x03\x03"))
  expect main() == 0 and Fs.files.is_empty() and Terminal.mode is :normal
}

test "a file that isn't a world is left alone" {
  Fs.files["island.world"] = copy "shopping list".bytes
  Stdin.after(1s, "qx")
  expect main() == 1 and Fs.files["island.world"] == "shopping list"
  expect Log.lines.any(line => line.contains("it isn't a saved world"))
}

test "a new island never replaces a saved one" {
  run_as_written()
  Fs.files["island.world"] = save_format.encode(Timelines(1))
  Env.arguments = ["--seed", "2"]
  expect main() == 1 and saved().world().seed == 1
  expect Log.lines.any(line => line.contains("already holds a world"))
}

test "it says so if there's no terminal" {
  Terminal.attached = false
  expect main() == 1 and Log.lines.any(line => line.contains("can't use the terminal"))
}

table Mistake | arguments: Str    | exit_code: u8 | message: Str {
  bad_seed    | "--seed x"        | 2             | "--seed has to be an integer"
  two_files   | "a.world b.world" | 2             | "too many arguments"
  folder      | "."               | 1             | "it's a folder"
}

test "a mistake in the command line is explained, and nothing is written" {
  mistake = each(Mistake.all)
  Env.arguments = mistake.arguments.words().map(word => copy word)
  expect main() == mistake.exit_code and Fs.files.is_empty()
  expect Log.lines.any(line => line.contains(mistake.message))
}
