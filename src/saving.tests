// The keys w, l and q, and what the screen says when they fail. save_file.tests has crashes and
// faults in a write, and two_copies.tests has two programs that use one file.
import system { FakeDisk }
import unix { FileInfo }
import ./testing/terminal { Terminal, down, up }
import ./testing/troubles { Trouble, cause }
import ./timelines { Timelines }

with Fs, Disk, FileInfo = FakeDisk.new()

test "w saves, and l goes back to that save after asking" {
  var terminal = Terminal()
  _ = terminal.wait(5)
  expect terminal.press("nw").contains("Saved year 0 in island.world")
  saved = terminal.app.timelines
  _ = terminal.press("rrr")
  _ = terminal.wait(5)
  expect terminal.press("l").contains("Go back to the last save")
  expect terminal.wait(2).contains("paused") and terminal.app.world().now == 10
  expect terminal.press("n\x1b").contains("north -3°C") and terminal.app.world().now == 10
  expect terminal.press("ly").contains("Resumed") and terminal.app.timelines == saved
  expect terminal.wait(2).contains("paused") and terminal.app.timelines == saved
}

test "which timeline is running is part of what's saved" {
  var terminal = Terminal.with_two_timelines()
  expect terminal.press("wv" + up + "\rq").contains("Save this world")
  expect terminal.press("\x1bly").contains("Year 1 · timeline 2")
  _ = terminal.press("v" + up + "\rv" + down + "\rq")
  expect terminal.session.has_quit()
}

test "with no save, or a damaged one, l keeps the world that's running" {
  var terminal = Terminal()
  _ = terminal.wait(5)
  expect terminal.press("ly").contains("no save yet")
  Fs.files["island.world"] = copy "shopping list".bytes
  expect terminal.press("ly").contains("isn't a saved world") and terminal.app.world().now == 5
}

test "no key saves over a file that can't be read, until it's moved away" {
  var terminal = Terminal()
  _ = terminal.press("wn")
  spoiled = each(copy "shopping list".bytes, [], copy Fs.files["island.world"][..1000])
  Fs.files["island.world"] = spoiled
  screen = terminal.press(each("w", "qy", "\x03y"))
  expect screen.contains("Not saved") and screen.contains("Move it away")
  expect Fs.files["island.world"] == spoiled
  expect terminal.app.is_paused and not terminal.session.has_quit()

  _ = Fs.files.swap_remove("island.world")
  expect terminal.press("w").contains("Saved year 0")
}

test "q asks first, once l has found that the save is gone or spoiled" {
  var terminal = Terminal()
  _ = terminal.press("w")
  Fs.files["island.world"] = copy "shopping list".bytes
  if each(false, true) { _ = Fs.files.swap_remove("island.world") }
  expect terminal.press("lyq").contains("Save this world") and not terminal.session.has_quit()
}

test "q asks first if the save has been removed behind its back" {
  var terminal = Terminal()
  _ = terminal.press("w")
  _ = Fs.files.swap_remove("island.world")
  expect terminal.press("q").contains("Save this world") and not terminal.session.has_quit()
}

test "if the save fails, it doesn't quit, and the last save is still whole" {
  var terminal = Terminal()
  _ = terminal.press("w")
  before = Fs.files["island.world"]
  _ = terminal.wait(2)
  Fs.free_bytes = 100
  expect terminal.press("qy").contains("Not saved") and not terminal.session.has_quit()
  expect Fs.files["island.world"] == before
  expect terminal.press("q").contains("Save this world") and not terminal.session.has_quit()
}

// As it is after a save, these keys, a closed terminal and a new start.
fn Terminal.with_unsaved(typed: Str) -> Terminal {
  var terminal = Terminal()
  _ = terminal.press("w" + typed)
  terminal.close_and_start()
  terminal
}

test "if l can't remove the unsaved world from the file, it says why and keeps the running one" {
  var terminal = Terminal.with_unsaved("n")
  before = Fs.files["island.world"]
  Fs.free_bytes = 100
  screen = terminal.press("ly")
  expect screen.contains("Not loaded") and screen.contains("north -3°C")
  expect Fs.files["island.world"] == before
  Fs.free_bytes = 1 << 30
  expect terminal.press("ly").contains("Resumed") and terminal.app.timelines == Timelines(1)
}

test "turning a dial back to the save doesn't leave a stale unsaved world for the next start" {
  var terminal = Terminal.with_unsaved("n")
  expect terminal.press("Nq").contains("Save this world") and terminal.app.timelines == Timelines(1)
  terminal.app.file.keep(terminal.path, terminal.app.timelines)
  expect Fs.files["island.world"] == save_format.encode(Timelines(1))
}

test "a refused save says why, even if the file's name is as wide as the screen" {
  var terminal = Terminal()
  terminal.path = "documents/games/island-evolution/saved-worlds/the-frozen-north.world"
  Fs.files[terminal.path.display()] = copy "shopping list".bytes
  expect terminal.press("w").contains("it isn't a saved world")
}

type Unreadable = Trouble where it is :spoiled | :cut_short | :denied

table reason_for(trouble: Unreadable) -> Str {
  :spoiled   => "it isn't a saved world"
  :cut_short => "it's damaged"
  else       => "access is denied"
}

type NameLength = Int where 1 <= it <= 200

test "whatever its file is called, a save or a reload that fails says why" (
  length: NameLength,
  trouble: Unreadable,
  is_saving: Bool,
) {
  var terminal = Terminal()
  name = "x".repeat(length)
  terminal.path = "worlds/{name}"
  Fs.files["worlds/{name}"] = save_format.encode(terminal.app.timelines)
  cause(trouble, terminal.path)
  screen = terminal.press(if is_saving { "w" } else { "ly" })
  expect screen.contains(if is_saving { "Not saved" } else { "Not loaded" })
  expect screen.contains(reason_for(trouble))
  expect screen.contains("Move it away") == (is_saving and trouble is not :denied)
}
