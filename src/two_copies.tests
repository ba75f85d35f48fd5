// Two copies of the program take turns with one file, against models of what it should hold.
// save_file.tests has copies that write at the same time.
import system { FakeDisk }
import unix { FileInfo }
import extra/term_ui as ui
import ./app { App }
import ./main as island
import ./save_format
import ./testing/running { run_steps }
import ./testing/terminal { Terminal }
import ./testing/troubles { rescue_name }
import ./timelines { Timelines }

with Fs, Disk, FileInfo = FakeDisk.new()

type Side = first | second

// After `close` or `quit`, that copy is started again.
type Move = change(Side) | save(Side) | reload(Side) | close(Side) | quit(Side) | remove_file

// A copy makes an island of its own if there's no file. It has no room to draw, which is quicker.
fn start(side: Side) -> Terminal {
  app = island.start(if Fs.files.has("island.world") { none } else { Int(side) })
  Terminal { app, session: ui.Session.new((0, 0)) }
}

fn play(edit copies: List<Terminal>, move: Move) {
  match move {
    :change(side) => run_steps(edit copies[Int(side)].app.timelines, 1)
    :save(side) => _ = copies[Int(side)].press("w")
    :reload(side) => _ = copies[Int(side)].press("ly")
    :close(side) => {
      island.close(edit copies[Int(side)].app)
      copies[Int(side)] = start(side)
    }
    :quit(side) => {
      _ = copies[Int(side)].press("qx")
      copies[Int(side)] = start(side)
    }
    :remove_file => _ = Fs.files.swap_remove("island.world")
  }
}

type MoveWhileOpen = Move where not (it is :close(_) | :quit(_))
type MovesWhileOpen = List<MoveWhileOpen> where it.size <= 12

// Two copies of the program, each with an island of its own, that use one file.
fn two_copies() -> List<Terminal> {
  [Terminal(), Terminal { ..Terminal(), app: App { timelines: Timelines(2) } }]
}

fn timelines_in_file() -> Timelines? {
  save_format.decode(try Fs.files.get("island.world")).newest() catch _ { none }
}

test "a copy replaces the save that it last wrote or loaded, and no other" (moves: MovesWhileOpen) {
  var copies = two_copies(), last_seen: List<Timelines?> = [none, none]
  for move in moves {
    var expected = timelines_in_file()
    match move {
      :save(side) if expected is none or expected == last_seen[Int(side)] => {
        expected = copies[Int(side)].app.timelines
        last_seen[Int(side)] = expected
      }
      :reload(side) if expected is not none => last_seen[Int(side)] = expected
      :remove_file => expected = none
      else => {}
    }

    play(edit copies, move)
    is_as_expected = timelines_in_file() == expected
    expect is_as_expected
  }
}

test "q and l ask exactly when the file doesn't hold the running world" (
  moves: MovesWhileOpen,
  is_spoiled: Bool,
  is_quitting: Bool,
) {
  var copies = two_copies()
  _ = copies[0].press("w")
  for move in moves { play(edit copies, move) }
  if is_spoiled { Fs.files["island.world"] = copy "shopping list".bytes }
  is_safe = timelines_in_file() == copies[0].app.timelines
  _ = copies[0].press(if is_quitting { "q" } else { "l" })
  expect (copies[0].app.question is none) == is_safe
  expect copies[0].session.has_quit() == (is_quitting and is_safe)
}

// What the next start would resume, and what l would then go back to.
data Offer { running: Timelines, save: Timelines }

// Finds out by trying, and then puts the files back.
fn offer() -> Offer? {
  files = copy Fs.files
  if not files.has("island.world") { return none }
  var next = start(:first)
  running = next.app.timelines
  _ = next.press("ly")
  Fs.files = files
  Offer { running, save: next.app.timelines }
}

// What should be in the file and beside it, and what each of two copies last saw in the file.
data Model { file: Offer?, last_seen: List<Offer?>, rescued: List<Timelines> = [] }

fn Model.matches_files(self) -> Bool {
  offer() == @file
    and Fs.files.size == @rescued.size + (if @file is none { 0 } else { 1 })
    and every index, timelines in @rescued {
      Fs.files.get(rescue_name(index)) == save_format.encode(timelines)
    }
}

fn Model.is_free_for(self, side: Side) -> Bool { @file is none or @file == @last_seen[Int(side)] }

fn Model.write(edit self, side: Side, take written: Offer) {
  @file = written
  @last_seen[Int(side)] = @file
}

// Makes the move here, given the copies as they are before it.
fn Model.play(edit self, copies: [Terminal], move: Move) {
  match move {
    :change(_) => {}
    :save(side) => if @is_free_for(side) {
      running = copies[Int(side)].app.timelines
      @write(side, Offer { running, save: running })
    }
    :reload(side) => {
      found = @file else return

      // A world that another copy kept counts as that copy's save.
      running = if @is_free_for(side) { found.save } else { found.running }
      @write(side, Offer { running, save: found.save })
    }
    :close(side) => {
      running = copies[Int(side)].app.timelines
      if @is_free_for(side) {
        @write(side, Offer { running, save: @file?.save else running })
      } else if @file?.save != running and @file?.running != running {
        @rescued.push(running)
      }

      @last_seen[Int(side)] = @file
    }
    :quit(side) => @last_seen[Int(side)] = @file
    :remove_file => @file = none
  }
}

type Moves = List<Move> where it.size <= 10

test "whatever two copies do, only w replaces a save, and closing loses no running world" (
  moves: Moves,
) {
  set_time_limit(120s)
  var model = Model { file: none, last_seen: [none, none] }
  var copies: List<Terminal> = [start(:first), start(:second)]
  for move in [Move.save(:first), :change(:first)] + moves {
    model.play(copies, move)
    play(edit copies, move)
    expect model.matches_files()
    if move is :reload(side) and model.file is some(found) {
      is_loaded = copies[Int(side)].app.timelines == found.running
      expect is_loaded
    }
  }
}
