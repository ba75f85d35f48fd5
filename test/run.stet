// Plays the built program: it splits an island, races until the tree branches, goes back, wipes
// out a species, saves, and resumes the world in a second process. Then it has a world rescued
// outside the working folder, where the program's limits could get in the way, and stops the
// program on a terminal that has stalled.
import exec
import io
import tasks
import unix { SignalKind }
import ./player { play, play_and_quit, wait_for_end }

fn check_rescue(path: Path) {
  at_hangup = play(path.display(), [("5", "25 years/s"), (" ", "paused")], (child, terminal) => {
    io.save(path, "my notes")
    _ = Exec.signal(child, :hup, false)
    if not wait_for_end(child, terminal) is :killed(1) { panic("it didn't end by the signal") }
  })

  rescued = play_and_quit("{path.display()}.rescued", [("", "Resumed in year")])
  if rescued != at_hangup {
    panic("it was closed at {at_hangup}, and resumed at {rescued}")
  }
}

fn year_in(top_row: Str) -> Int {
  top_row.words().get(1)?.to_int() else panic("it has the year")
}

// Nothing is read from the terminal after the last step, so it fills up as the world races on.
fn check_stall(path: Path, signal: SignalKind, first: (Str, Str), resumed_as: Str) {
  last_shown = play(path.display(), [first, ("5", "25 years/s")], (child, _) => {
    _ = tasks.sleep(5s)
    _ = Exec.signal(child, signal, false)
    ending = tasks.limit_waits(30s, () => exec.wait_for_end(child))
    if ending is not :killed(_) { panic("it didn't end by the signal") }
  })

  if io.exists("{path}.rescued") or not io.exists(path) { panic("it wasn't kept in its file") }
  resumed = play(path.display(), [("", resumed_as)], (_, _) => {})
  if year_in(resumed) <= year_in(last_shown) {
    panic("it raced on from {last_shown}, and resumed at {resumed}")
  }
}

fn main() {
  at_save = play_and_quit("island.world", [
    ("", "small grazer"),
    ("rrrrrr", "sea +60 m"),
    ("5", "has branched off"),
    (" t\x1b[B", "split from the"),
    ("\r", "Their lines parted"),
    ("c", "Average coat"),
    ("b20\r", "Timeline 2 begins"),
    ("v\x1b[A", "parted in year 20"),
    ("tk", "Wipe out the"),
    ("y", "you wiped out the last"),
    ("w", "Saved year"),
  ])

  resumed = play_and_quit("island.world", [
    ("", "Resumed in year"),
    ("t", "Year 0: the island was stocked"),
    ("", "Last 30 deaths: you 30."),
  ])
  if resumed != at_save { panic("it was saved at {at_save}, and resumed at {resumed}") }

  io.with_temp_folder(folder => {
    check_rescue("{folder}/a.world")
    check_stall("{folder}/b.world", :term, ("w", "Saved year"), "unsaved. The save is of year 0.")
    check_stall("{folder}/c.world", :hup, ("", "A new island"), "Press space to carry on.")
  })
}
