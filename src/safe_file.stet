// Reads and replaces a file that other programs may be using too. This knows nothing of worlds.
import file_changes
import io

// The file holds either its old contents or the new ones, even if the power fails. If `check` fails
// on the old ones, it's left alone, and if they change after passing, they're checked again. `wait`
// limits only the wait for another program's write.
pub fn replace_checked<E>(path: Path, contents: [u8], wait: Duration, check: fn([u8]) fails E) {
  loop {
    refuse_pipe(path)
    seen = file_changes.snapshot(path)
    if seen.bytes is some(found) { check(found) }
    replace_if_unchanged(seen, path, contents, wait) catch io.Error { reason: :changed, .. } {
      continue
    }

    break
  }
}

// Snapshot's own method can't limit the wait for a turn without limiting the write too.
fn replace_if_unchanged(seen: file_changes.Snapshot, path: Path, contents: [u8], wait: Duration) {
  claim before io.update(updated) { updated == path }
  claim never uses files except [io.update]

  io.update(path, wait: wait, found => {
    claim if succeeds { found == seen.bytes and result == contents }

    if found != seen.bytes { fail io.error(path, :changed) }
    copy contents
  })
}

// Reading one could wait for ever.
pub fn refuse_pipe(path: Path) {
  if io.stat(path)?.kind is some(:pipe) { fail io.error(path, :not_file) }
}

pub fn read_if_present(path: Path) -> List<u8>? {
  io.read(path) catch io.Error { reason: :missing, .. } { none }
}
