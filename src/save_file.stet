// What this copy of the program may do to a world's file. It replaces only one that it loaded or
// wrote. To the user, a world is all of an island's timelines, so that's what is saved.
// save_format.stet has the file's layout, and safe_file.stet does the replacing.
import file_changes
import io
import ./safe_file
import ./save_format { Stored, Unusable, checksum_of, decode, encode }
import ./timelines { Timelines }

// Writes of one file take turns. A copy of the program that's stuck in one mustn't hang this one.
// These limit only the wait for a turn, since a large world can take any time to write.
pub const wait_to_save = 30s
const wait_to_keep = 5s

// What this copy of the program knows of its file, which other copies may be using too.
pub type SaveFile {
  // The checksum of the file that it last loaded or wrote.
  latest: u32? = none,
  // Those of the writes that have failed since. One may be in the file, but not yet on the disk.
  unsure: List<u32> = [],
}

pub fn SaveFile.new() -> SaveFile { SaveFile {} }

fn SaveFile.is_own(self, checksum: u32) -> Bool { @latest == checksum or @unsure.has(checksum) }

fn SaveFile.note_own(edit self, contents: [u8]) {
  self = SaveFile { latest: checksum_of(contents) }
}

fn SaveFile.note_unsure(edit self, contents: [u8]) { @unsure.push(checksum_of(contents)) }

// Returns the save in a file that's about to be replaced, and fails unless this copy may do that.
fn SaveFile.own_save(self, contents: [u8]) -> Timelines {
  save = decode(contents).save
  if not @is_own(checksum_of(contents)) { fail Unusable.another_save }
  save
}

// Returns none if there's no such file.
pub fn SaveFile.load(edit self, path: Path) -> Stored? {
  contents = try safe_file.read_if_present(path)
  stored = decode(contents)
  @note_own(contents)
  stored
}

// Whether this world is the file's save, and the one that the next start would resume. It looks,
// since anything may have happened to the file since the last save. A file that can't be read is no
// use, whatever the reason.
pub fn SaveFile.holds(self, path: Path, timelines: Timelines) -> Bool {
  found = decode(safe_file.read_if_present(path) else return false) catch _ { return false }
  found.save == timelines and found.unsaved is none and @unsure.is_empty()
}

// Makes this world the save, in place of the last one and of any unsaved world beside it.
pub fn SaveFile.save(edit self, path: Path, timelines: Timelines) {
  // It writes this world, over nothing but a readable save of its own.
  claim before safe_file.replace_if_unchanged(seen, replaced, written) {
    replaced == path
      and decode(written) == Stored { save: timelines }
      and (old self).may_replace(seen)
  }

  contents = encode(timelines)
  safe_file.replace_checked(path, contents, wait_to_save, found => {
    _ = @own_save(found)
  }) catch io.Error(problem) {
    @note_unsure(contents)
    fail problem
  }

  @note_own(contents)
}

// Has the next start resume this world. It becomes the save only if there's no file yet.
pub fn SaveFile.keep(edit self, path: Path, timelines: Timelines) {
  claim before safe_file.replace_if_unchanged(seen, replaced, written) {
    replaced == path
      and (old self).may_replace(seen)
      and keeps_save(seen, written)
      and decode(written).newest() == timelines
  }

  safe_file.refuse_pipe(path)
  contents = safe_file.read_if_present(path)
    else return @write_keeping_save(path, Stored { save: timelines }, wait_to_keep)
  found = decode(contents)

  // Another copy's file can't be replaced. But if it has this world, there's nothing to rescue.
  if not @is_own(checksum_of(contents)) and found.has(timelines) { return }

  // A file that's right already needs no write, unless one has failed, and it may not be on the
  // disk.
  kept = Stored {
    save: found.save,
    unsaved: if timelines == found.save { none } else { timelines },
  }

  if found == kept and @unsure.is_empty() { return }
  @write_keeping_save(path, kept, wait_to_keep)
}

// Loads the file for the key l, and so removes this copy's unsaved world from it. One that another
// copy kept counts as that copy's save, so it stays, and is loaded.
pub fn SaveFile.reload(edit self, path: Path) -> Stored? {
  claim before safe_file.replace_if_unchanged(seen, replaced, written) {
    replaced == path and (old self).may_replace(seen) and keeps_save(seen, written)
  }

  contents = try safe_file.read_if_present(path)
  var found = decode(contents)
  if found.unsaved is not none and @is_own(checksum_of(contents)) {
    found.unsaved = none
    @write_keeping_save(path, found, wait_to_save)
  } else {
    @note_own(contents)
  }

  found
}

// Changes only what's beside the save. So it fails if the save isn't the one that it's given.
fn SaveFile.write_keeping_save(edit self, path: Path, stored: Stored, wait: Duration) {
  claim before safe_file.replace_if_unchanged(seen, replaced, written) {
    replaced == path
      and decode(written) == stored
      and (old self).may_replace(seen)
      and keeps_save(seen, written)
  }

  contents = encode(stored.save, stored.unsaved)
  safe_file.replace_checked(path, contents, wait, found => {
    if @own_save(found) != stored.save { fail Unusable.another_save }
  }) catch io.Error(problem) {
    @note_unsure(contents)
    fail problem
  }

  @note_own(contents)
}

// The file is missing, or else it can be read, and this copy wrote or loaded it.
spec fn SaveFile.may_replace(self, seen: file_changes.Snapshot) -> Bool {
  if seen.bytes is some(found) {
    decode(found) succeeds and @is_own(checksum_of(found))
  } else {
    true
  }
}

pub spec fn keeps_save(seen: file_changes.Snapshot, written: [u8]) -> Bool fails Unusable {
  if seen.bytes is some(found) { decode(written).save == decode(found).save } else { true }
}
