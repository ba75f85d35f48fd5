// The file that a world is saved in: a signature, a checksum, and then the whole World.
import bytes
import crc
import file_changes
import io
import tasks
import ./world { World }

const signature = "island world\n"
const header_size = signature.size + 4

// What's wrong with the contents of a file.
pub table Unusable | message: LogLine {
  not_a_world      | "it isn't a saved world"
  damaged          | "it's damaged"
  another_save     | "it holds another save"
}

pub fn encode(world: World) -> List<u8> {
  claim decode(result) == world

  body = bytes.encode(world)
  concat([signature, crc.crc32(0, body).le_bytes(), body])
}

pub fn decode(contents: [u8]) -> World {
  if not contents.starts_with(signature) { fail Unusable.not_a_world }
  checksum = contents.le32(signature.size) else fail Unusable.damaged
  body = contents[header_size..]
  if crc.crc32(0, body) != checksum { fail Unusable.damaged }
  bytes.try_decode<World>(body) else fail Unusable.damaged
}

// Saves of one file take turns. A copy of the program that's stuck in one mustn't hang this one.
const time_to_save = 30s

// What this copy of the program knows of its file, which other copies may be using too.
pub type SaveFile {
  // The checksum of the save that it last loaded or wrote.
  latest: u32? = none,
  // Those of the saves that have failed since. One may be in the file, but not yet on the disk.
  unsure: List<u32> = [],
}

pub fn SaveFile.new() -> SaveFile { SaveFile {} }

fn checksum_of(contents: [u8]) -> u32 { contents.le32(signature.size) else panic("it's a world") }

fn SaveFile.is_own(self, checksum: u32) -> Bool { @latest == checksum or @unsure.has(checksum) }

// The file holds either the old world or the new one, even if the power fails. If it holds anything
// but one of this copy's own saves, this fails and leaves it alone.
pub fn SaveFile.save(edit self, path: Path, world: World) {
  // It writes this world, over nothing but a readable save of its own.
  claim before file_changes.Snapshot.replace_if_unchanged(seen, _, written) {
    decode(written) == world
      and if seen.bytes is some(found) {
        decode(found) succeeds and (old self).is_own(checksum_of(found))
      }
  }

  contents = encode(world)
  replace_file(path, contents, found => {
    _ = decode(found)
    if not @is_own(checksum_of(found)) { fail Unusable.another_save }
  }) catch io.Error(problem) {
    @unsure.push(checksum_of(contents))
    fail problem
  }

  self = SaveFile { latest: checksum_of(contents) }
}

// If the file changes after `check` has passed it, it's checked again.
fn replace_file(path: Path, contents: [u8], check: fn([u8]) fails Unusable) {
  tasks.limit_waits(
    time_to_save,
    () => loop {
      seen = file_changes.snapshot(path)
      if seen.bytes is some(found) { check(found) }
      seen.replace_if_unchanged(path, contents) catch io.Error { reason: :changed, .. } { continue }
      break
    },
  )
}

// Returns none if there's no such file.
pub fn SaveFile.load(edit self, path: Path) -> World? {
  contents = io.read(path) catch io.Error { reason: :missing, .. } { return none }
  world = decode(contents)
  self = SaveFile { latest: checksum_of(contents) }
  world
}

// Whether this world could be resumed from the file. It looks, since anything may have happened to
// the file since the last save. A file that can't be read is no use, whatever the reason.
pub fn SaveFile.holds(self, path: Path, world: World) -> Bool {
  found = decode(io.read(path)) catch _ { return false }
  found == world and @unsure.is_empty()
}
