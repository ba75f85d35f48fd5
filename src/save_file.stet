// The file that a world is saved in: a signature, a checksum, and then the whole World.
import bytes
import crc
import file_changes
import io
import tasks
import ./world { World }

const signature = "island world\n"
const header_size = signature.size + 4

// What's wrong with the contents of a file.
pub table Unusable | message: LogLine {
  not_a_world      | "it isn't a saved world"
  damaged          | "it's damaged"
  another_save     | "it holds another save"
}

pub fn encode(world: World) -> List<u8> {
  claim decode(result) == world

  body = bytes.encode(world)
  concat([signature, crc.crc32(0, body).le_bytes(), body])
}

pub fn decode(contents: [u8]) -> World {
  if not contents.starts_with(signature) { fail Unusable.not_a_world }
  checksum = contents.le32(signature.size) else fail Unusable.damaged
  body = contents[header_size..]
  if crc.crc32(0, body) != checksum { fail Unusable.damaged }
  bytes.try_decode<World>(body) else fail Unusable.damaged
}

// Saves of one file take turns. A copy of the program that's stuck in one mustn't hang this one.
const time_to_save = 30s

// What this copy of the program knows of its file, which other copies may be using too.
pub type SaveFile {
  // The checksums of the save that it last loaded or wrote, and of any that have failed since,
  // because those may have reached the file all the same.
  own: List<u32> = [],
}

pub fn SaveFile.new() -> SaveFile { SaveFile {} }

fn checksum_of(contents: [u8]) -> u32 { contents.le32(signature.size) else panic("it's a world") }

// The file holds either the old world or the new one, even if the power fails. If it holds anything
// but one of this copy's own saves, this fails and leaves it alone.
pub fn SaveFile.save(edit self, path: Path, world: World) {
  // It writes this world, over nothing but a readable save that's its own or is the same one.
  claim before file_changes.Snapshot.replace_if_unchanged(_, _, written) {
    decode(written) == world
  }

  claim before file_changes.Snapshot.replace_if_unchanged(seen, _, written) {
    if seen.bytes is some(found) {
      decode(found) succeeds
        and ((old @own).has(checksum_of(found)) or checksum_of(found) == checksum_of(written))
    }
  }

  contents = encode(world)
  @own.push(checksum_of(contents))
  replace_file(path, contents, found => {
    _ = decode(found)
    if not @own.has(checksum_of(found)) { fail Unusable.another_save }
  })

  @own = [checksum_of(contents)]
}

// If the file changes after `check` has passed it, it's checked again.
fn replace_file(path: Path, contents: [u8], check: fn([u8]) fails Unusable) {
  tasks.limit_waits(
    time_to_save,
    () => loop {
      seen = file_changes.snapshot(path)
      if seen.bytes is some(found) { check(found) }
      seen.replace_if_unchanged(path, contents) catch io.Error { reason: :changed, .. } { continue }
      break
    },
  )
}

// Returns none if there's no such file.
pub fn SaveFile.load(edit self, path: Path) -> World? {
  contents = io.read(path) catch io.Error { reason: :missing, .. } { return none }
  world = decode(contents)
  @own = [checksum_of(contents)]
  world
}
