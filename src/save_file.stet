// The file that a world is saved in: a signature, a checksum, and then the whole World.
import bytes
import crc
import file_changes
import io
import tasks
import ./world { World }

const signature = "island world\n"
const header_size = signature.size + 4

pub table Unreadable | message: LogLine {
  not_a_world        | "it isn't a saved world"
  damaged            | "it's damaged"
}

pub fn encode(world: World) -> List<u8> {
  claim decode(result) == world

  body = bytes.encode(world)
  concat([signature, crc.crc32(0, body).le_bytes(), body])
}

pub fn decode(contents: [u8]) -> World {
  if not contents.starts_with(signature) { fail Unreadable.not_a_world }
  checksum = contents.le32(signature.size) else fail Unreadable.damaged
  body = contents[header_size..]
  if crc.crc32(0, body) != checksum { fail Unreadable.damaged }
  bytes.try_decode<World>(body) else fail Unreadable.damaged
}

// Saves of one file take turns. A copy of the program that's stuck in one mustn't hang this one.
const time_to_save = 30s

// The file holds either the old world or the new one, even if the power fails. If it holds anything
// but a world that can be read, this fails and leaves it alone.
pub fn save(path: Path, world: World) {
  replace_file(path, encode(world), found => { _ = decode(found) })
}

// If the file changes after `check` has passed it, it's checked again.
fn replace_file(path: Path, contents: [u8], check: fn([u8]) fails Unreadable) {
  tasks.limit_waits(
    time_to_save,
    () => loop {
      seen = file_changes.snapshot(path)
      if seen.bytes is some(found) { check(found) }
      seen.replace_if_unchanged(path, contents) catch io.Error { reason: :changed, .. } { continue }
      break
    },
  )
}

// Returns none if there's no such file.
pub fn load(path: Path) -> World? {
  contents = io.read(path) catch io.Error { reason: :missing, .. } { return none }
  decode(contents)
}
