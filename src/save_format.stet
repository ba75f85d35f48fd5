// The bytes of a world's file, as this version and older ones write them: a signature, a checksum,
// and then what's stored. This module touches no file.
import bytes { Bytes }
import crc
import ./timelines { Timelines }
import ./world { World }

const signature = "island world+"
const header_size = signature.size + 4

// Before there were timelines, a save with no unsaved world beside it was just a World.
const signature_of_lone_world = "island world\n"

expect signature_of_lone_world.size == signature.size

// What a file holds. The two go in one file, so that one write changes both or neither.
pub data Stored {
  save: Timelines,
  // The world that was running when the program was stopped with no chance to ask.
  unsaved: Timelines? = none,
}

Stored is Bytes {
  is_saved = true
  version = 2
  fn upgrade(take old: StoredV1) -> Stored {
    Stored {
      save: Timelines.without_past(old.save),
      unsaved: old.unsaved.map(world => Timelines.without_past(world)),
    }
  }
}

// From before there were timelines.
data StoredV1 { save: World, unsaved: World? = none }

StoredV1 is Bytes

// The one that a start resumes.
pub fn Stored.newest(self) -> Timelines { @unsaved else @save }

pub fn Stored.has(self, timelines: Timelines) -> Bool {
  @save == timelines or @unsaved == timelines
}

// What's wrong with the contents of a file.
pub table Unusable | message: LogLine {
  not_a_world      | "it isn't a saved world"
  damaged          | "it's damaged"
  another_save     | "it holds another save"
}

pub fn encode(save: Timelines, unsaved: Timelines? = none) -> List<u8> {
  claim decode(result) == Stored { save, unsaved }

  seal(signature, bytes.encode(Stored { save, unsaved }))
}

fn seal(start: Str, body: [u8]) -> List<u8> { concat([start, crc.crc32(0, body).le_bytes(), body]) }

pub fn decode(contents: [u8]) -> Stored {
  is_lone_world = contents.starts_with(signature_of_lone_world)
  if not is_lone_world and not contents.starts_with(signature) { fail Unusable.not_a_world }

  checksum = contents.le32(signature.size) else fail Unusable.damaged
  body = contents[header_size..]
  if crc.crc32(0, body) != checksum { fail Unusable.damaged }
  if not is_lone_world {
    return bytes.try_decode<Stored>(body) else fail Unusable.damaged
  }

  save = bytes.try_decode<World>(body) else fail Unusable.damaged
  Stored { save: Timelines.without_past(save) }
}

// The contents have to be ones that were encoded, or that decode.
pub fn checksum_of(contents: [u8]) -> u32 {
  contents.le32(signature.size) else panic("it's a world")
}
