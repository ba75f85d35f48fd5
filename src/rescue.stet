// A new file for a running world that can't be kept in its own.
import io
import ./save_file { wait_to_save }
import ./save_format { Stored, decode, encode }
import ./timelines { Timelines }

// Saves the world in a new file beside the one at `path`, and returns where.
pub fn save_beside(path: Path, timelines: Timelines) -> Path {
  claim before io.save_new(_, written, _) { decode(written) == Stored { save: timelines } }
  claim if succeeds { io.save_new(result) returned _ }

  contents = encode(timelines)
  var number = 1
  loop {
    rescued: Path = if number == 1 { "{path}.rescued" } else { "{path}.rescued-{number}" }
    io.save_new(rescued, contents, wait: wait_to_save) catch io.Error { reason: :exists, .. } {
      number += 1
      continue
    }

    return rescued
  }
}
