// island [FILE] [--seed N]
//
// Resumes the world that's saved in FILE, or makes a new one if there's no such file.
import cli
import io
import sockets
import unix
import extra/term_ui as ui
import ./app { App }
import ./rescue
import ./safe_file
import ./save_file { SaveFile }
import ./save_format
import ./saving
import ./screen
import ./view

// A file is only ever replaced if it held a world that could be read.
claim before safe_file.replace_if_unchanged(seen, _, _) {
  if seen.bytes is some(found) { save_format.decode(found) succeeds }
}

// The only other write is a rescue, which makes a new file. Nothing is ever removed.
claim never uses files except [files.read, safe_file.replace_if_unchanged, io.save_new]
claim never uses io.save_new except [rescue.save_beside]

// Only a key can replace the save.
claim never uses SaveFile.save except [saving.save]

// Change an island's climate, and watch its creatures evolve.
data Options {
  file: cli.File?,  // where the world is saved (island.world by default)
  seed: Int?,       // make the island that has this number, and not a random one
}

Options is cli.Cli { file as "FILE", seed as "--seed N" }

type Failure { message: LogLine }

fn open(path: Path, seed: Int?) -> App {
  var file = SaveFile()
  saved = file.load(path) catch e {
    fail Failure {
      message: match e {
        io.Error(problem) => "can't read {problem}"
        save_format.Unusable(problem) => "can't resume {path.display()}: {problem.message}"
      },
    }
  }

  stored = saved else return App(seed else Random.below(1_000_000))
  if seed is not none {
    fail Failure {
      message: "{path.display()} already holds a world, so name another file for a new one",
    }
  }

  App.resumed(stored, file)
}

// For when there was no chance to ask, as when the terminal is closed.
fn keep_running_world(edit app: App, path: Path) {
  // Whatever it writes, the save is still the one that was in the file.
  claim before safe_file.replace_if_unchanged(seen, replaced, written) {
    replaced == path and save_file.keeps_save(seen, written)
  }

  claim before rescue.save_beside(beside, rescued) {
    beside == path and rescued == (old app).timelines
  }

  // It gives up only if no new file can be written either.
  claim if fails { io.save_new failed _ }
  claim if succeeds {
    SaveFile.keep(timelines: (old app).timelines) returned _ or rescue.save_beside returned _
  }

  app.file.keep(path, app.timelines) catch e {
    reason: LogLine = match e {
      io.Error(problem) => "can't save {problem}"
      save_format.Unusable(problem) => "can't save over {path.display()}: {problem.message}"
    }

    rescued = rescue.save_beside(path, app.timelines) catch problem {
      fail Failure { message: "{reason}, and can't rescue the running world to {problem}" }
    }

    Log.line("island: {reason}, so the running world is in {rescued.display()}")
  }
}

fn report(failure: Failure) -> u8 { io.report(1, "island: {failure.message}") }

// Returns the exit code, and the signal that stopped it, if one did.
fn play(edit app: App, path: Path) -> (u8, unix.SignalKind?) {
  options = ui.Options { uses_mouse: false, uses_alt: false }
  (ending, received) = screen.run(
    edit app,
    options,
    (edit draft, edit provider) => with ui.View = edit provider { view.show(edit draft, path) },
  ) catch e {
    fail Failure { message: "can't use the terminal: {e}" }
  }

  if ending is :quit { return (0, received) }
  keep_running_world(edit app, path) catch failure { return (report(failure), received) }
  (130, received)
}

// Returns the exit code.
fn run(path: Path, seed: Int?) -> u8 {
  var app = open(path, seed)

  // The screen still gets these. Once it has closed, another would end the program as it's writing.
  (exit_code, received) =
    sockets.ignore_signals([:hup, :term, :int, :quit], () => play(edit app, path))

  // If a signal stopped the program, it exits by that signal once main has returned.
  if received is some(signal) { Signals.exit_with_signal(signal) }
  exit_code
}

fn main() -> u8 {
  options = cli.read<Options>("island") catch e { return cli.report(e) }
  path: Path = options.file?.path() else "island.world"
  run(path, options.seed) catch failure { report(failure) }
}
