// Saving, going back to the last save, and quitting. Nothing unsaved is dropped without asking.
import io
import extra/term_ui as ui
import ./app { App }
import ./save_format

// This pauses, since the island's news would soon replace the message. It gets one row, so a path
// goes last, where it can't push the reason off the screen.
fn warn(edit app: App, take message: Text) {
  app.notify(message)
  app.is_paused = true
}

// Returns whether it was saved.
pub fn save(edit app: App, path: Path) -> Bool {
  app.file.save(path, app.timelines) catch e {
    warn(edit app, match e {
      io.Error(problem) => "Not saved: {problem.reason}: {problem.path}"
      save_format.Unusable(problem) =>
        "Not saved over the file: {problem.message}. Move it away: {path.display()}"
    })

    return false
  }

  app.notify("Saved year {app.world().year()} in {path.display()}.")
  true
}

pub fn reload(edit app: App, path: Path) {
  saved = app.file.reload(path) catch e {
    warn(edit app, match e {
      io.Error(problem) => "Not loaded: {problem.reason}: {problem.path}"
      save_format.Unusable(problem) => "Not loaded: {problem.message}."
    })

    return
  }

  if saved is some(stored) {
    app = App.resumed(stored, app.file)
  } else {
    warn(edit app, "There's no save yet.")
  }
}

pub fn ask_to_reload(edit app: App, path: Path) {
  if app.file.holds(path, app.timelines) { reload(edit app, path) } else { app.question = :reload }
}

pub fn ask_to_quit(edit app: App, path: Path) {
  if app.file.holds(path, app.timelines) { ui.quit() } else { app.question = :quit }
}
