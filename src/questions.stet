// The questions that are asked at the foot of the screen, and the keys that answer them.
import extra/term_ui as ui
import extra/tui { Key }
import ./app { App, Question, YearEntry }
import ./saving

// The keys that say yes are ones that do nothing otherwise, so that turning a dial can't throw a
// world away.
pub fn answer(edit app: App, question: Question, key: Key, path: Path) {
  match (question, key) {
    (:quit, :char('y')) => if saving.save(edit app, path) { ui.quit() }
    (:quit, :char('x')) => ui.quit()
    (:reload, :char('y')) => saving.reload(edit app, path)
    (:erase, :char('y')) => app.erase_selected()
    (:wipe_out, :char('y')) => app.wipe_out_selected()
    (_, :escape) => {}
    (:year(entry), _) => return answer_year(edit app, entry, key)
    else => return
  }

  app.question = none
}

fn answer_year(edit app: App, entry: YearEntry, key: Key) {
  var digits = copy entry.digits
  match key {
    :char(digit) if digit is '0'..='9' => {
      if entry.state is not :typed { digits.clear() }
      digits.push_char(digit)
    }
    :backspace => _ = digits.pop()
    :enter => if digits.to_int() is some(year) and app.timelines.can_go_back_to(year) {
      app.question = none
      return app.go_back(year)
    }
    else => return
  }

  app.question = :year(YearEntry { digits, state: if key is :enter { :refused } else { :typed } })
}

pub fn prompt(app: App, question: Question) -> (Text, List<(Str, Str)>) {
  match question {
    :quit => (
      "Save this world before you go?",
      [("y", "save and quit"), ("x", "quit without saving"), ("esc", "stay")],
    )
    :reload => (
      "Go back to the last save, and lose what has happened since?",
      [("y", "go back"), ("esc", "stay")],
    )
    :erase => (
      "Erase timeline {app.selected_number()}? The others keep all their years.",
      [("y", "erase"), ("esc", "keep")],
    )
    :wipe_out => {
      alive = app.world().members(app.selected).size.with_noun("is alive", "are alive")
      (
        "Wipe out the {app.world().tree.name(app.selected)}? {alive}.",
        [("y", "wipe out"), ("esc", "spare")],
      )
    }
    :year(entry) => {
      earliest = app.timelines.earliest_year() else panic("there's a year to go back to")
      refusal = if entry.state is :refused { "That's out of range. " } else { "" }
      (
        "{refusal}Go back to which year, from {earliest} to {app.world().year()}? {entry.digits}",
        [("0-9", "year"), ("backspace", "correct"), ("enter", "go back"), ("esc", "stay")],
      )
    }
  }
}
