// What each key does.
import extra/term_ui as ui
import extra/tui { Key }
import ./app { App, Screen, Speed }
import ./chart { Chart }
import ./creature { SpeciesId }
import ./help_view
import ./questions
import ./saving
import ./timelines_view { fates_list }

pub fn press(edit app: App, key: Key, path: Path) {
  if app.question is some(question) { return questions.answer(edit app, question, key, path) }
  match key {
    :char('n') => app.turn(:north, :down)
    :char('N') => app.turn(:north, :up)
    :char('s') => app.turn(:south, :down)
    :char('S') => app.turn(:south, :up)
    :char('r') => app.turn(:sea, :up)
    :char('R') => app.turn(:sea, :down)
    :char('d') => app.turn_rain(:down)
    :char('D') => app.turn_rain(:up)
    :char(' ') => app.is_paused = not app.is_paused
    :char(digit) if digit is '1'..='5' => app.set_speed(Speed.all[Int(digit) - Int('1')])
    :char('b') => app.ask_for_year()
    :char('w') => _ = saving.save(edit app, path)
    :char('l') => saving.ask_to_reload(edit app, path)
    :char('q') => saving.ask_to_quit(edit app, path)
    :char('c') => app.toggle(:chart)
    :char('?') => app.toggle(:help)
    :char('t') => app.toggle(:tree)
    :char('v') => app.toggle_timelines()
    :escape if app.screen is :comparison(_) => app.screen = :tree
    :escape if app.screen is not :map => app.screen = :map
    else => match app.screen {
      :map => press_on_map(edit app, key)
      :tree => press_on_tree(edit app, key)
      :comparison(other) => press_on_comparison(edit app, other, key)
      :help => press_on_help(key)
      :timelines => press_on_timelines(edit app, key)
      :chart => press_on_chart(edit app.chart, key)
    }
  }
}

fn press_on_map(edit app: App, key: Key) {
  match key {
    :left => app.move_cursor(-1, 0)
    :right => app.move_cursor(1, 0)
    :up => app.move_cursor(0, -1)
    :down => app.move_cursor(0, 1)
    :char('z') => app.is_zoomed = not app.is_zoomed
    :char('f') => app.follow_next()
    :escape => app.stop_following()
    else => {}
  }
}

fn press_on_chart(edit chart: Chart, key: Key) {
  match key {
    :left => chart.cycle_subject(-1)
    :right => chart.cycle_subject(1)
    :up => chart.widen(1)
    :down => chart.widen(-1)
    :tab => chart.cycle_grouping()
    :char('g') if chart.grouping is :timeline => chart.cycle_region()
    else => {}
  }
}

const rows_per_page = 10

fn press_on_tree(edit app: App, key: Key) {
  match key {
    :up => app.move_selection(-1)
    :down => app.move_selection(1)
    :page_up => app.move_selection(-rows_per_page)
    :page_down => app.move_selection(rows_per_page)
    :home => app.selected = 0
    :end => app.move_selection(app.world().tree.species.size)
    :left => app.select_parent()
    :right => app.select_next_living()
    :enter => app.compare_with_next(app.selected, -1)
    :char('f') => app.follow_selected()
    :char('k') => app.ask_to_wipe_out()
    else => {}
  }
}

fn press_on_help(key: Key) {
  match key {
    :up => ui.scroll_by(help_view.page, -1)
    :down => ui.scroll_by(help_view.page, 1)
    :page_up => ui.scroll_by(help_view.page, -rows_per_page)
    :page_down => ui.scroll_by(help_view.page, rows_per_page)
    else => {}
  }
}

fn press_on_comparison(edit app: App, other: SpeciesId, key: Key) {
  match key {
    :up => app.compare_with_next(other, -1)
    :down => app.compare_with_next(other, 1)
    :tab => (app.screen, app.selected) = (:comparison(app.selected), other)
    :enter => app.screen = :tree
    else => {}
  }
}

fn press_on_timelines(edit app: App, key: Key) {
  match key {
    :up | :down => {
      app.move_timeline_selection(if key is :up { -1 } else { 1 })
      ui.scroll_to(fates_list, 0)
    }
    :page_up | :page_down => {
      (first, end) = ui.visible_items(fates_list)
      ui.scroll_by(fates_list, if key is :page_up { first - end } else { end - first })
    }
    :enter => app.resume_selected()
    :char('e') => app.ask_to_erase()
    else => {}
  }
}

// The keys that are worth a reminder on each screen.
pub fn reminders(screen: Screen, chart: Chart) -> List<(Str, Str)> {
  match screen {
    :map => [
      ("1-5", "speed"),
      ("space", "pause"),
      ("f", "follow"),
      ("c", "chart"),
      ("t", "tree"),
      ("w", "save"),
      ("?", "help"),
      ("q", "quit"),
    ]
    :tree => [
      ("↑↓", "select"),
      ("←", "parent"),
      ("→", "living"),
      ("enter", "compare"),
      ("f", "follow"),
      ("k", "kill"),
      ("b", "back"),
      ("esc", "map"),
    ]
    :comparison(_) => [("↑↓", "another relative"), ("tab", "swap sides"), ("esc", "tree")]
    :timelines => [
      ("↑↓", "select"),
      ("pgup pgdn", "scroll species"),
      ("enter", "resume"),
      ("e", "erase"),
      ("esc", "map"),
    ]
    :help => [("↑↓", "scroll, for more on timelines and wiping out a species"), ("esc", "map")]
    :chart if chart.grouping is :timeline => [
      ("←→", "trait"),
      ("↑↓", "years"),
      ("g", "island or region"),
      ("tab", "by region"),
      ("esc", "map"),
    ]
    :chart => [
      ("←→", "trait"),
      ("↑↓", "years"),
      ("tab", "regions, species or timelines"),
      ("esc", "map"),
    ]
  }
}
