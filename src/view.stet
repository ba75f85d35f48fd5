// The frame around every screen: the dials above it, and the notices and keys below.
import extra/term_ui as ui
import extra/tui { Frame }
import ./animal_view
import ./app { App }
import ./chart_view
import ./climate { signed }
import ./compare_view
import ./help_view
import ./keys
import ./map_view
import ./news
import ./paint
import ./questions
import ./safe_file
import ./saving
import ./timelines_view
import ./tree_view

const notice_time = 6s
const tick = 1ms

// This runs again after every key or timer, so change the state only inside a handler.
pub fn show(edit app: App, path: Path) {
  // No key writes any file but the world's own.
  claim before safe_file.replace_if_unchanged(_, replaced, _) { replaced == path }

  ui.intercept_keys(event => {
    match event {
      :key(key, :plain) => keys.press(edit app, key, path)
      // Ctrl-C asks like q does, and a second one leaves without saving.
      :key(:char('c'), :ctrl) => if app.question is :quit {
        ui.quit()
      } else {
        saving.ask_to_quit(edit app, path)
      }
      else => return false
    }

    true
  })

  time_notice(edit app)
  if app.is_running() and ui.every("beat", app.speed.beat) { app.advance() }

  ui.canvas(height: :fixed(2), (edit frame) => {
    draw_status(edit frame, app)
    draw_dials(edit frame, app)
  })

  match app.screen {
    :map => ui.canvas((edit frame) => draw_map(edit frame, app))
    :tree => ui.canvas((edit frame) => tree_view.draw(edit frame, app.world(), app.selected))
    :comparison(other) =>
      ui.canvas((edit frame) => compare_view.draw(edit frame, app.world(), app.selected, other))
    :help => help_view.show(app.world().seed)
    :chart => ui.canvas((edit frame) => chart_view.draw(edit frame, app.timelines, app.chart))
    :timelines => timelines_view.show(app.timelines, app.selected_timeline)
  }

  ui.canvas(height: :fixed(2), (edit frame) => draw_footer(edit frame, app))
}

// The interface's clock stands still during a key's work, which may be a long save. So a notice's
// time starts at the next tick.
fn time_notice(edit app: App) {
  edit notice = app.notice else return
  if notice.shown_at is some(start) {
    if ui.after("notice of {start}", notice_time) { app.notice = none }
  } else if ui.every("new notice", tick) {
    notice.shown_at = ui.elapsed()
  }
}

const panel_width = 26

// The legend is shown only if that leaves this much room for the map.
const narrowest_map = 74

fn draw_map(edit frame: Frame, app: App) {
  has_panel = app.followed is not none or frame.columns >= narrowest_map + panel_width
  if not has_panel { return map_view.draw(edit frame, app) }
  map_width = max(frame.columns - panel_width, 0)
  paint.in_columns(edit frame, 0, map_width, (edit part) => map_view.draw(edit part, app))
  paint.in_columns(edit frame, map_width, panel_width, (edit part) => {
    if app.followed is some(animal) {
      animal_view.draw(edit part, app, animal)
    } else {
      map_view.draw_legend(edit part, app.world())
    }
  })
}

const widest_status = 100

fn draw_status(edit frame: Frame, app: App) {
  world = app.world()
  has_several = app.timelines.all.size > 1
  timeline = if has_several { " · timeline {app.timelines.current().number}" } else { "" }
  var life: List<Text> = [" · nothing is left alive"]
  if world.generation() is some(generation) {
    animals = world.creatures().size.with_noun("animal", "animals")
    label = if has_several and frame.columns < widest_status { "gen." } else { "generation" }
    life = [" · {label} {generation}", " · {animals}", " · {world.tree.living().size} species"]
  }

  (year, island) = ("Year {world.year()}", " · island {world.seed}")
  var spans: List<(Str, tui.Style)> = [(year, paint.strong), (timeline, paint.strong)]
  for piece in life { spans.push((piece, paint.plain)) }
  spans.extend([
    (" · ", paint.plain),
    if not app.is_running() { ("paused", paint.accent) } else { (app.speed.title, paint.plain) },
    (island, paint.faint),
  ])

  paint.put_whole_spans(edit frame, 0, spans)
}

fn draw_dials(edit frame: Frame, app: App) {
  dials = app.world().land.climate
  valley = app.world().land.nearest_valley(app.cursor)
  paint.put_whole_spans(edit frame, 1, paint.key_spans([
    ("n/N", "north {signed(dials.north)}°C"),
    ("s/S", "south {signed(dials.south)}°C"),
    ("r/R", "sea {signed(dials.sea)} m"),
    ("d/D", "{valley.title} rain {signed(dials.watering(valley))}"),
  ]))
}

fn draw_footer(edit frame: Frame, app: App) {
  if app.question is some(question) {
    (text, answers) = questions.prompt(app, question)
    frame.put(0, 0, " {text} ", tui.Style { ..paint.accent, reverse: true })
    return paint.put_keys(edit frame, 1, answers)
  }

  if app.notice is some(notice) {
    frame.put(0, 0, notice.text, paint.strong)
  } else {
    paint.put_spans(edit frame, 0, 0, [
      (if news.way_back(app.world()) is some(advice) { "{advice} " } else { "" }, paint.strong),
      (if app.screen is :map { map_view.survey(app) } else { "" }, paint.faint),
    ])
  }

  paint.put_keys(edit frame, 1, keys.reminders(app.screen, app.chart))
}
