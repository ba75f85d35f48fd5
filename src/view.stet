// The frame around every screen: the dials above it, and the notices and keys below.
import extra/term_ui as ui
import extra/tui { Frame }
import ./app { App }
import ./climate { signed }
import ./keys
import ./map_view
import ./paint

const notice_time = 6s

// This runs again after every key or timer, so change the state only inside a handler.
pub fn show(edit app: App) {
  ui.intercept_keys(event => {
    :key(key, :plain) = event else return false
    keys.press(edit app, key)
    true
  })

  // The timer is named after the notice, so that it starts again for a new one.
  if not app.notice.is_empty() and ui.after(app.notice, notice_time) { app.notice = "" }

  ui.canvas(height: :fixed(1), (edit frame) => draw_dials(edit frame, app))
  ui.canvas((edit frame) => map_view.draw(edit frame, app))
  ui.canvas(height: :fixed(2), (edit frame) => draw_footer(edit frame, app))
}

fn draw_dials(edit frame: Frame, app: App) {
  dials = app.land.climate
  valley = app.land.nearest_valley(app.cursor)
  paint.put_keys(edit frame, 0, [
    ("n/N", "north {signed(dials.north)}°C"),
    ("s/S", "south {signed(dials.south)}°C"),
    ("r/R", "sea {signed(dials.sea)} m"),
    ("d/D", "{valley.title} rain {signed(dials.watering(valley))}"),
  ])
}

fn draw_footer(edit frame: Frame, app: App) {
  if app.notice.is_empty() {
    frame.put(0, 0, map_view.survey(app), paint.faint)
  } else {
    frame.put(0, 0, app.notice, paint.strong)
  }

  paint.put_keys(edit frame, 1, [("←↑↓→", "move"), ("z", "zoom"), ("q", "quit")])
}
