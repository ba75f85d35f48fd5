// What each key does.
import extra/term_ui as ui
import extra/tui { Key }
import ./app { App, Speed }

pub fn press(edit app: App, key: Key) {
  match key {
    :char('n') => app.turn(:north, :down)
    :char('N') => app.turn(:north, :up)
    :char('s') => app.turn(:south, :down)
    :char('S') => app.turn(:south, :up)
    :char('r') => app.turn(:sea, :up)
    :char('R') => app.turn(:sea, :down)
    :char('d') => app.turn_rain(:down)
    :char('D') => app.turn_rain(:up)
    :char(' ') => app.is_paused = not app.is_paused
    :char(digit) if digit is '1'..='5' => app.set_speed(Speed.all[Int(digit) - Int('1')])
    :char('q') => ui.quit()
    else => press_on_map(edit app, key)
  }
}

fn press_on_map(edit app: App, key: Key) {
  match key {
    :left => app.move_cursor(-1, 0)
    :right => app.move_cursor(1, 0)
    :up => app.move_cursor(0, -1)
    :down => app.move_cursor(0, 1)
    :char('z') => app.is_zoomed = not app.is_zoomed
    :char('f') => app.follow_next()
    :escape => app.stop_following()
    else => {}
  }
}
