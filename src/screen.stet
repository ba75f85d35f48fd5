// Takes over the terminal, in such a way that one that has stalled can't hold up a signal.
//
// Stet's screen finishes each frame, and puts the terminal back, with writes that no signal ends.
// So its output goes to a backlog here, which is sent by waits that a signal does end.
import colors
import screen_io { ScreenIo }
import tasks
import terminal
import unix
import extra/term_ui as ui

// How long the terminal gets to take the last of the output, before the program goes on without it.
const time_to_catch_up = 2s

// Returns how it ended, and the signal that stopped it, if one did.
pub fn run<S: Copy + Owned>(
  edit state: S,
  options: ui.Options,
  view: concurrent fn(edit S, edit ui.ViewProvider),
) -> (ui.Ending, unix.SignalKind?) {
  with Backlog = Unsent {} {
    outcome = with Stdout = BackloggedStdout {} {
      // There's no deadline after a signal, which may come in the middle of a long save.
      terminal.full_screen(forever, screen => with ScreenIo = screen.io() {
        ending = with ScreenIo = BackloggedScreen {} { ui.run(edit state, options, view) }
        if ending is :quit { _ = prepare_to_leave() }
        ending
      })
    }

    _ = tasks.limit_waits(time_to_catch_up, () => send_backlog())
    outcome
  }
}

shared port Backlog = Unsent { add, put_back, take_all, allow_flush, take_for_flush }

type Unsent { bytes: List<u8> = [], may_flush: Bool = false }

fn Unsent.add(edit self, data: [u8]) { @bytes.extend(data) }

fn Unsent.put_back(edit self, data: [u8]) { @bytes = concat([data, @bytes]) }

fn Unsent.take_all(edit self) -> List<u8> { replace(edit @bytes, []) }

fn Unsent.allow_flush(edit self) { @may_flush = true }

fn Unsent.take_for_flush(edit self) -> List<u8>? {
  if replace(edit @may_flush, false) { @take_all() } else { none }
}

// If the wait is cut short, the rest stays in the backlog.
fn send_backlog() -> Stdout.write_unbuffered {
  data = Backlog.take_all()
  outcome = Stdout.write_unbuffered(data, 0)
  match outcome {
    :done | :failed(_) => {}
    :torn(sent) => Backlog.put_back(data[sent..])
    else => Backlog.put_back(data)
  }

  outcome
}

// When the user quits or suspends the program, the screen has to be left at once, ahead of a
// message or the shell's prompt. So this waits until the terminal has caught up, and then lets one
// flush through. It returns false if a signal came first.
fn prepare_to_leave() -> Bool {
  _ = Stdout.write_unbuffered([], 0)
  if tasks.is_canceled() { return false }
  Backlog.allow_flush()
  true
}

type BackloggedStdout {}

BackloggedStdout is Stdout {
  fn write(self, data: [u8]) { Backlog.add(data) }

  fn flush(self) -> Stdout.flush {
    Stdout.write(Backlog.take_for_flush() else return :done)
    Stdout.flush()
  }

  // What isn't sent now is sent later, so the write isn't torn.
  fn write_unbuffered(self, data: [u8], _more_ms: Int) -> Stdout.write_unbuffered {
    Backlog.add(data)
    if send_backlog() is :failed(problem) { :failed(problem) } else { :done }
  }
}

// The same as the screen that it wraps, except at Ctrl-Z.
type BackloggedScreen {}

BackloggedScreen is ScreenIo {
  fn suspend(self) -> ScreenIo.suspend {
    if prepare_to_leave() { ScreenIo.suspend() } else { :canceled }
  }

  fn size(self) -> (Int, Int) { ScreenIo.size() }
  fn palette(self) -> colors.ColorSupport { ScreenIo.palette() }
  fn is_full_screen(self) -> Bool { ScreenIo.is_full_screen() }
  fn hold(self) { ScreenIo.hold() }
  fn release(self) { ScreenIo.release() }
  fn draw(self, text: Str) -> ScreenIo.draw { ScreenIo.draw(text) }
  fn write(self, text: Str) { ScreenIo.write(text) }
  fn read(self, max_bytes: Size) -> ScreenIo.read { ScreenIo.read(max_bytes) }
  fn wait_for_resize(self) -> ScreenIo.wait_for_resize { ScreenIo.wait_for_resize() }
}
