// What a signal or Ctrl-Z does to the terminal, and what a stalled terminal does to a signal.
import ./main { run_and_meddle, saved }
import ./save_format

with main

test "after a signal, the world is saved and the terminal is put back" {
  run_as_written()
  signal = each(unix.SignalKind.term, :hup)
  Signals.after(1s, signal)
  _ = main.main()
  expect Terminal.mode is :normal and Signals.exit_signal == signal and saved().world().now > 0
}

test "a terminal that takes output gets its own screen back, at Ctrl-Z and at any end" {
  run_as_written()
  Stdin.after(1s, "\x1a")
  if each(false, true) { Signals.after(2s, :term) } else { Stdin.after(2s, "qx") }
  _ = main.main()
  output = Stdout.out.utf8_lossy()
  expect output.count("\x1b[?1049h") == 2 and output.count("\x1b[?1049l") == 2
  expect output.ends_with("\x1b[?1049l")
}

// A terminal that stops taking output, as one on a remote connection can.
shared port Line = LineState { stall_after, accept, accept_or_freeze, has_frozen }

type LineState { room: Size? = none, is_frozen: Bool = false }

fn LineState.stall_after(edit self, bytes: Size) { @room = bytes }

// Returns how many of so many bytes it took.
fn LineState.accept(edit self, bytes: Size) -> Size {
  room = @room else return bytes
  @room = room - min(room, bytes)
  min(room, bytes)
}

// No signal or time limit ends an ordinary write, so the real program would be stuck in this one.
fn LineState.accept_or_freeze(edit self, bytes: Size) {
  if @accept(bytes) < bytes { @is_frozen = true }
}

fn LineState.has_frozen(self) -> Bool { @is_frozen }

type StdoutOnLine {}

StdoutOnLine is Stdout {
  fn write(self, data: [u8]) { Line.accept_or_freeze(data.size) }

  fn flush(self) -> Stdout.flush { :done }

  fn write_unbuffered(self, data: [u8], more_ms: Int) -> Stdout.write_unbuffered {
    if tasks.is_canceled() { return :canceled }
    taken = Line.accept(data.size)
    if taken == data.size { return :done }
    _ = tasks.sleep(1h)
    if taken == 0 { return :canceled }
    _ = tasks.uncanceled(1h, () => tasks.sleep(Duration.from_ms(more_ms)))
    :torn(taken)
  }
}

table Pastime | keys: Str {
  nothing     | ""
  watching    | "2"
  charting    | "c?t"
  asking      | "q"
  redrawing   | "\x0c"
}

// Types `before`, lets the terminal take only `room` more bytes, types `after`, and sends a signal.
fn stop_in_a_stall(before: Str, room: Size, after: Str, signal: unix.SignalKind) {
  Env.arguments = ["--seed", "1"]
  Stdin.after(10ms, before)
  Stdin.after(2s, after)
  Signals.after(3s, signal)
  started = Clock.monotonic()
  with Line = LineState {} {
    with Stdout = StdoutOnLine {} { run_and_meddle(1s, () => Line.stall_after(room)) }

    expect not Line.has_frozen() and Clock.monotonic() - started < 6s
  }

  expect Signals.exit_signal == signal and Terminal.mode is :normal
}

test "whenever the terminal stalls, a signal ends the program soon, and its world is kept" (
  room: u16,
  pastime: Pastime,
  has_save: Bool,
  is_hangup: Bool,
) {
  run_as_written()
  set_time_limit(120s)
  signal: unix.SignalKind = if is_hangup { :hup } else { :term }
  stop_in_a_stall(if has_save { " wn" } else { " n" }, room, pastime.keys, signal)
  kept = save_format.decode(Fs.files["island.world"])
  expect kept.newest().world().land.climate.north == -3 and (kept.unsaved is not none) == has_save
  expect Fs.files.size == 1
}

test "a signal still ends the program after Ctrl-Z, or quitting, on a terminal that has stalled" {
  run_as_written()
  stop_in_a_stall(each(" n", " nw"), 0, each("\x1a", "q"), :term)
  expect saved().world().land.climate.north == -3
}
