// Runs the screen so that it handles every key that was typed, however far behind it is.
//
// A terminal that closes throws away the keys that haven't been read, and one that takes no output
// holds up whoever writes to it. So another thread does the reading and the writing, even during a
// redraw. A signal doesn't interrupt the screen, but ends its input.
import cores
import error
import screen_io { ScreenIo }
import sockets { SignalQueue }
import tasks
import terminal
import unix { SignalKind }
import extra/term_ui as ui
import extra/tui

const stop_signals: [SignalKind] = [:term, :int, :hup, :quit]

// Keys that were sent just before a signal may not have been read yet.
const wait_for_last_keys = 100ms

// After a signal and the last save, this is how long the terminal has to take its output.
const wait_for_last_output = 5s

// A key that comes this soon after Esc is read as Alt with that key.
const wait_after_escape = 50ms

// This is Esc in kitty's keyboard protocol, where no other key begins with it.
const spelled_out_escape = "\x1b[27u"

const read_size = 4096

// What's on its way between the terminal's thread and the screen.
type Buffers {
  input: List<u8> = [],
  is_input_closed: Bool = false,
  output: Text = "",
  first_signal: SignalKind? = none,
  is_closed: Bool = false,
}

locked port Relay = Buffers {
  add_input,
  take_input,
  drop_input,
  end_input,
  has_input_ended,
  add_output,
  unsent,
  mark_sent,
  signal,
  close,
  has_closed,
}

locked port Threads = cores.Crew<()>

const relay_changed = tasks.Notify.new()

fn Buffers.add_input(edit self, bytes: [u8]) {
  @input.extend(bytes)
  relay_changed.wake_all()
}

// Returns none if there's nothing yet.
fn Buffers.take_input(edit self, max_bytes: Size) -> ScreenIo.read? {
  if @input.is_empty() {
    return if @is_input_closed { :closed } else { none }
  }

  rest = @input.split_off(min(max_bytes, @input.size))
  :bytes(replace(edit @input, rest))
}

fn Buffers.drop_input(edit self) { @input.clear() }

fn Buffers.end_input(edit self, signal: SignalKind?) {
  @is_input_closed = true
  @first_signal = @first_signal else signal
  relay_changed.wake_all()
}

fn Buffers.has_input_ended(self) -> Bool { @is_input_closed }

fn Buffers.add_output(edit self, text: Str) {
  @output.add(text)
  relay_changed.wake_all()
}

fn Buffers.unsent(self) -> Text? {
  if @output.is_empty() { none } else { @output }
}

fn Buffers.mark_sent(edit self, size: Size) {
  @output = copy @output[size..]
  relay_changed.wake_all()
}

fn Buffers.signal(self) -> SignalKind? { @first_signal }

fn Buffers.close(edit self) {
  @is_closed = true
  relay_changed.wake_all()
}

fn Buffers.has_closed(self) -> Bool { @is_closed }

// Only the pause after an Esc tells it from the start of another key, and the screen can't time
// keys that have been waiting. So an Esc is held back here, and spelled out if nothing follows.
fn read_keys() {
  var parser = tui.InputParser.new(read_size), escapes: Size = 0
  loop {
    wait = if escapes == 0 { forever } else { wait_after_escape }
    match tasks.limit_waits(wait, () => Stdin.read(read_size)) {
      :ok(bytes) => {
        parser.push(bytes)
        while parser.next() is not none {}
        is_pasting = parser.bytes_to_end_paste() is not none
        input = concat(["\x1b".repeat(escapes), bytes])
        end = if is_pasting {
          input.size
        } else {
          (input.find_last_where(c => c != 0x1b) else -1) + 1
        }

        Relay.add_input(input[..end])
        escapes = input.size - end
      }
      :timed_out => {
        Relay.add_input(spelled_out_escape.repeat(escapes))
        (parser, escapes) = (tui.InputParser.new(read_size), 0)
      }
      else => return
    }
  }
}

fn serve_input() {
  tasks.cancel_when(read_keys, () => {
    _ = relay_changed.wait_until(() => Relay.has_input_ended())
  })

  Relay.end_input(none)
}

// Output that a closed terminal refuses is dropped, so that the screen goes on with its keys.
fn serve_output() {
  while relay_changed.wait_for_item(() => Relay.unsent()) is :ok(text) {
    _ = ScreenIo.draw(text)
    Relay.mark_sent(text.size)
  }
}

fn watch_for_stop(signals: SignalQueue) {
  signal = signals.next() else return
  _ = tasks.sleep(wait_for_last_keys)
  Relay.end_input(signal)
}

fn serve_terminal(signals: SignalQueue) {
  tasks.cancel_when(
    () => tasks.all(serve_input, serve_output, () => watch_for_stop(signals)),
    () => { _ = relay_changed.wait_until(() => Relay.has_closed()) },
  )
}

// The terminal as the screen sees it.
type Relayed {}

Relayed is ScreenIo {
  forward size, palette, is_full_screen, hold, release, wait_for_resize

  fn read(self, max_bytes: Size) -> ScreenIo.read {
    :ok(input) =
      relay_changed.wait_for_item(() => Relay.take_input(max_bytes)) else return :canceled
    input
  }

  fn draw(self, text: Str) -> ScreenIo.draw {
    Relay.add_output(text)
    :done
  }

  fn write(self, text: Str) { Relay.add_output(text) }

  fn suspend(self) -> ScreenIo.suspend {
    _ = relay_changed.wait_until(() => Relay.unsent() is none or Relay.has_input_ended())

    // What was typed after Ctrl-Z was meant for the shell.
    Relay.drop_input()

    // Once the input has ended, there may be nobody to resume the program.
    if Relay.has_input_ended() { :unavailable } else { ScreenIo.suspend() }
  }
}

// Leaving the screen would wait for good on a terminal that takes no output, even after a signal.
fn wait_for_output() {
  while not relay_changed.wait_until(wait_for_last_output, () => Relay.unsent() is none) {
    if Relay.signal() is some(signal) {
      Signals.exit_with_signal(signal)
      tasks.quit(signal.exit_code())
    }
  }
}

// This is the screen's side, and `serve_terminal` is the other thread's.
fn run_view<S: Copy + Owned>(
  take state: S,
  view: concurrent fn(edit S, edit ui.ViewProvider),
  finish: fn(edit S),
) -> (ui.Ending, S) {
  if not Threads.start(()) { fail error.other("no thread can be started for it") }
  ending = with ScreenIo = Relayed {} { ui.run(edit state, view) }
  Relay.end_input(none)
  finish(edit state)
  wait_for_output()
  Relay.close()
  (ending, state)
}

// Runs `f` to its end, whatever signals come, and passes it those signals.
fn unstoppable<R: Owned, E>(f: fn(SignalQueue) -> R fails E) -> R fails E {
  // A second SIGINT would otherwise end the program at once.
  sockets.ignore_signals([:int], () => sockets.receive_signals(stop_signals, signals => {
    tasks.uncanceled(forever, () => f(signals))
  }))
}

// Takes over the terminal, and runs the view until it quits or has handled its last key. `finish`
// runs next, before anything waits for the terminal. If a signal came, the program ends by it once
// main has returned.
pub fn run<S: Copy + Owned>(
  edit state: S,
  view: concurrent fn(edit S, edit ui.ViewProvider),
  finish: concurrent fn(edit S),
) -> ui.Ending {
  with Relay = Buffers {}, Threads = cores.Crew<()>.new() {
    (ending, received) = terminal.full_screen(forever, screen => with ScreenIo = screen.io() {
      (how, last) = unstoppable(
        signals => cores.with_threads(
          Threads,
          () => run_view(state, view, finish),
          _ => serve_terminal(signals),
        )
      )
      state = last
      how
    })

    if (Relay.signal() else received) is some(signal) { Signals.exit_with_signal(signal) }
    ending
  }
}
