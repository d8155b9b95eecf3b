// statenest FILE [--print]
//
// Edits the nested state diagram in FILE, or prints it with its table.
import cli
import io
import screen_io { ScreenIo }
import system
import terminal
import extra/term_ui as ui
import ./analysis { Analysis }
import ./app { App }
import ./report
import ./storage { Stored }
import ./view

// Draws a protocol's nested states, and builds the table of what every event does in every state.
data Options {
  file: cli.File,
  print: Bool,  // print the drawing, the table and the problems, without opening the editor
}

Options is cli.Cli { file as "FILE" }

// How long the program has to finish after a signal such as SIGTERM.
const time_to_stop = 5s

// Takes over the terminal, runs the view until it ends, and then puts the terminal back.
fn run_on_screen(edit app: App) -> ui.Ending {
  (ending, received) = terminal.full_screen(time_to_stop, screen => with ScreenIo = screen.io() {
    // There are no Alt keys, so Esc is never taken for one.
    ui.run(
      edit app,
      ui.Options { uses_alt: false },
      (edit draft, edit provider) => with ui.View = edit provider { view.show(edit draft) },
    )
  })

  // If a signal stopped the program, it exits by that signal once main has returned.
  if received is some(signal) { Signals.exit_with_signal(signal) }
  ending
}

fn complain(message: Str) -> u8 { io.report(1, "statenest: {system.unquoted_line(message)}") }

fn print(path: Path, stored: Stored) -> u8 {
  if not stored.exists() { return complain("{path.display()}: no such file") }
  io.write_stdout(report.export(Analysis.of(stored.diagram))) catch e {
    return complain("can't print: {e}")
  }

  0
}

fn main() -> u8 {
  options = cli.read<Options>("statenest") catch e { return cli.report(e) }
  path = options.file.path()
  stored = storage.load(path) catch e { return complain(e.message) }
  if options.print { return print(path, stored) }

  var app = App.new(stored.diagram, path.display())
  ending = run_on_screen(edit app) catch e { return complain("can't use the terminal: {e}") }

  // Save the user's work however it ended, but act on what they chose only after a quit.
  match ending {
    :quit => 0
    :interrupted => 130  // as a shell reports Ctrl-C
  }
}
