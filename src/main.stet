// statenest FILE [--print]
//
// Edits the nested state diagram in FILE, or prints it with its table.
import cli
import io
import system
import extra/term_ui as ui
import ./analysis { Analysis }
import ./app { App }
import ./diagram { Diagram }
import ./file_format
import ./report
import ./storage { Exporter, Stored }
import ./type_ahead
import ./view

// Draws a protocol's nested states, and builds the table of what every event does in every state.
data Options {
  file: cli.File,
  print: Bool,  // print the drawing, the table and the problems, without opening the editor
}

Options is cli.Cli { file as "FILE" }

// How soon an edit is saved, and how often a save that fails is tried again.
const save_interval = 300ms

// Why the last save failed, and the file that has the diagram instead, if any.
data Unsaved { reason: Text, rescued_in: Text? }

type State { app: App, stored: Frozen<Stored>, exporter: Exporter, unsaved: Unsaved? = none }

fn State.has_unsaved_edits(self) -> Bool { not @stored.holds(@app.editor.current.diagram) }

fn State.save(edit self, path: Path) {
  var stored = copy @stored.value
  stored.save(path, @app.editor.current.diagram) catch failure {
    @stored = Frozen.of(stored)
    fail failure
  }

  @stored = Frozen.of(stored)
}

// Keeps the user's work somewhere else, when it can't be saved in its own file.
fn State.save_or_rescue(edit self, path: Path) {
  if not @has_unsaved_edits() { return }
  @save(path) catch failure {
    rescued_in: Text? = storage.rescue(path, @app.editor.current.diagram) catch _ { none }
    @unsaved = Unsaved { reason: failure.message, rescued_in }
  }
}

// An export that may have been edited is replaced only while the warning about it is shown.
fn State.export(edit self, path: Path, request: view.ExportRequest) {
  name = storage.export_name(path)
  @exporter.export(path, @app.editor.current.value, request.has_warned) catch e {
    match e {
      storage.MayBeEdited(_) => @app.notice = :export_warning(name)
      storage.Failure(failure) => @app.say("Can't export: {failure.message}")
    }

    return
  }

  @app.say("Exported the drawing and the table to {name}")
}

// The screen, with the part of its behavior that needs files.
fn show(path: Path, edit state: State) {
  if not state.has_unsaved_edits() {
    state.app.save_problem = none
  } else if ui.every("save", save_interval) {
    state.save(path) catch failure { state.app.save_problem = failure.message }
  }

  if view.show(edit state.app) is some(request) { state.export(path, request) }
}

// The last edits are saved however the screen ends.
fn run_on_screen(path: Path, edit state: State) -> ui.Ending {
  type_ahead.run(
    edit state,
    (edit draft, edit provider) => with ui.View = edit provider { show(path, edit draft) },
    (edit last) => last.save_or_rescue(path),
  )
}

fn complain(message: Str) -> u8 { io.report(1, "statenest: {system.unquoted_line(message)}") }

fn print(path: Path, stored: Stored) -> u8 {
  if not stored.exists() { return complain("{path.display()}: no such file") }
  io.write_stdout(report.export(Analysis.of(stored.diagram))) catch e {
    return complain("can't print: {e}")
  }

  0
}

// Says where the user's work is, and prints it if it's nowhere else.
fn report_unsaved(drawn: Diagram, unsaved: Unsaved) -> u8 {
  name = unsaved.rescued_in else {
    Console.print(file_format.encode(drawn))
    return complain("not saved: {unsaved.reason}. Your diagram is printed above.")
  }

  complain("not saved: {unsaved.reason}. Your diagram is in {name}.")
}

table exit_code_for(ending: ui.Ending) -> u8 {
  :quit        => 0
  :interrupted => 130  // as a shell reports Ctrl-C
}

fn run_editor(path: Path, take stored: Stored) -> u8 {
  opened = App.new(stored.diagram, path.display())
  exporter = Exporter.new(opened.editor.current)
  var state = State { app: opened, stored: Frozen.of(stored), exporter }
  exit_code = exit_code_for(run_on_screen(path, edit state)) catch e {
    complain("can't use the terminal: {e}")
  }

  unsaved = state.unsaved else return exit_code
  report_unsaved(state.app.editor.current.diagram, unsaved)
}

fn main() -> u8 {
  options = cli.read<Options>("statenest") catch e { return cli.report(e) }
  path = options.file.path()
  stored = storage.load(path) catch e { return complain(e.message) }
  if options.print { print(path, stored) } else { run_editor(path, stored) }
}
