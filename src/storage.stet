// The diagram's file.
import io
import ./diagram { Diagram }
import ./file_format { Unreadable }
import ./report

// The screen is frozen while a save waits for another editor's.
const lock_wait = 1s

pub data Failure { message: Text }

// What the file held when it was last read or written. `contents` is none if it wasn't there.
pub type Stored {
  pub readonly diagram: Diagram,
  contents: List<u8>?,
  // A save can fail after it has replaced the file, so the file may hold one of these instead.
  unconfirmed: List<List<u8>> = [],
}

// A missing file holds an empty diagram.
pub fn load(path: Path) -> Stored {
  contents = io.read(path) catch e {
    if e.reason is :missing { return Stored { diagram: Diagram.new(), contents: none } }
    fail Failure { message: "{e.unquoted()}" }
  }

  drawn = file_format.decode(contents) catch Unreadable(problem) {
    fail Failure { message: "{path.display()} doesn't hold a diagram: {problem.reason}" }
  }

  Stored { diagram: drawn, contents }
}

pub fn Stored.exists(self) -> Bool { @contents is not none }

// Whether the file is known to hold this diagram.
pub fn Stored.holds(self, drawn: Diagram) -> Bool { @unconfirmed.is_empty() and @diagram == drawn }

// Fails if someone else has changed the file, so that their work isn't lost.
pub fn Stored.save(edit self, path: Path, drawn: Diagram) {
  contents = file_format.encode(drawn).into_bytes()
  io.update(path, wait: lock_wait, current => {
    if current is some(found) and found != contents and not @is_own(found) {
      fail Failure { message: "someone else has changed the file" }
    }

    contents
  }) catch io.Error(e) {
    if may_hold(path, contents) { @unconfirmed.push_unique(contents) }
    fail Failure { message: "{e.unquoted()}" }
  }

  self = Stored { diagram: drawn, contents }
}

fn Stored.is_own(self, found: [u8]) -> Bool {
  @contents == found or @unconfirmed.any(written => written == found)
}

fn may_hold(path: Path, contents: [u8]) -> Bool {
  (io.read(path) == contents) catch e { e.reason is not :missing }
}

// Saves a diagram that can't go in its own file under a new name, in the working folder. Returns
// that name.
pub fn rescue(path: Path, drawn: Diagram) -> Text {
  var number = 1
  while io.exists("./{file_name(path)}.unsaved{number}") { number += 1 }
  name = "{file_name(path)}.unsaved{number}"
  io.save_new("./{name}", file_format.encode(drawn))
  name
}

// Saves the text in the working folder, and returns the file's name. The user didn't choose that
// name, so only an earlier export is replaced.
pub fn export(path: Path, text: Str) -> Text {
  name = "{file_name(path)}.txt"
  io.update("./{name}", wait: lock_wait, current => {
    if current is some(found) and not report.is_export(found) {
      fail Failure { message: "{name} is there already, and isn't an export" }
    }

    copy text.bytes
  }) catch io.Error(e) {
    fail Failure { message: "{e.unquoted()}" }
  }

  name
}

// A path such as "missing/.." has no name.
fn file_name(path: Path) -> Text {
  if path.name() is some(name) { "{name}" } else { "diagram" }
}
