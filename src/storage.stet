// The diagram's file, and its export.
import io
import ./analysis { Analysis }
import ./diagram { Diagram }
import ./file_format { Unreadable }
import ./report

// The screen is frozen while a save waits for another editor's.
const lock_wait = 1s

pub data Failure { message: Text }

// What the file held when it was last read or written. `contents` is none if it wasn't there.
pub type Stored {
  pub readonly diagram: Diagram,
  contents: List<u8>?,
  // A save can fail after it has replaced the file, so the file may hold one of these instead.
  unconfirmed: List<List<u8>> = [],
}

// A missing file holds an empty diagram.
pub fn load(path: Path) -> Stored {
  contents = io.read(path) catch e {
    if e.reason is :missing { return Stored { diagram: Diagram.new(), contents: none } }
    fail Failure { message: "{e.unquoted()}" }
  }

  drawn = file_format.decode(contents) catch Unreadable(problem) {
    fail Failure { message: "{path.display()} doesn't hold a diagram: {problem.reason}" }
  }

  Stored { diagram: drawn, contents }
}

pub fn Stored.exists(self) -> Bool { @contents is not none }

// Whether the file is known to hold this diagram.
pub fn Stored.holds(self, drawn: Diagram) -> Bool { @unconfirmed.is_empty() and @diagram == drawn }

// Fails if someone else has changed the file, so that their work isn't lost.
pub fn Stored.save(edit self, path: Path, drawn: Diagram) {
  contents = file_format.encode(drawn).into_bytes()
  io.update(path, wait: lock_wait, current => {
    if current is some(found) and found != contents and not @is_own(found) {
      fail Failure { message: "someone else has changed the file" }
    }

    contents
  }) catch io.Error(e) {
    if may_hold(path, contents) { @unconfirmed.push_unique(contents) }
    fail Failure { message: "{e.unquoted()}" }
  }

  self = Stored { diagram: drawn, contents }
}

fn Stored.is_own(self, found: [u8]) -> Bool {
  @contents == found or @unconfirmed.any(written => written == found)
}

fn may_hold(path: Path, contents: [u8]) -> Bool {
  (io.read(path) == contents) catch e { e.reason is not :missing }
}

// Saves a diagram that can't go in its own file under a new name, in the working folder. Returns
// that name.
pub fn rescue(path: Path, drawn: Diagram) -> Text {
  var number = 1
  while io.exists("./{file_name(path)}.unsaved{number}") { number += 1 }
  name = "{file_name(path)}.unsaved{number}"
  io.save_new("./{name}", file_format.encode(drawn))
  name
}

// An export is in the working folder.
pub fn export_name(path: Path) -> Text { "{file_name(path)}.txt" }

// Knows which exports hold nothing of the user's.
pub type Exporter { opened: Frozen<Analysis>, last_written: Frozen<Text>? = none }

// The file is an export, but not one that the program knows.
pub data MayBeEdited {}

pub fn Exporter.new(take opened: Frozen<Analysis>) -> Exporter { Exporter { opened } }

// The user didn't choose the file's name, so only an earlier export is replaced.
pub fn Exporter.export(edit self, path: Path, current: Analysis, has_warned: Bool) {
  name = export_name(path)
  text = report.export(current)
  io.update("./{name}", wait: lock_wait, existing => {
    if existing is some(found) and found != text {
      if not report.is_export(found) {
        fail Failure { message: "{name} is there already, and isn't an export" }
      }

      if not has_warned and not @knows(found) { fail MayBeEdited {} }
    }

    copy text.bytes
  }) catch io.Error(e) {
    fail Failure { message: "{e.unquoted()}" }
  }

  @last_written = Frozen.of(text)
}

fn Exporter.knows(self, found: [u8]) -> Bool {
  (@last_written is some(text) and found == text.value) or found == report.export(@opened.value)
}

// A path such as "missing/.." has no name.
fn file_name(path: Path) -> Text {
  if path.name() is some(name) { "{name}" } else { "diagram" }
}
