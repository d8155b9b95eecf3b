// The diagram's file.
import io
import ./diagram { Diagram }
import ./file_format { Unreadable }

// The screen is frozen while a save waits for another editor's.
const lock_wait = 1s

pub data Failure { message: Text }

// What the file held when it was last read or written. `contents` is none if it wasn't there.
pub type Stored { pub readonly diagram: Diagram, contents: List<u8>? }

// A missing file holds an empty diagram.
pub fn load(path: Path) -> Stored {
  contents = io.read(path) catch e {
    if e.reason is :missing { return Stored { diagram: Diagram.new(), contents: none } }
    fail Failure { message: "{e.unquoted()}" }
  }

  drawn = file_format.decode(contents) catch Unreadable(problem) {
    fail Failure { message: "{path.display()} doesn't hold a diagram: {problem.reason}" }
  }

  Stored { diagram: drawn, contents }
}

pub fn Stored.exists(self) -> Bool { @contents is not none }

// Fails if someone else has changed the file since `stored`, so that their work isn't lost.
pub fn save(path: Path, stored: Stored, drawn: Diagram) -> Stored {
  contents = file_format.encode(drawn).into_bytes()
  io.update(path, wait: lock_wait, current => {
    if current is some(found) and found != contents and stored.contents != found {
      fail Failure { message: "someone else has changed the file" }
    }

    contents
  }) catch io.Error(e) {
    fail Failure { message: "{e.unquoted()}" }
  }

  Stored { diagram: drawn, contents }
}

// Saves a diagram that can't go in its own file under a new name, in the working folder. Returns
// that name.
pub fn rescue(path: Path, drawn: Diagram) -> Text {
  var number = 1
  while io.exists("./{file_name(path)}.unsaved{number}") { number += 1 }
  name = "{file_name(path)}.unsaved{number}"
  io.save_new("./{name}", file_format.encode(drawn))
  name
}

// Saves the text in the working folder, and returns the file's name.
pub fn export(path: Path, text: Str) -> Text {
  name = "{file_name(path)}.txt"
  io.save("./{name}", text)
  name
}

// A path such as "missing/.." has no name.
fn file_name(path: Path) -> Text {
  if path.name() is some(name) { "{name}" } else { "diagram" }
}
