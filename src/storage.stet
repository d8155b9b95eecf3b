// The diagram's file.
import io
import ./diagram { Diagram }
import ./file_format { Unreadable }

pub data Failure { message: Text }

// What the file held when it was last read or written. `contents` is none if it wasn't there.
pub type Stored { pub readonly diagram: Diagram, contents: List<u8>? }

// A missing file holds an empty diagram.
pub fn load(path: Path) -> Stored {
  contents = io.read(path) catch e {
    if e.reason is :missing { return Stored { diagram: Diagram.new(), contents: none } }
    fail Failure { message: "{e.unquoted()}" }
  }

  drawn = file_format.decode(contents) catch Unreadable(problem) {
    fail Failure { message: "{path.display()} doesn't hold a diagram: {problem.reason}" }
  }

  Stored { diagram: drawn, contents }
}

pub fn Stored.exists(self) -> Bool { @contents is not none }
