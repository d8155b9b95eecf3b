// Runs the screen with no terminal, for the tests of each page, and names what a terminal sends.
import extra/term_ui as ui
import extra/tui { Button, Frame, MouseAction }
import ./app { App }
import ./diagram { Diagram }
import ./geometry { Point }
import ./view

pub const up = "\x1b[A"
pub const down = "\x1b[B"
pub const right = "\x1b[C"
pub const left = "\x1b[D"
pub const page_up = "\x1b[5~"
pub const page_down = "\x1b[6~"
pub const home = "\x1b[H"
pub const end = "\x1b[F"
pub const escape = "\x1b"
pub const shift_tab = "\x1b[Z"
pub const backspace = "\x7f"
pub const ctrl_c = "\x03"
pub const ctrl_e = "\x05"  // goes to the end of a field
pub const ctrl_u = "\x15"  // clears a field up to its cursor
pub const ctrl_z = "\x1a"

pub fn alt(key: Str) -> Text { escape + key }

// Returns what a terminal sends when the mouse does this. It counts columns and rows from 1.
pub fn mouse_report(act: MouseAction, at: Point) -> Text {
  code = match act {
    :press(:left) | :release(some(:left)) => 0
    :press(:right) | :release(some(:right)) => 2
    :drag(:left) => 32
    :scroll_up => 64
    :scroll_down => 65
    else => panic("no test does that with the mouse")
  }

  ending = if act is :release(_) { "m" } else { "M" }
  "\x1b[<{code};{at.x + 1};{at.y + 1}{ending}"
}

pub fn click(at: Point, button: Button = :left) -> Text {
  mouse_report(:press(button), at) + mouse_report(:release(button), at)
}

// This is on a row that even the lowest list covers.
pub const on_page = Point { x: 4, y: 3 }

pub const wheel_up = mouse_report(:scroll_up, on_page)
pub const wheel_down = mouse_report(:scroll_down, on_page)

pub data Driver { app: App, session: ui.Session, frame: Frame }

pub fn Driver.new(take drawn: Diagram, size: (Int, Int) = (80, 24)) -> Driver {
  var driver = Driver {
    app: App.new(drawn, "link.json"),
    session: ui.Session.new(size),
    frame: Frame.new(size),
  }

  driver.press("")
  driver
}

pub fn Driver.press(edit self, keys: Str) {
  @session.send_keys(keys)
  @frame =
    @session.render((edit provider) => with ui.View = edit provider { _ = view.show(edit @app) })
}

pub fn Driver.mouse(edit self, act: MouseAction, at: Point) { @press(mouse_report(act, at)) }

pub fn Driver.resize(edit self, size: (Int, Int)) {
  @session.resize(size)
  @press("")
}

pub fn Driver.shows(self, text: Str) -> Bool { @frame.text().contains(text) }

// Returns the row at which the page begins, which is the one below the totals.
pub fn Driver.page_top(self) -> Size {
  words = ["competing", "unreachable", "unanswered", "no problems"]
  first_line = @frame.text().lines()[0]
  if words.any(word => first_line.contains(word)) { 1 } else { 2 }
}

// Returns the last line, which has the notice if there is one.
pub fn Driver.footer(self) -> Text { @frame.text().lines()[@frame.rows - 1].trim_end() }

// Whether a panel or a dialog has just this title.
pub fn Driver.has_title(self, title: Str) -> Bool { @shows("╭ {title} ─") }

pub fn Driver.highlighted(self) -> Text { ui.highlighted_text(@frame) }

pub fn Driver.diagram(self) -> Diagram { @app.editor.current.diagram }

pub fn Driver.diagram_with_all_undone(self) -> Diagram {
  var rewound = copy @app.editor
  while rewound.undo() {}
  rewound.current.diagram
}
