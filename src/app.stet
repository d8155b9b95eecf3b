// All that the screen remembers between keys.
import ./diagram { Diagram }
import ./editor { Editor }
import ./geometry { Direction, Point }

pub data App {
  editor: Editor,
  title: Text,
  // The top left of the part of the drawing that's shown, which follows the cursor until the user
  // scrolls.
  origin: Point = Point { x: 0, y: 0 },
  follows_cursor: Bool = true,
}

pub fn App.new(take drawn: Diagram, title: Str) -> App { App { editor: Editor.new(drawn), title } }

// Returns the box that the keys move from.
pub fn App.cursor(self) -> Size? { @editor.selected }

pub fn App.point_at(edit self, at: Size) {
  @follows_cursor = true
  @editor.select(at)
}

pub fn App.scroll(edit self, direction: Direction, cells: Int) {
  @origin = @origin.toward(direction, cells)
  @follows_cursor = false
}
