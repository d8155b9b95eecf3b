import ./driver { Driver, escape }
import ./samples { link, paths }
import ./slots

// Returns the place on the screen where this text begins.
fn find(screen: Driver, text: Str) -> Point {
  for y, line in screen.frame.text().lines() {
    if line.find_bytes(text) is some(at) { return Point { x: line[..at].char_count(), y } }
  }

  panic("it isn't on the screen")
}

fn send(edit screen: Driver, act: tui.MouseAction, at: Point) {
  screen.session.send_event(:mouse(MouseEvent { act, column: at.x, row: at.y, mods: :plain }))
  screen.press("")
}

fn drag(edit screen: Driver, from: Point, to: Point) {
  send(edit screen, :press(:left), from)
  send(edit screen, :drag(:left), to)
  send(edit screen, :release(:left), to)
}

test "a state is dragged into a box, and the changes are shown on the way" {
  var screen = Driver.new(link())
  (lost, open) = (find(screen, "Lost"), find(screen, "Open"))
  send(edit screen, :press(:left), lost)
  send(edit screen, :drag(:left), open)
  expect screen.shows("Moving Lost into Open changes 1 entry") and screen.diagram() == link()
  send(edit screen, :release(:left), open)
  expect screen.shows("1 entry changed") and paths(screen.diagram()).last() == "Open/Lost"
}

test "a state that's dragged onto the background goes to the top level" {
  var screen = Driver.new(link())
  drag(edit screen, find(screen, "Busy ?"), Point { x: 60, y: 12 })
  expect paths(screen.diagram()).last() == "Busy"
}

test "a state that's dragged within its box takes the slot under the pointer" {
  var screen = Driver.new(link())
  lost = find(screen, "Lost")
  drag(edit screen, lost, lost.toward(:right, 45))
  expect paths(screen.diagram()) == paths(link())
  expect screen.diagram().states[4].slot == slots.Slot { column: 1, row: 1 }
}

test "a drop on itself, inside itself or off the drawing changes nothing" {
  var screen = Driver.new(link())
  open = find(screen, "Open")
  drag(edit screen, open, each(open.toward(:right), find(screen, "Idle"), Point { x: 5, y: 22 }))
  expect screen.diagram() == link() and screen.app.mode is :browsing
  expect screen.highlighted().trim() == "Open"
}

test "Esc ends a drag even while the button is held" {
  var screen = Driver.new(link())
  (lost, open) = (find(screen, "Lost"), find(screen, "Open"))
  send(edit screen, :press(:left), lost)
  send(edit screen, :drag(:left), open)
  screen.press(escape)
  send(edit screen, :drag(:left), open.toward(:right))
  send(edit screen, :release(:left), open)
  expect screen.diagram() == link()
}

test "a state isn't dragged after its button was let go on another page" {
  var screen = Driver.new(link())
  (lost, open) = (find(screen, "Lost"), find(screen, "Open"))
  send(edit screen, :press(:left), lost)
  screen.press("2")
  send(edit screen, :release(:left), lost)
  screen.press("1")
  drag(edit screen, Point { x: 60, y: each(0, 12) }, open)
  expect screen.diagram() == link()
}

test "a click chooses an arrow's target" {
  var screen = Driver.new(link())
  screen.press("alose\r")
  send(edit screen, :press(:left), find(screen, "Lost"))
  expect screen.diagram().states[0].arrows[1].target == :state("Lost")
}

type Column = Int where 0 <= it < 80
type Row = Int where 0 <= it < 24
type Input = press(Column, Row) | move(Column, Row) | release(Column, Row) | wheel | key(u8)

test "no mix of mouse and keys breaks the screen" (inputs: List<Input>) {
  keys = ["d", "u", "U", "m", "\r", "\t", "s", "t", "1", "2", "x", "ago\r", escape]
  var screen = Driver.new(link())
  for input in inputs.first_items(60) {
    match input {
      :press(x, y) => send(edit screen, :press(:left), Point { x, y })
      :move(x, y) => send(edit screen, :drag(:left), Point { x, y })
      :release(x, y) => send(edit screen, :release(:left), Point { x, y })
      :wheel => send(edit screen, :scroll_down, Point { x: 5, y: 5 })
      :key(choice) => screen.press(keys[choice % keys.size])
    }
  }

  expect screen.diagram_with_all_undone() == link()
}
