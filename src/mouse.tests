import ./diagram { Diagram }
import ./driver { Driver, click, escape }
import ./readback { paths }
import ./samples { link }
import ./slots

// Returns the place on the screen where this text begins.
fn find(screen: Driver, text: Str) -> Point {
  for y, line in screen.frame.text().lines() {
    if line.find_bytes(text) is some(at) { return Point { x: line[..at].char_count(), y } }
  }

  panic("it isn't on the screen")
}

fn drag(edit screen: Driver, from: Point, to: Point) {
  screen.mouse(:press(:left), from)
  screen.mouse(:drag(:left), to)
  screen.mouse(:release(:left), to)
}

test "a state is dragged into a box, and the changes are shown on the way" {
  var screen = Driver.new(link())
  (lost, open) = (find(screen, "Lost"), find(screen, "Open"))
  screen.mouse(:press(:left), lost)
  screen.mouse(:drag(:left), open)
  expect screen.shows("Moving Lost into Open changes 1 entry") and screen.diagram() == link()
  screen.mouse(:release(:left), open)
  expect screen.shows("1 entry changed") and paths(screen.diagram()).last() == "Open/Lost"
}

test "a state is dragged into a box while all three kinds of problem show" {
  var screen = Driver.new(samples.troubled())
  drag(edit screen, find(screen, "C ?1"), find(screen, "B ?1"))
  expect paths(screen.diagram()) == ["A", "B", "B/C"]
}

test "a state that's dragged onto the background goes to the top level" {
  var screen = Driver.new(link())
  drag(edit screen, find(screen, "Busy ?"), Point { x: 60, y: 12 })
  expect paths(screen.diagram()).last() == "Busy"
}

test "a state that's dragged within its box takes the slot under the pointer" {
  var screen = Driver.new(link())
  lost = find(screen, "Lost")
  drag(edit screen, lost, lost.toward(:right, 45))
  expect paths(screen.diagram()) == paths(link())
  expect screen.diagram().states[4].slot == slots.Slot { column: 1, row: 1 }
}

test "a drop on itself, inside itself or off the drawing changes nothing" {
  var screen = Driver.new(link())
  open = find(screen, "Open")
  drag(edit screen, open, each(open.toward(:right), find(screen, "Idle"), Point { x: 5, y: 22 }))
  expect screen.diagram() == link() and screen.app.mode is :browsing
  expect screen.highlighted().trim() == "Open"
}

test "a state that's dropped where it was makes no edit" {
  // These deletions leave an empty row of slots.
  var screen = Driver.new(samples.build(["A", "B", "C", "D"], ["C go D"]))
  screen.press("dd")
  before = screen.diagram()
  name = find(screen, "● C")
  drag(edit screen, name, name.toward(:right, 6))
  screen.press("4")
  expect screen.shows("The last edit changed 1 entry") and screen.diagram() == before
}

test "Esc ends a drag even while the button is held" {
  var screen = Driver.new(link())
  (lost, open) = (find(screen, "Lost"), find(screen, "Open"))
  screen.mouse(:press(:left), lost)
  screen.mouse(:drag(:left), open)
  screen.press(escape)
  screen.mouse(:drag(:left), open.toward(:right))
  screen.mouse(:release(:left), open)
  expect screen.diagram() == link()
}

test "a state isn't dragged after its button was let go on another page" {
  var screen = Driver.new(link())
  (lost, open) = (find(screen, "Lost"), find(screen, "Open"))
  screen.mouse(:press(:left), lost)
  screen.press(each("2", "3", "4"))
  screen.mouse(:release(:left), lost)
  screen.press("1")
  drag(edit screen, Point { x: 60, y: each(0, 12) }, open)
  expect screen.diagram() == link()
}

test "a click of another button doesn't drop the state that's being held" {
  var screen = Driver.new(link())
  (lost, open) = (find(screen, "Lost"), find(screen, "Open"))
  screen.mouse(:press(:left), lost)
  screen.mouse(:drag(:left), open)
  at = each(open, Point { x: 0, y: 0 })
  screen.press(click(at, :right))
  screen.mouse(:release(:left), at)
  expect screen.diagram() == link() and screen.app.mode is :browsing
}

// This is taller than the screen.
fn tall() -> Diagram {
  samples.build(["A/B", "A/C", "D", "E/F", "G", "H", "I/J", "K", "L"])
}

test "a state is dropped in the box that has scrolled under the pointer" {
  var screen = Driver.new(tall())
  pointer = find(screen, "● F")
  screen.mouse(:press(:left), find(screen, "│ D"))
  screen.mouse(:drag(:left), pointer)
  uses_wheel = each(true, false)
  for _ in 0..3 {
    if uses_wheel { screen.mouse(:scroll_down, pointer) } else { screen.press("j") }
  }

  expect state_under(screen, pointer) == "H" and screen.shows("Moving D into H")
  screen.mouse(:release(:left), pointer)
  expect paths(screen.diagram()).has("H/D")
}

test "a click chooses an arrow's target" {
  var screen = Driver.new(link())
  screen.press("alose\r")
  screen.mouse(:press(:left), find(screen, "Lost"))
  expect screen.diagram().states[0].arrows[1].target == :state("Lost")
}

type Column = Int where 0 <= it < 80
type Row = Int where 0 <= it < 24
type Input = press(Column, Row) | move(Column, Row) | release(Column, Row) | wheel | key(u8)

test "no mix of mouse and keys breaks the screen" (inputs: List<Input>) {
  keys = ["d", "u", "U", "m", "\r", "\t", "s", "t", "1", "2", "x", "ago\r", escape]
  var screen = Driver.new(link())
  for input in inputs.first_items(60) {
    match input {
      :press(x, y) => screen.mouse(:press(:left), Point { x, y })
      :move(x, y) => screen.mouse(:drag(:left), Point { x, y })
      :release(x, y) => screen.mouse(:release(:left), Point { x, y })
      :wheel => screen.mouse(:scroll_down, Point { x: 5, y: 5 })
      :key(choice) => screen.press(keys[choice % keys.size])
    }
  }

  expect screen.diagram_with_all_undone() == link()
}

// A place on the screen: the name of one of the boxes, or anywhere at all.
type Spot = on_box(u8) | anywhere(Column, Row)

// What else the user does while the left button is down.
type Aside = wander(Spot) | right_click | other_page | help

type Asides = List<Aside> where it.size <= 4
data Gesture { from: Spot, asides: Asides }
type Gestures = List<Gesture> where it.size <= 5

// The drawing is on these rows of the screen.
fn drawing_area(screen: Driver) -> Rect {
  Rect { left: 0, top: screen.page_top(), right: 79, bottom: 16 }
}

fn place_of(screen: Driver, spot: Spot) -> Point {
  match spot {
    :anywhere(x, y) => Point { x, y }
    :on_box(choice) => {
      boxes = screen.app.editor.current.drawing.boxes
      box = boxes[choice % boxes.size]
      Point {
        x: (box.left + 1 - screen.app.origin.x).clamp(0, 79),
        y: (box.top + drawing_area(screen).top - screen.app.origin.y).clamp(0, 23),
      }
    }
  }
}

// Returns the name of the smallest box that's shown at this place.
fn state_under(screen: Driver, at: Point) -> Text? {
  if not drawing_area(screen).has(at) { return none }
  place = Point {
    x: screen.app.origin.x + at.x,
    y: screen.app.origin.y + at.y - drawing_area(screen).top,
  }

  size_and_name = List.filled_by(screen.diagram().states.size, index => {
    box = screen.app.editor.current.drawing.boxes[index]
    (not box.has(place), box.right - box.left, screen.diagram().states[index].name)
  })

  (is_elsewhere, _, name) = try size_and_name.min()
  if is_elsewhere { none } else { name }
}

fn parents(drawn: Diagram) -> Map<Text, Text?> {
  Map.of(
    drawn.states,
    state => (
      state.name,
      drawn.parent(drawn.position(state.name)).map(box => drawn.states[box].name),
    ),
  )
}

test "the mouse moves only the state that it holds, and only when it lets go" (gestures: Gestures) {
  var screen = Driver.new(link())
  for gesture in gestures {
    before = screen.diagram()
    var pointer = place_of(screen, gesture.from)
    held = state_under(screen, pointer)
    screen.mouse(:press(:left), pointer)
    for aside in gesture.asides {
      match aside {
        :wander(spot) => {
          pointer = place_of(screen, spot)
          screen.mouse(:drag(:left), pointer)
        }
        :right_click => screen.press(click(pointer, :right))
        :other_page => screen.press("2")
        :help => screen.press("?")
      }
    }

    expect screen.diagram() == before
    screen.mouse(:release(:left), pointer)
    if screen.app.mode is :reading_help { screen.press(escape) }
    screen.press("1")
    expect screen.app.mode is :browsing

    for state, parent in parents(screen.diagram()) {
      expect state == held or parent == parents(before)[state]
    }
  }
}

type Motion = wander(Spot) | wheel(is_down: Bool) | scroll_key(is_down: Bool)
type Motions = List<Motion> where it.size <= 6

test "a state lands in the box that's under the pointer, however it got there" (
  choice: u8,
  first: Spot,
  motions: Motions,
) {
  var screen = Driver.new(tall()), pointer = place_of(screen, :on_box(choice))
  held = state_under(screen, pointer) else return
  screen.mouse(:press(:left), pointer)
  for motion in [Motion.wander(first)] + motions {
    match motion {
      :wander(spot) => {
        pointer = place_of(screen, spot)
        screen.mouse(:drag(:left), pointer)
      }
      :wheel(is_down) => screen.mouse(if is_down { :scroll_down } else { :scroll_up }, pointer)
      :scroll_key(is_down) => screen.press(if is_down { "j" } else { "k" })
    }
  }

  var expected = parents(tall())
  box = state_under(screen, pointer)
  is_own = box is some(name) and tall().contains(tall().position(held), tall().position(name))
  if drawing_area(screen).has(pointer) and not is_own { expected[held] = box }

  screen.mouse(:release(:left), pointer)
  expect parents(screen.diagram()) == expected
}

type Width = Int where 80 <= it <= 120

test "a click picks the box that's drawn under it, however many lines are above the drawing" (
  columns: Width,
  is_save_failing: Bool,
) {
  var screen = Driver.new(samples.troubled(), (columns, 24))
  if is_save_failing { screen.app.save_problem = "the disk is full" }
  screen.press("")

  // B's top border is on the row above its name, and there's no box above that.
  name = find(screen, "B ?1")
  screen.mouse(:press(:left), name.toward(:up, 2))
  expect screen.app.editor.selected == 0
  screen.mouse(:press(:left), name.toward(:up))
  expect screen.app.editor.selected == 1
}
