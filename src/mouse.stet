// What the mouse does on the drawing. The keys can do all of it too.
import extra/tui { MouseEvent }
import ./app { App, Drag, Grab }
import ./geometry { Extent, Point, Rect }
import ./navigation

const wheel_step = 3

// `window` is the part of the screen that shows the drawing. Returns whether the event was used.
pub fn handle(edit app: App, event: MouseEvent, window: Extent) -> Bool {
  pointer = Point { x: event.column, y: event.row }
  if edit app.grabbed is some(grab) { grab.pointer = pointer }

  is_sideways = event.mods.has_shift
  match event.act {
    :scroll_up => app.scroll(if is_sideways { :left } else { :up }, wheel_step, window)
    :scroll_down => app.scroll(if is_sideways { :right } else { :down }, wheel_step, window)
    :scroll_left => app.scroll(:left, wheel_step, window)
    :scroll_right => app.scroll(:right, wheel_step, window)
    :press(:left) => press(edit app, pointer)
    :drag(:left) => app.follow_pointer()
    // The oldest terminals don't say which button it was.
    :release(some(:left) | none) => {
      place = app.place_at(pointer)
      is_on_drawing = Rect.at(app.origin, window).has(place)
      if app.grabbed.take() is not none and app.mode is :dragging(drag) {
        if is_on_drawing { release(edit app, drag, place) } else { app.cancel() }
      }
    }
    else => return false
  }

  true
}

// For the events that the drawing doesn't use. A release on another page, or of another button,
// lets go of the state without moving it.
pub fn handle_elsewhere(edit app: App, event: MouseEvent) -> Bool {
  lets_go = event.act is :release(_) and app.grabbed is not none
  if lets_go { app.cancel() }
  lets_go
}

fn press(edit app: App, pointer: Point) {
  box = app.box_under(pointer)
  app.notice = none
  match app.mode {
    :browsing => {
      if box is some(at) { app.point_at(at) }
      app.grabbed = box.map(state => Grab { state, pointer })
    }
    :aiming(from, draft, _) => if box is some(to) { app.perform(:finish_arrow(from, draft, to)) }
    :dragging(drag) => {
      app.grabbed = Grab { state: drag.state, pointer }
      app.follow_pointer()
    }
    :naming(_) | :choosing_arrow(_, _, _) | :reading_cases(_) | :reading_help => {}
  }

  // The drawing has to hold still under the pointer.
  if app.grabbed is not none { app.follows_cursor = false }
}

// A state that's dropped in the box that it's already in goes to the slot under the pointer.
fn release(edit app: App, drag: Drag, place: Point) {
  current = copy app.editor.current
  parent = current.diagram.parent(drag.state)
  if drag.over != parent {
    app.drop()

    // Even a drop that's refused ends the drag, since the button is no longer held.
    app.set_mode(:browsing)
    return
  }

  siblings = current.diagram.children(parent)
  taken = current.diagram.slots_in(parent)
  from = taken[siblings.find(drag.state) else panic("a state is among its parent's children")]
  to = navigation.slot_at(siblings.map(at => current.drawing.boxes[at]), taken, place)
  app.perform(:slide(drag.state, to.column - from.column, to.row - from.row))
}
