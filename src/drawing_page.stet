// The page that shows the drawing, and its keys.
import extra/term_ui as ui
import extra/tui { Frame, Style }
import ./app { App, Errand }
import ./drawing { Mark }
import ./geometry { Direction, Extent, Rect }
import ./keys { arrow_key, letter_key }
import ./mouse
import ./navigation
import ./palette
import ./scrolling { Place }

table scroll_step(direction: Direction) -> Int {
  :left or :right => 8
  :up or :down    => 3
}

pub fn show(edit app: App) {
  ui.with_size((columns, rows) => {
    window = Extent { width: columns, height: rows }
    ui.on_event(event => event is :mouse(action) and mouse.handle(edit app, action, window))
    scroll_keys(edit app, window)
    place_window(edit app, window)
    ui.canvas((edit frame) => {
      app.editor.current.drawing.paint(edit frame, app.origin, mark => style_of(app, mark))
      scroll_hint(edit frame, app.editor.current.drawing.page, Rect.at(app.origin, window))
    })
  })

  cursor_keys(edit app)
  match app.mode {
    :browsing => editing_keys(edit app)
    :aiming(from, draft, to) => if ui.is_pressed(:enter) {
      app.perform(:finish_arrow(from, draft, to))
    }
    :dragging(drag) => if ui.is_pressed(:char('t')) {
      app.drag_over(drag.state, none)
    } else if ui.is_pressed(:enter) {
      app.drop()
    }
    :naming(_) | :choosing_arrow(_, _, _) | :reading_cases(_) | :reading_help => {}
  }
}

fn place_window(edit app: App, window: Extent) {
  shown = app.editor.current.drawing
  var origin = app.origin
  if app.follows_cursor and app.cursor() is some(at) {
    origin = navigation.revealing(origin, window, shown.boxes[at].grown(2, 1))
  }

  app.move_window(origin, window)
}

// Names the keys that scroll to the parts of the page that are out of sight.
fn scroll_hint(edit frame: Frame, page: Rect, shown: Rect) {
  sides = [
    (page.left < shown.left, " h←"),
    (page.bottom > shown.bottom, " j↓"),
    (page.top < shown.top, " k↑"),
    (page.right > shown.right, " l→"),
  ]
  keys = sides.filter_map(((is_hidden, key)) => if is_hidden { key } else { none }).join("")
  if keys.is_empty() { return }

  hint = " more:{keys}"
  frame.put(frame.columns - tui.display_width(hint), frame.rows - 1, hint, palette.muted)
}

// The selected box and the arrows that leave it stand out, and so does a box that's being chosen
// as a target. A problem keeps its own color.
fn style_of(app: App, mark: Mark) -> Style {
  role = mark.phrase.role
  is_selected = app.editor.selected == mark.owner
  is_under_cursor = app.cursor() == mark.owner
  accent = if is_selected { palette.selection } else { palette.changed }
  match role {
    :name if is_under_cursor => Style { ..accent, reverse: true }
    :border if is_under_cursor => accent
    :name | :border | :arrow if is_selected => accent
    else => palette.style_of(role)
  }
}

fn scroll_keys(edit app: App, window: Extent) {
  for direction in Direction.all {
    if ui.is_pressed(:char(letter_key(direction))) {
      app.scroll(direction, scroll_step(direction), window)
    }
  }
}

fn cursor_keys(edit app: App) {
  count = app.editor.current.diagram.states.size
  if count == 0 { return }

  for direction in Direction.all {
    if ui.is_pressed(arrow_key(direction)) {
      from = app.cursor() else app.editor.selected else 0
      app.point_at(navigation.neighbor(app.editor.current.drawing.boxes, from, direction) else from)
    }
  }

  if ui.is_pressed(:tab) { app.point_at(((app.cursor() else -1) + 1) % count) }
  if ui.is_pressed(:tab, mods: :shift) { app.point_at(((app.cursor() else 0) + count - 1) % count) }
}

fn editing_keys(edit app: App) {
  at = app.editor.selected else {
    if ui.is_pressed(:char('n')) { app.ask(:new_state(none)) }
    return
  }

  current = copy app.editor.current
  state = current.diagram.states[at]
  if ui.is_pressed(:char('n')) { app.ask(:new_state(current.diagram.parent(at))) }
  if ui.is_pressed(:char('N')) { app.ask(:new_state(at)) }
  if ui.is_pressed(:char('r')) { app.ask(:state_name(at), state.name) }
  if ui.is_pressed(:char('a')) { app.ask(:arrow_event(at)) }
  if ui.is_pressed(:char('i')) { app.ask(:ignored_event(at)) }
  if ui.is_pressed(:char('m')) { app.drag_over(at, at) }
  if ui.is_pressed(:char('s')) { app.perform(:make_start(at)) }
  if ui.is_pressed(:char('d')) { app.perform(:remove_state(at)) }

  for errand in Errand.all {
    if not ui.is_pressed(:char(errand.key)) { continue }
    if state.arrows.is_empty() {
      app.say("No arrow leaves {state.name}.")
    } else {
      app.set_mode(:choosing_arrow(errand, at, Place {}))
    }
  }

  for direction in Direction.all {
    if ui.is_pressed(:char(letter_key(direction).upper_ascii())) {
      app.perform(:slide(at, direction.dx, direction.dy))
    }
  }
}
