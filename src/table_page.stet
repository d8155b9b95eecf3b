// The page that shows the table, and its keys. The cursor's row follows the selected state.
import extra/term_ui as ui
import extra/tui { Frame, Style }
import ./analysis { Analysis }
import ./app { App }
import ./captions { Phrase }
import ./details
import ./conditions
import ./diagram { Arrow }
import ./drawing_page { arrow_key }
import ./geometry { Direction, Extent, Point }
import ./palette
import ./transitions { Row }

// A wider cell is cut short, and the panel below shows the whole of the one at the cursor.
const max_cell_width = 32

// Each cell has a mark before it if it has just changed, and a gap after it.
const cell_margin = 3

pub fn show(edit app: App) {
  current = copy app.editor.current
  if app.mode is :browsing and ui.is_pressed(:char('e')) { app.ask(:new_event) }
  cursor = app.table_cursor() else {
    ui.column(height: :fill, padding: (1, 1), () => {
      ui.text(
        "The table needs a state and an event. Press 1 to draw a state, or e to add an event."
      )
    })

    return
  }

  ui.with_size((columns, rows) => {
    scroll_to(edit app.table_origin, current.value, cursor, Extent {
      width: columns,
      height: rows - 1,
    })

    ui.canvas((edit frame) => paint(edit frame, app, cursor))
    if app.mode is :browsing { cursor_keys(edit app, cursor, rows - 1) }
  })

  if app.mode is :browsing { editing_keys(edit app, current.value, cursor) }
}

fn heading(analyzed: Analysis, row: Row) -> Phrase {
  if analyzed.problems.unreachable.has(row.state) {
    return Phrase { text: "{row.state} (unreachable)", role: :unreachable }
  }

  Phrase { text: row.state, role: :name }
}

// The states' names get at most half of the screen.
fn heading_width(analyzed: Analysis, columns: Int) -> Size {
  min(analyzed.grid.rows.map(row => heading(analyzed, row).width()).max() else 0, columns / 2)
}

fn cell_width(analyzed: Analysis, column: Int) -> Size {
  widths = analyzed.grid.rows.map(row => details.entry_in(row.state, row.entries[column]).width())
  min(max(widths.max() else 0, tui.display_width(analyzed.grid.events[column])), max_cell_width)
}

// Moves the first row and column that are shown as little as it takes to show the cursor.
fn scroll_to(edit origin: Point, analyzed: Analysis, cursor: Point, window: Extent) {
  origin.y = min(max(origin.y, cursor.y + 1 - window.height), cursor.y)

  var first = cursor.x
  var used = heading_width(analyzed, window.width) + cell_margin + cell_width(analyzed, first)
  while first > origin.x {
    used += cell_margin + cell_width(analyzed, first - 1)
    if used > window.width { break }
    first -= 1
  }

  origin.x = first
}

fn paint(edit frame: Frame, app: App, cursor: Point) {
  analyzed = app.editor.current.value
  origin = app.table_origin
  rows = analyzed.grid.rows[origin.y..].first_items(max(frame.rows - 1, 0))
  changed = Set.of(app.editor.changes.value.map(change => (change.state, change.event)))

  var x = heading_width(analyzed, frame.columns)
  for index, row in rows {
    Phrase { text, role } = heading(analyzed, row)
    frame.put(0, index + 1, tui.truncate(text, x), palette.style_of(role))
  }

  for column in origin.x..analyzed.grid.events.size {
    x += cell_margin
    if x >= frame.columns {
      frame.put(frame.columns - 1, 0, "►", palette.muted)
      break
    }

    event = analyzed.grid.events[column]
    width = min(cell_width(analyzed, column), frame.columns - x)
    frame.put(x, 0, tui.truncate(event, width), Style { bold: true, underline: true })
    for index, row in rows {
      Phrase { text, role } = details.entry_in(row.state, row.entries[column])
      is_cursor = cursor == Point { x: column, y: origin.y + index }
      frame.put(x, index + 1, tui.truncate(text, width), Style {
        ..palette.style_of(role),
        reverse: is_cursor,
      })

      if changed.has((row.state, event)) { frame.put(x - 1, index + 1, "*", palette.changed) }
    }

    x += width
  }

  if origin.x > 0 { frame.put(0, 0, "◄ {origin.x} more", palette.muted) }
}

fn cursor_keys(edit app: App, cursor: Point, page_rows: Int) {
  for direction in Direction.all {
    if ui.is_pressed(arrow_key(direction)) { app.point_at_cell(cursor.toward(direction)) }
  }

  if ui.is_pressed(:page_up) { app.point_at_cell(cursor.toward(:up, page_rows)) }
  if ui.is_pressed(:page_down) { app.point_at_cell(cursor.toward(:down, page_rows)) }
}

fn editing_keys(edit app: App, analyzed: Analysis, cursor: Point) {
  (row, event) = (analyzed.grid.rows[cursor.y], analyzed.grid.events[cursor.x])
  at = analyzed.diagram.position(row.state)
  condition = row.entries[cursor.x].gaps().first() else conditions.always
  draft = Arrow { event, target: :ignored, condition }
  if ui.is_pressed(:char('a')) { app.set_mode(:aiming(at, draft, at)) }
  if ui.is_pressed(:char('i')) { app.perform(:add_arrow(at, event, none, draft.clauses())) }
  if ui.is_pressed(:char('v')) { app.set_mode(:reading_cases(cursor)) }
  if ui.is_pressed(:char('r')) { app.ask(:event_name(cursor.x), event) }
  if ui.is_pressed(:char('d')) {
    app.perform(:remove_event(cursor.x))
    app.notice = "Deleted the event {event} and its arrows; u undoes that."
  }

  if ui.is_pressed(:enter) {
    sources = row.entries[cursor.x].cases.filter_map(case => case.answer.source())
    app.point_at(analyzed.diagram.position(sources.first() else row.state))
    app.page = :drawing
  }
}
