// The page that shows the table, and its keys. The cursor's row follows the selected state.
import extra/term_ui as ui
import extra/tui { Frame, Style }
import ./analysis { Analysis }
import ./app { App }
import ./conditions
import ./diagram { Draft }
import ./geometry { Direction, Point }
import ./keys { arrow_key }
import ./palette
import ./transitions { Row }
import ./wording { Phrase }

// A wider cell is cut short, and the panel below shows the whole of the one at the cursor.
const max_cell_width = 32

// Each cell has a mark before it if it has just changed, and a gap after it.
const cell_margin = 3

// The rows `first..end` are in sight, from the page's line `top` down.
data Sight { first: Size, end: Size, top: Size }

pub fn show(edit app: App) {
  current = copy app.editor.current
  if app.mode is :browsing and ui.is_pressed(:char('e')) { app.ask(:new_event) }
  cursor = app.table_cursor() else {
    ui.column(height: :fill, padding: (1, 1), () => {
      ui.text(
        "The table needs a state and an event. Press 1 to draw a state, or e to add an event."
      )
    })

    return
  }

  ui.with_size((columns, rows) => {
    sight = visible_rows(current.grid.rows.size, app.table_origin.y, cursor.y, rows)
    app.table_origin = Point {
      x: first_column(current.value, app.table_origin.x, cursor.x, columns),
      y: sight.first,
    }

    ui.canvas((edit frame) => paint(edit frame, app, cursor, sight))
    if app.mode is :browsing { cursor_keys(edit app, cursor, sight.end - sight.first) }
  })

  if app.mode is :browsing { editing_keys(edit app, current.value, cursor) }
}

fn heading(analyzed: Analysis, row: Row) -> Phrase {
  if analyzed.problems.unreachable.has(row.state) {
    return Phrase { text: "{row.state} (unreachable)", role: :unreachable }
  }

  Phrase { text: row.state, role: :name }
}

// The states' names get at most half of the screen.
fn heading_width(analyzed: Analysis, columns: Int) -> Size {
  min(analyzed.grid.rows.map(row => heading(analyzed, row).width()).max() else 0, columns / 2)
}

fn cell_width(analyzed: Analysis, column: Int) -> Size {
  widths = analyzed.grid.rows.map(row => wording.entry_in(row.state, row.entries[column]).width())
  min(max(widths.max() else 0, tui.display_width(analyzed.grid.events[column])), max_cell_width)
}

// Scrolls from `was_first` as little as it takes to show the cursor and to fill the page.
fn visible_rows(count: Size, was_first: Int, cursor: Int, height: Size) -> Sight {
  require 0 <= cursor < count
  claim result.first <= cursor < result.end <= count

  // Rows are hidden only if they don't all fit, and then just one line is left, for the marks.
  spec in_sight = result.end - result.first
  claim if in_sight < count and height >= 2 {
    count >= height and result.top + in_sight + 1 == height
  }

  claim if in_sight == count and height >= 1 { result.top + in_sight <= height }

  // On the lowest pages, the events' names give way to the cursor's row and the marks.
  top = if height > min(count, 2) { 1 } else { 0 }
  shown = if top + count <= height { count } else { max(height - top - 1, 1) }
  first = was_first.clamp(max(cursor + 1 - shown, 0), min(cursor, count - shown))
  Sight { first, end: first + shown, top }
}

// Scrolls from `was_first` as little as it takes to show the cursor.
fn first_column(analyzed: Analysis, was_first: Int, cursor: Int, columns: Int) -> Int {
  var first = cursor
  var used = heading_width(analyzed, columns) + cell_margin + cell_width(analyzed, first)
  while first > was_first {
    used += cell_margin + cell_width(analyzed, first - 1)
    if used > columns { break }
    first -= 1
  }

  first
}

fn paint(edit frame: Frame, app: App, cursor: Point, sight: Sight) {
  analyzed = app.editor.current.value
  origin = app.table_origin
  rows = analyzed.grid.rows[sight.first..sight.end]
  names_line = sight.top - 1
  changed = Set.of(app.editor.changes.value.map(change => (change.state, change.event)))

  var x = heading_width(analyzed, frame.columns)
  for index, row in rows {
    Phrase { text, role } = heading(analyzed, row)
    frame.put(0, sight.top + index, tui.truncate(text, x), palette.style_of(role))
  }

  for column in origin.x..analyzed.grid.events.size {
    x += cell_margin
    if x >= frame.columns {
      frame.put(frame.columns - 1, names_line, "►", palette.muted)
      break
    }

    event = analyzed.grid.events[column]
    width = min(cell_width(analyzed, column), frame.columns - x)
    frame.put(x, names_line, tui.truncate(event, width), Style { bold: true, underline: true })
    for index, row in rows {
      Phrase { text, role } = wording.entry_in(row.state, row.entries[column])
      is_cursor = cursor == Point { x: column, y: sight.first + index }
      frame.put(x, sight.top + index, tui.truncate(text, width), Style {
        ..palette.style_of(role),
        reverse: is_cursor,
      })

      if changed.has((row.state, event)) {
        frame.put(x - 1, sight.top + index, "*", palette.changed)
      }
    }

    x += width
  }

  if origin.x > 0 { frame.put(0, names_line, "◄ {origin.x} more", palette.muted) }
  frame.put(0, sight.top + rows.size, row_marks(sight, analyzed.grid.rows.size), palette.muted)
}

fn row_marks(sight: Sight, count: Size) -> Text {
  [("▲", sight.first), ("▼", count - sight.end)]
    .filter_map(((mark, hidden)) => if hidden > 0 { "{mark} {hidden} more" } else { none })
    .join("  ")
}

fn cursor_keys(edit app: App, cursor: Point, page_rows: Int) {
  for direction in Direction.all {
    if ui.is_pressed(arrow_key(direction)) { app.point_at_cell(cursor.toward(direction)) }
  }

  if ui.is_pressed(:page_up) { app.point_at_cell(cursor.toward(:up, page_rows)) }
  if ui.is_pressed(:page_down) { app.point_at_cell(cursor.toward(:down, page_rows)) }
}

// A new arrow answers the entry's first unanswered case, if it has one.
fn draft_at(analyzed: Analysis, cursor: Point) -> Draft {
  gaps = analyzed.grid.rows[cursor.y].entries[cursor.x].gaps()
  analyzed.diagram.draft_for_case(cursor.x, gaps.first() else conditions.always)
}

fn editing_keys(edit app: App, analyzed: Analysis, cursor: Point) {
  (row, event) = (analyzed.grid.rows[cursor.y], analyzed.grid.events[cursor.x])
  at = analyzed.diagram.position(row.state)
  if ui.is_pressed(:char('a')) { app.set_mode(:aiming(at, draft_at(analyzed, cursor), at)) }
  if ui.is_pressed(:char('i')) {
    app.perform(:finish_arrow(at, draft_at(analyzed, cursor), none))
  }

  if ui.is_pressed(:char('v')) { app.set_mode(:reading_cases(cursor)) }
  if ui.is_pressed(:char('r')) { app.ask(:event_name(cursor.x), event) }
  if ui.is_pressed(:char('d')) { app.perform(:remove_event(cursor.x)) }

  if ui.is_pressed(:enter) {
    sources = row.entries[cursor.x].cases.filter_map(case => case.answer.source())
    app.point_at(analyzed.diagram.position(sources.first() else row.state))
    app.page = :drawing
  }
}
