// The panel below each page.
import extra/term_ui as ui
import extra/tui
import ./analysis { Analysis }
import ./app { App, Drag }
import ./changes { Change }
import ./geometry { Point }
import ./palette
import ./transitions { Table }
import ./wording { Phrase, arrow_phrase, case_in, change_phrase, entry_count }

pub fn show(app: App, height: Size) {
  if app.mode is :dragging(drag) {
    drag_panel(app, drag, height)
  } else if app.panel_changes is some(changes) {
    changes_panel("{entry_count(changes.value.size)} changed", changes.value, height)
  } else if app.shown_page() is :entries and app.table_cursor() is some(cursor) {
    entry_panel(app.editor.current.grid, cursor, height)
  } else if app.editor.selected is some(at) {
    state_panel(app, at, height)
  } else {
    message_panel("No states yet", "Press n to add the first.", height)
  }
}

fn message_panel(title: Str, message: Str, height: Size) {
  ui.panel(title, height: :fixed(height), padding: (1, 0), () => ui.text(message))
}

fn entry_panel(grid: Table, cursor: Point, height: Size) {
  row = grid.rows[cursor.y]
  title = "{row.state} on {grid.events[cursor.x]} (event {cursor.x + 1} of {grid.events.size})"
  phrases = row.entries[cursor.x].cases.map(case => case_in(row.state, case))
  if phrases is [only] { return message_panel(title, only.text, height) }

  ui.panel(
    "{title}: v shows all {phrases.size} cases",
    height: :fixed(height),
    padding: (1, 0),
    () => in_columns(phrases.size, at => phrases[at]),
  )
}

fn drag_panel(app: App, drag: Drag, height: Size) {
  moving = "Moving {app.editor.name(drag.state)}"
  place = if drag.over is some(box) { "into {app.editor.name(box)}" } else { "to the top level" }
  match drag.preview {
    :over_itself => message_panel(moving, "Choose the box to drop it into.", height)
    :refused(reason) => message_panel("{moving} {place}", reason, height)
    :changes(changes) => {
      title = "{moving} {place} changes {entry_count(changes.value.size)}"
      changes_panel(title, changes.value, height)
    }
  }
}

fn changes_panel(title: Str, changes: [Change], height: Size) {
  ui.panel(title, height: :fixed(height), padding: (1, 0), border_style: palette.changed, () => {
    in_columns(changes.size, at => change_phrase(changes[at]))
  })
}

// Returns a line for each case of an innermost state, or for each arrow of an outer box.
fn answers(analyzed: Analysis, at: Size) -> List<Phrase> {
  state = analyzed.diagram.states[at]
  if analyzed.grid.row(state.name) is some(row) {
    var phrases = List<Phrase>()
    for column, entry in row.entries {
      for case in entry.cases {
        Phrase { text, role } = case_in(state.name, case)
        phrases.push(Phrase { text: "{analyzed.grid.events[column]} {text}", role })
      }
    }

    return phrases
  }

  List.filled_by(state.arrows.size, index => arrow_phrase(state, index))
}

fn state_panel(app: App, at: Size, height: Size) {
  drawn = app.editor.current.diagram
  path = drawn.levels(at).reversed().map(box => drawn.states[box].name).join(" / ")
  ui.panel(path, height: :fixed(height), padding: (1, 0), () => {
    phrases = answers(app.editor.current.value, at)
    if phrases.is_empty() {
      ui.label("Press a to draw an arrow from here.", style: palette.muted)
    } else {
      in_columns(phrases.size, index => phrases[index])
    }
  })
}

// Fills the panel with as many as fit, and says how many more there are.
fn in_columns(count: Size, phrase_at: fn(Size) -> Phrase) {
  ui.canvas((edit frame) => {
    if frame.rows == 0 { return }

    // A phrase with many cases is slow to make, so this stops once there's room for one column.
    gap = 3
    var width = gap
    for index in 0..count {
      width = max(width, phrase_at(index).width() + gap)
      if 2 * width > frame.columns + gap { break }
    }

    room = frame.rows * max((frame.columns + gap) / width, 1)
    shown = if count <= room { count } else { room - 1 }
    for index in 0..min(count, room) {
      (column, row) = (index / frame.rows * width, index % frame.rows)
      if index < shown {
        Phrase { text, role } = phrase_at(index)
        frame.put(column, row, tui.truncate(text, frame.columns), palette.style_of(role))
      } else {
        frame.put(column, row, "… {count - shown} more", palette.muted)
      }
    }
  })
}
