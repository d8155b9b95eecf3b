// The panel below each page.
import extra/term_ui as ui
import extra/tui
import ./app { App, Drag }
import ./captions { Phrase }
import ./changes { Change }
import ./diagram { Diagram }
import ./entries { Answer }
import ./geometry { Point }
import ./palette
import ./report
import ./transitions { Table }

pub fn show(app: App, height: Size) {
  if app.mode is :dragging(drag) {
    drag_panel(app, drag, height)
  } else if app.shows_changes {
    changes = app.editor.changes.value
    changes_panel("{entries(changes.size)} changed", changes, height)
  } else if app.shown_page() is :entries and app.table_cursor() is some(cursor) {
    entry_panel(app.editor.current.grid, cursor, height)
  } else if app.editor.selected is some(at) {
    state_panel(app, at, height)
  } else {
    message_panel("No states yet", "Press n to add the first.", height)
  }
}

// Says which box an entry comes from, unless it's the state's own.
pub fn entry_in(state: Str, entry: Answer) -> Phrase {
  phrase = report.entry_phrase(entry)
  if entry.source() is some(box) and box != state {
    return Phrase { ..phrase, text: "{phrase.text} (from {box})" }
  }

  phrase
}

pub fn entries(count: Size) -> Text { count.with_noun("entry", "entries") }

pub fn change_phrase(change: Change) -> Phrase {
  (before, after) = (side_of(change, change.before), side_of(change, change.after))
  Phrase {
    text: "{change.state} on {change.event}: {after.text}, was {before.text}",
    role: after.role,
  }
}

fn side_of(change: Change, entry: Answer?) -> Phrase {
  entry_in(change.state, entry else return Phrase { text: "not in the table", role: :arrow })
}

fn message_panel(title: Str, message: Str, height: Size) {
  ui.panel(title, height: :fixed(height), padding: (1, 0), () => ui.text(message))
}

fn entry_panel(grid: Table, cursor: Point, height: Size) {
  row = grid.rows[cursor.y]
  title = "{row.state} on {grid.events[cursor.x]} (event {cursor.x + 1} of {grid.events.size})"
  message_panel(title, entry_in(row.state, row.entries[cursor.x]).text, height)
}

fn drag_panel(app: App, drag: Drag, height: Size) {
  moving = "Moving {app.editor.name(drag.state)}"
  place = if drag.over is some(box) { "into {app.editor.name(box)}" } else { "to the top level" }
  match drag.preview {
    :over_itself => message_panel(moving, "Choose the box to drop it into.", height)
    :refused(reason) => message_panel("{moving} {place}", reason, height)
    :changes(changes) => {
      changes_panel("{moving} {place} changes {entries(changes.value.size)}", changes.value, height)
    }
  }
}

fn changes_panel(title: Str, changes: [Change], height: Size) {
  ui.panel(title, height: :fixed(height), padding: (1, 0), border_style: palette.changed, () => {
    in_columns(changes.map(change_phrase))
  })
}

// Returns a line for each event of an innermost state, or for each arrow of an outer box.
fn answers(drawn: Diagram, at: Size) -> List<Phrase> {
  state = drawn.states[at]
  if drawn.is_innermost(at) {
    return drawn.events.map(event => {
      Phrase { text, role } = entry_in(state.name, transitions.entry_for(drawn, at, event))
      Phrase { text: "{event} {text}", role }
    })
  }

  state.arrows.map(arrow => arrow_phrase(state, arrow))
}

pub fn arrow_phrase(state: diagram.State, arrow: diagram.Arrow) -> Phrase {
  Phrase { text, role } = captions.label(state, arrow)
  Phrase { text: "{text} {report.target_text(arrow.target)}", role }
}

fn state_panel(app: App, at: Size, height: Size) {
  drawn = app.editor.current.diagram
  path = drawn.levels(at).reversed().map(box => drawn.states[box].name).join(" / ")
  ui.panel(path, height: :fixed(height), padding: (1, 0), () => {
    phrases = answers(drawn, at)
    if phrases.is_empty() {
      ui.label("Press a to draw an arrow from here.", style: palette.muted)
    } else {
      in_columns(phrases)
    }
  })
}

// Fills the panel with as many as fit, and says how many more there are.
fn in_columns(phrases: [Phrase]) {
  ui.canvas((edit frame) => {
    if frame.rows == 0 { return }
    gap = 3
    width = (phrases.map(phrase => phrase.width()).max() else 0) + gap
    room = frame.rows * max((frame.columns + gap) / width, 1)
    shown = if phrases.size <= room { phrases.size } else { room - 1 }
    for index in 0..min(phrases.size, room) {
      (column, row) = (index / frame.rows * width, index % frame.rows)
      if index < shown {
        text = tui.truncate(phrases[index].text, frame.columns)
        frame.put(column, row, text, palette.style_of(phrases[index].role))
      } else {
        frame.put(column, row, "… {phrases.size - shown} more", palette.muted)
      }
    }
  })
}
