// The whole screen, and the keys that work on every page.
import extra/term_ui as ui
import ./app { App }
import ./details
import ./dialogs
import ./drawing_page
import ./palette
import ./report

// This runs again after every key, so it changes the state only inside a handler.
pub fn show(edit app: App) {
  ui.intercept_keys(_ => {
    app.notice.clear()
    false
  })

  ui.with_size((_, rows) => {
    header(app)
    drawing_page.show(edit app)
    details.show(app, (rows / 4).clamp(3, 10))
    footer(app)
  })

  if app.mode is :browsing {
    if ui.is_pressed(:char('u')) { app.undo() }
    if ui.is_pressed(:char('U')) { app.redo() }
    if ui.is_pressed(:char('q')) { ui.quit() }
  } else if ui.is_pressed(:escape) {
    app.cancel()
  }

  dialogs.show(edit app)
}

fn footer(app: App) {
  if not app.notice.is_empty() { return ui.label(app.notice, style: palette.style_of(:name)) }
  match app.mode {
    :aiming(from, event, to) => {
      arrow = "{app.editor.name(from)} ─ {event} ─► {app.editor.name(to)}"
      ui.label("{arrow}   ←↑↓→ Tab choose  Enter draw  Esc cancel", style: palette.selection)
    }
    :dragging(_) => ui.label(
      "←↑↓→ Tab choose a box  t top level  Enter drop  Esc cancel",
      style: palette.selection,
    )
    else => ui.label(
      "n new  N new inside  a arrow  i ignore  m move  u undo  q quit",
      style: palette.muted,
    )
  }
}

fn header(app: App) {
  ui.row(gap: 2, () => {
    ui.label(app.title, style: palette.muted, width: :fill)
    totals = report.totals(app.editor.current.problems)
    if totals.is_empty() {
      ui.label("no problems")
    } else {
      ui.styled_text(palette.runs(totals, "  "), wraps: false)
    }
  })
}
