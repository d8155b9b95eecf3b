// The whole screen, and the keys that work on every page.
import extra/term_ui as ui
import extra/tui { Style }
import ./app { App, Page }
import ./details
import ./dialogs
import ./drawing_page
import ./list_pages
import ./mouse
import ./palette
import ./report
import ./table_page

// This runs again after every key, so it changes the state only inside a handler.
pub fn show(edit app: App) {
  ui.intercept_keys(_ => {
    app.notice.clear()
    false
  })

  ui.with_size((_, rows) => {
    header(app)
    if app.save_problem is some(reason) {
      ui.label("NOT SAVED: {reason}", style: Style {
        ..palette.style_of(:competing),
        reverse: true,
      })
    }

    match app.shown_page() {
      :drawing => drawing_page.show(edit app)
      :entries => table_page.show(edit app)
      :problems => list_pages.problems(edit app)
      :changes => list_pages.changes(edit app)
    }

    if app.shown_page() is :drawing | :entries { details.show(app, (rows / 4).clamp(3, 10)) }
    footer(app)
  })

  ui.on_event(event => event is :mouse(action) and mouse.handle_elsewhere(edit app, action))
  if app.mode is :browsing {
    for page in Page.all {
      if ui.is_pressed(:char(page.key)) { app.turn_to(page) }
    }

    if ui.is_pressed(:char('u')) { app.undo() }
    if ui.is_pressed(:char('U')) { app.redo() }
    if ui.is_pressed(:char('?')) { app.set_mode(:reading_help) }
    if ui.is_pressed(:char('q')) { ui.quit() }
  } else if ui.is_pressed(:escape) {
    app.cancel()
  }

  dialogs.show(edit app)
}

fn footer(app: App) {
  if not app.notice.is_empty() { return ui.label(app.notice, style: palette.style_of(:name)) }
  match app.mode {
    :aiming(from, event, to) => {
      arrow = "{app.editor.name(from)} ─ {event} ─► {app.editor.name(to)}"
      ui.label("{arrow}   ←↑↓→ Tab choose  Enter draw  Esc cancel", style: palette.selection)
    }
    :dragging(_) => ui.label(
      "←↑↓→ Tab choose a box  t top level  Enter drop  Esc cancel",
      style: palette.selection,
    )
    else => ui.label("{page_keys(app.page)}  ? keys  q quit", style: palette.muted)
  }
}

table page_keys(page: Page) -> Str {
  :drawing              => "n new  N new inside  a arrow  i ignore  m move  w export"
  :entries              => "a arrow  i ignore  e new event  Enter source  w export"
  :problems or :changes => "↑↓ choose  Enter go there  u undo"
}

fn header(app: App) {
  ui.row(gap: 2, () => {
    for page in Page.all {
      style = if page == app.shown_page() {
        Style { ..palette.selection, underline: true }
      } else {
        palette.muted
      }

      ui.label("{page.key} {page.title}", style: style)
    }

    ui.label(app.title, width: :fill)
    totals = report.totals(app.editor.current.problems)
    if totals.is_empty() {
      ui.label("no problems")
    } else {
      ui.styled_text(palette.runs(totals, "  "), wraps: false)
    }
  })
}
