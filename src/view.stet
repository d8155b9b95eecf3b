// The whole screen, and the keys that work on every page.
import unicode
import extra/term_ui as ui
import extra/tui { Style }
import ./app { App, Page }
import ./details
import ./dialogs
import ./drawing_page
import ./list_pages
import ./mouse
import ./palette
import ./report
import ./table_page
import ./wording

// A file name of up to this many characters isn't shortened, from 80 columns up.
const max_whole_name = 20

// `has_warned` is whether the warning about an edited export was shown when `w` was pressed.
pub data ExportRequest { has_warned: Bool }

// This runs again after every key, so it changes the state only inside a handler. It uses no files,
// so it leaves an export to its caller, by returning a request once for each `w`.
pub fn show(edit app: App) -> ExportRequest? {
  request = answer_notice(edit app)
  ui.with_size((columns, rows) => {
    header(app, columns)
    if app.save_problem is some(reason) {
      ui.label("NOT SAVED: {reason}", style: Style {
        ..palette.style_of(:competing),
        reverse: true,
      })
    }

    match app.shown_page() {
      :drawing => drawing_page.show(edit app)
      :entries => table_page.show(edit app)
      :problems => list_pages.problems(edit app)
      :changes => list_pages.changes(edit app)
    }

    if app.shown_page() is :drawing | :entries { details.show(app, (rows / 4).clamp(3, 10)) }
    footer(app)
  })

  ui.on_event(event => event is :mouse(action) and mouse.handle_elsewhere(edit app, action))
  if app.mode is :browsing {
    for page in Page.all {
      if ui.is_pressed(:char(page.key)) { app.turn_to(page) }
    }

    if ui.is_pressed(:char('u')) { app.undo() }
    if ui.is_pressed(:char('U')) { app.redo() }
    if ui.is_pressed(:char('?')) { app.set_mode(:reading_help) }
    if ui.is_pressed(:char('q')) { ui.quit() }
  } else if ui.is_pressed(:escape) {
    app.cancel()
  }

  dialogs.show(edit app)
  request
}

// Any key ends the notice. `w` is read here too, since what it does depends on the notice it ends.
fn answer_notice(edit app: App) -> ExportRequest? {
  var request: ExportRequest? = none
  ui.intercept_keys(event => {
    has_warned = app.notice.take() is some(:export_warning(_))
    is_export = app.mode is :browsing and event is :key(:char('w'), :plain)
    if is_export { request = ExportRequest { has_warned } }
    is_export
  })

  request
}

fn footer(app: App) {
  if app.notice is some(notice) {
    return ui.label(notice.text(), style: palette.style_of(:name))
  }

  match app.mode {
    :aiming(from, draft, to) => {
      label = wording.label_text(draft.event, draft.condition, draft.action)
      arrow = "{app.editor.name(from)} ─ {label} ─► {app.editor.name(to)}"
      ui.label("{arrow}   ←↑↓→ Tab choose  Enter draw  Esc cancel", style: palette.selection)
    }
    :dragging(_) => ui.label(
      "←↑↓→ Tab choose a box  t top level  Enter drop  Esc cancel",
      style: palette.selection,
    )
    else => ui.label("{page_keys(app.page)}  ? keys  q quit", style: palette.muted)
  }
}

table page_keys(page: Page) -> Str {
  :drawing              => "n new  N new inside  a arrow  i ignore  m move  w export"
  :entries              => "a arrow  i ignore  v cases  e new event  Enter source  w export"
  :problems or :changes => "↑↓ choose  Enter go there  u undo"
}

// The totals get a second line, unless they fit beside the pages and the file's name.
fn header(app: App, columns: Int) {
  totals = totals_runs(app)
  needed = Page.all.sum(page => tui.display_width(page_label(page))) + least_width(app.title)
  gap = if needed + 2 * Page.all.size <= columns { 2 } else { 1 }
  is_one_line = needed + gap * (Page.all.size + 1) + tui.row_width(totals) <= columns
  ui.row(gap: gap, () => {
    for page in Page.all {
      style = if page == app.shown_page() {
        Style { ..palette.selection, underline: true }
      } else {
        palette.muted
      }

      ui.label(page_label(page), style: style)
    }

    // A path loses its folders before its file's name.
    ui.with_size(height: :fixed(1), (room, _) => ui.label(unicode.truncate_start(app.title, room)))
    if is_one_line { ui.styled_text(totals, wraps: false) }
  })

  if not is_one_line { ui.styled_text(totals, wraps: false) }
}

fn page_label(page: Page) -> Text { "{page.key} {page.title}" }

fn totals_runs(app: App) -> List<tui.Run> {
  totals = report.totals(app.editor.current.problems)
  if totals.is_empty() { return [tui.Run { text: "no problems", style: Style {} }] }
  palette.runs(totals, "  ")
}

// Returns the columns that keep a short file name whole, with an ellipsis for its folders.
fn least_width(path: Str) -> Int {
  (_, last) = path.cut_last('/')
  name = unicode.first_graphemes(last else path, max_whole_name)
  min(tui.display_width(path), tui.display_width(name) + 1)
}
