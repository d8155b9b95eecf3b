// The whole screen, and the keys that work on every page.
import extra/term_ui as ui
import ./app { App }
import ./details
import ./drawing_page
import ./palette
import ./report

// This runs again after every key, so it changes the state only inside a handler.
pub fn show(edit app: App) {
  ui.with_size((_, rows) => {
    header(app)
    drawing_page.show(edit app)
    details.show(app, (rows / 4).clamp(3, 10))
    ui.label("←↑↓→ select  hjkl scroll  q quit", style: palette.muted)
  })

  if ui.is_pressed(:char('q')) { ui.quit() }
}

fn header(app: App) {
  ui.row(gap: 2, () => {
    ui.label(app.title, style: palette.muted, width: :fill)
    totals = report.totals(app.editor.current.problems)
    if totals.is_empty() {
      ui.label("no problems")
    } else {
      ui.styled_text(palette.runs(totals, "  "), wraps: false)
    }
  })
}
