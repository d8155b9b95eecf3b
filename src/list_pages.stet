// The pages that list the problems, and the entries that the last edit changed.
import extra/term_ui as ui
import ./app { App }
import ./details
import ./palette
import ./report

pub fn problems(edit app: App) {
  findings = report.findings(app.editor.current.value)
  ui.panel("Problems", height: :fill, padding: (1, 0), () => {
    if findings.is_empty() {
      return ui.label("Every event is answered once, and every state can be reached.")
    }

    app.list_row =
      ui.list("problems", findings.size, app.list_row, at => palette.show(findings[at].phrase))
    if ui.is_pressed(:enter) {
      app.go_to(findings[app.list_row].state, findings[app.list_row].event)
    }
  })
}

pub fn changes(edit app: App) {
  changed = copy app.editor.changes
  count = changed.value.size
  ui.panel("The last edit changed {details.entries(count)}", height: :fill, padding: (1, 0), () => {
    if count == 0 { return }

    app.list_row = ui.list(
      "changes",
      count,
      app.list_row,
      at => palette.show(details.change_phrase(changed.value[at])),
    )
    if ui.is_pressed(:enter) {
      app.go_to(changed.value[app.list_row].state, changed.value[app.list_row].event)
    }
  })
}
