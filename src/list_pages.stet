// The pages that list the problems, and the entries that the last edit changed.
import extra/term_ui as ui
import ./app { App }
import ./phrase_list
import ./report
import ./wording

pub fn problems(edit app: App) {
  findings = report.findings(app.editor.current.value)
  ui.panel("Problems", height: :fill, padding: (1, 0), () => {
    if findings.is_empty() {
      return ui.label("Every event is answered once, and every state can be reached.")
    }

    phrase_list.show("problems", findings.size, edit app.list_place, at => findings[at].phrase)
    if ui.is_pressed(:enter) {
      chosen = findings[app.list_place.item]
      app.go_to(chosen.state, chosen.event)
    }
  })
}

pub fn changes(edit app: App) {
  changed = copy app.editor.changes
  count = changed.value.size
  ui.panel(
    "The last edit changed {wording.entry_count(count)}",
    height: :fill,
    padding: (1, 0),
    () => {
      if count == 0 { return }

      phrase_list.show(
        "changes",
        count,
        edit app.list_place,
        at => wording.change_phrase(changed.value[at]),
      )
      if ui.is_pressed(:enter) {
        chosen = changed.value[app.list_place.item]
        app.go_to(chosen.state, chosen.event)
      }
    },
  )
}
