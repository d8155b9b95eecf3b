// The pages that list the problems, and the entries that the last edit changed.
import extra/term_ui as ui
import ./app { App }
import ./phrase_list
import ./report
import ./scrolling { Place }
import ./wording { Phrase }

// `name` identifies the list's control.
data Listing { name: Str, title: Str, count: Size, when_empty: Str? = none }

pub fn problems(edit app: App) {
  findings = report.findings(app.editor.current.value)
  listing = Listing {
    name: "problems",
    title: "Problems",
    count: findings.size,
    when_empty: "Every event is answered once, and every state can be reached.",
  }

  chosen = choose(listing, edit app.list_place, at => findings[at].phrase) else return
  app.go_to(findings[chosen].state, findings[chosen].event)
}

pub fn changes(edit app: App) {
  changed = copy app.editor.changes
  title = "The last edit changed {wording.entry_count(changed.value.size)}"
  listing = Listing { name: "changes", title, count: changed.value.size }
  chosen =
    choose(listing, edit app.list_place, at => wording.change_phrase(changed.value[at])) else return
  app.go_to(changed.value[chosen].state, changed.value[chosen].event)
}

// Fills the page with the list, and returns the chosen item when Enter is pressed.
fn choose(listing: Listing, edit place: Place, phrase_at: fn(Size) -> Phrase) -> Size? {
  var chosen: Size? = none
  ui.panel(listing.title, height: :fill, padding: (1, 0), () => {
    if listing.count == 0 {
      if listing.when_empty is some(message) { ui.label(message) }
      return
    }

    phrase_list.show(listing.name, listing.count, edit place, phrase_at)
    if ui.is_pressed(:enter) { chosen = place.item }
  })

  chosen
}
