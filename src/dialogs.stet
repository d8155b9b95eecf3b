// The dialogs that open over a page.
import extra/term_ui as ui
import ./app { App, Errand }
import ./diagram { Clauses }
import ./editor { Editor }
import ./geometry { Point }
import ./palette
import ./phrase_list
import ./prompts { Prompt, Purpose, form_for }
import ./scrolling { Place }
import ./wording

const help = """
  Anywhere   1 2 3 4  drawing, table, problems, changes
             u undo   U redo   w export as text   q quit (edits are saved)

  Drawing    ←↑↓→ Tab  select a box      h j k l  scroll
             n  new state beside it      N  new state inside it
             a  draw an arrow from it    x  remove one of its arrows
             c  change an arrow's condition and action
             i  ignore an event in it    s  make it the start state
             m  move it into a box       H J K L  slide it in its box
             r  rename it                d  delete it, with its contents
             The mouse selects, drags and scrolls too.

  Table      ←↑↓→ PgUp PgDn  choose an entry
             a  answer it with an arrow  i  ignore the event there
             v  read all of its cases    e  new event
             r  rename or merge events   d  delete the event
             Enter  show the box that the entry comes from
  """

pub fn show(edit app: App) {
  match app.mode {
    :naming(prompt) => name_dialog(edit app, prompt)
    :choosing_arrow(errand, from, place) => arrow_dialog(edit app, errand, from, place)
    :reading_cases(cursor) => cases_dialog(edit app, cursor)
    :reading_help => help_dialog(edit app)
    :browsing | :aiming(_, _, _) | :dragging(_) => {}
  }
}

fn title(editor: Editor, purpose: Purpose) -> Text {
  match purpose {
    :new_state(none) => "New state"
    :new_state(some(box)) => "New state inside {editor.name(box)}"
    :state_name(at) => "Rename {editor.name(at)}"
    :new_event => "New event"
    :event_name(index) => "Rename the event {editor.current.diagram.events[index]}"
    :arrow_event(from) => "Event for an arrow from {editor.name(from)}"
    :ignored_event(from) => "Event that {editor.name(from)} ignores"
    :arrow_clauses(from, index) => {
      arrow = editor.current.diagram.states[from].arrows[index]
      "Change {editor.name(from)} on {arrow.event} {wording.target_text(arrow.target)}"
    }
  }
}

fn name_dialog(edit app: App, take prompt: Prompt) {
  form = form_for(prompt.purpose)
  known: List<Text> = if form.recalls_events { copy app.editor.current.diagram.events } else { [] }
  ui.dialog("name", title(app.editor, prompt.purpose), () => {
    var is_entered = form.has_name and ui.text_input("name", edit prompt.typed, history: known)
    if not known.is_empty() {
      ui.label("↑↓ {known.reversed().join(", ")}", style: palette.muted)
    }

    // With no event to recall, the dialog would take these to move the focus.
    if ui.has_focus("name") { _ = ui.is_pressed(:up) or ui.is_pressed(:down) }

    if form.has_clauses and clause_inputs(edit prompt.clauses) { is_entered = true }

    if not prompt.problem.is_empty() {
      ui.text(prompt.problem, style: palette.style_of(:competing))
    }

    tab = if form.has_clauses { "Tab next field  " } else { "" }
    ui.label("{tab}Enter accept  Esc cancel", style: palette.muted)

    if is_entered { app.answer(prompt) } else { app.set_mode(:naming(prompt)) }
    if ui.is_pressed(:escape) { app.cancel() }
  })
}

// Returns true when Enter is pressed in either.
fn clause_inputs(edit clauses: Clauses) -> Bool {
  ui.label("Condition", style: palette.style_of(:name))
  in_condition =
    ui.text_input("condition", edit clauses.condition, placeholder: "optional, as in: x and not y")
  ui.label("Action", style: palette.style_of(:name))
  in_action = ui.text_input("action", edit clauses.action, placeholder: "optional")
  in_condition or in_action
}

fn arrow_dialog(edit app: App, errand: Errand, from: Size, take place: Place) {
  current = copy app.editor.current
  state = current.diagram.states[from]
  phrases = List.filled_by(state.arrows.size, at => wording.arrow_phrase(state, at))

  // Two arrows may differ only at the end of a long label, so none is cut short.
  width = ((phrases.map(phrase => phrase.width()).max() else 0) + 6).clamp(50, 78)
  ui.dialog("arrows", "{errand.title} an arrow from {state.name}", width: :fixed(width), () => {
    ui.with_size(height: :fit, (columns, _) => {
      rows = min(phrases.sum(phrase => phrase_list.line_count(phrase, columns)), 10)
      phrase_list.show(
        "arrows",
        phrases.size,
        edit place,
        height: :at_most(rows),
        at => phrases[at],
      )
    })

    app.set_mode(:choosing_arrow(errand, from, place))
    ui.label("Enter {errand.name}  Esc cancel", style: palette.muted)

    if ui.is_pressed(:enter) {
      match errand {
        :remove => app.perform(:remove_arrow(from, place.item))
        :change => app.ask_for_clauses(from, place.item)
      }
    }

    if ui.is_pressed(:escape) { app.cancel() }
  })
}

fn cases_dialog(edit app: App, cursor: Point) {
  current = copy app.editor.current
  row = current.grid.rows[cursor.y]
  cases = row.entries[cursor.x].cases
  ui.dialog("cases", "{row.state} on {current.grid.events[cursor.x]}", width: :fixed(78), () => {
    ui.scroll_list("cases", cases.size, height: :at_most(18), at => {
      // A case that's too long for its line goes on to the next.
      phrase = wording.case_in(row.state, cases[at])
      ui.text(phrase.text, style: palette.style_of(phrase.role))
    })

    ui.label("↑↓ PgUp PgDn scroll  Esc close", style: palette.muted)
    if ui.is_pressed(:escape) or ui.is_pressed(:char('v')) or ui.is_pressed(:char('q')) {
      app.cancel()
    }
  })
}

fn help_dialog(edit app: App) {
  ui.dialog("help", "Keys (Esc closes)", width: :fixed(78), () => {
    for line in help.lines() { ui.label(line) }
    ui.label("")
    ui.label(wording.legend, style: palette.muted)
    if ui.is_pressed(:escape) or ui.is_pressed(:char('?')) or ui.is_pressed(:char('q')) {
      app.cancel()
    }
  })
}
