// The dialogs that open over a page.
import extra/term_ui as ui
import ./app { App, Prompt, Purpose }
import ./captions
import ./details
import ./diagram { Clauses }
import ./editor { Editor }
import ./palette

const help = """
  Anywhere   1 2 3 4  drawing, table, problems, changes
             u undo   U redo   w export as text   q quit (edits are saved)

  Drawing    ←↑↓→ Tab  select a box      h j k l  scroll
             n  new state beside it      N  new state inside it
             a  draw an arrow from it    x  remove one of its arrows
             i  ignore an event in it    s  make it the start state
             m  move it into a box       H J K L  slide it in its box
             r  rename it                d  delete it, with its contents
             The mouse selects, drags and scrolls too.

  Table      ←↑↓→ PgUp PgDn  choose an entry
             a  answer it with an arrow  i  ignore the event there
             e  new event                r  d  rename or delete the event
             Enter  show the box that the entry comes from
  """

pub fn show(edit app: App) {
  match app.mode {
    :naming(prompt) => name_dialog(edit app, prompt)
    :removing_arrow(from, index) => arrow_dialog(edit app, from, index)
    :reading_help => help_dialog(edit app)
    :browsing | :aiming(_, _, _) | :dragging(_) => {}
  }
}

fn title(editor: Editor, purpose: Purpose) -> Text {
  match purpose {
    :new_state(none) => "New state"
    :new_state(some(box)) => "New state inside {editor.name(box)}"
    :state_name(at) => "Rename {editor.name(at)}"
    :new_event => "New event"
    :event_name(index) => "Rename the event {editor.current.diagram.events[index]}"
    :arrow_event(from) => "Event for an arrow from {editor.name(from)}"
    :ignored_event(from) => "Event that {editor.name(from)} ignores"
  }
}

fn name_dialog(edit app: App, take prompt: Prompt) {
  is_for_arrow = prompt.purpose is :arrow_event(_) | :ignored_event(_)
  known: List<Text> = if is_for_arrow { copy app.editor.current.diagram.events } else { [] }
  ui.dialog("name", title(app.editor, prompt.purpose), () => {
    var is_entered = ui.text_input("name", edit prompt.typed, history: known)
    if not known.is_empty() {
      ui.label("↑↓ {known.reversed().join(", ")}", style: palette.muted)
    }

    // With no event to recall, the dialog would take these to move the focus.
    if ui.has_focus("name") { _ = ui.is_pressed(:up) or ui.is_pressed(:down) }

    if is_for_arrow and clause_inputs(edit prompt.clauses) { is_entered = true }

    if not prompt.problem.is_empty() {
      ui.text(prompt.problem, style: palette.style_of(:competing))
    }

    tab = if is_for_arrow { "Tab next field  " } else { "" }
    ui.label("{tab}Enter accept  Esc cancel", style: palette.muted)

    if is_entered { app.answer(prompt) } else { app.set_mode(:naming(prompt)) }
    if ui.is_pressed(:escape) { app.cancel() }
  })
}

// Returns true when Enter is pressed in either.
fn clause_inputs(edit clauses: Clauses) -> Bool {
  ui.label("Condition", style: palette.style_of(:name))
  in_condition =
    ui.text_input("condition", edit clauses.condition, placeholder: "optional, as in: x and not y")
  ui.label("Action", style: palette.style_of(:name))
  in_action = ui.text_input("action", edit clauses.action, placeholder: "optional")
  in_condition or in_action
}

fn arrow_dialog(edit app: App, from: Size, index: Size) {
  current = copy app.editor.current
  state = current.diagram.states[from]
  ui.dialog("arrows", "Remove an arrow from {state.name}", () => {
    count = state.arrows.size
    chosen = ui.list("arrows", count, index, height: :fixed(min(count, 10)), at => {
      palette.show(details.arrow_phrase(state, at))
    })

    app.set_mode(:removing_arrow(from, chosen))
    ui.label("Enter remove  Esc cancel", style: palette.muted)

    if ui.is_pressed(:enter) { app.perform(:remove_arrow(from, chosen)) }
    if ui.is_pressed(:escape) { app.cancel() }
  })
}

fn help_dialog(edit app: App) {
  ui.dialog("help", "Keys (Esc closes)", width: :fixed(78), () => {
    for line in help.lines() { ui.label(line) }
    ui.label("")
    ui.label(captions.legend, style: palette.muted)
    if ui.is_pressed(:escape) or ui.is_pressed(:char('?')) or ui.is_pressed(:char('q')) {
      app.cancel()
    }
  })
}
