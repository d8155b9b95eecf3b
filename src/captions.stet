// The words in a drawing. Whatever the screen shows by a color is also written here, so that it
// survives in plain text.
import unicode
import ./conditions { Condition }
import ./diagram { Diagram, State }
import ./geometry { Extent }
import ./problems { Problems, is_competing }

// What a piece of the drawing is, which decides its color.
pub type Role = border | name | arrow | competing | unanswered | unreachable

pub data Phrase { text: Text, role: Role }

// The title is one line, and each note is a line below it.
pub data Caption { title: List<Phrase>, notes: List<Phrase> }

// This isn't ASCII, since protocols begin their events' names with signs such as ! and ?.
pub const competing_mark = "✗"

pub const legend = "● start state   ?2 two unanswered events   {competing_mark} competing arrow"

pub fn with_condition(event: Str, condition: Condition) -> Text {
  if condition.is_always() { event } else { "{event} [{condition.text()}]" }
}

pub fn with_action(text: Str, action: Text?) -> Text {
  if action is some(done) { "{text} / {done}" } else { text }
}

pub fn label_text(event: Str, condition: Condition, action: Text?) -> Text {
  with_action(with_condition(event, condition), action)
}

pub fn label(state: State, index: Size) -> Phrase {
  arrow = state.arrows[index]
  text = label_text(arrow.event, arrow.condition, arrow.action)
  if is_competing(state, index) {
    return Phrase { text: "{competing_mark}{text}", role: :competing }
  }

  Phrase { text, role: :arrow }
}

// Returns a caption for each state.
pub fn of(drawn: Diagram, found: Problems) -> List<Caption> {
  var gaps = Map<Text, Int>()
  for gap in found.unanswered { gaps.increment(gap.state) }

  List.filled_by(drawn.states.size, at => {
    state = drawn.states[at]
    is_start = at == 0 or drawn.states[at - 1].depth < state.depth
    var title: List<Phrase> = [
      Phrase { text: if is_start { "● {state.name}" } else { state.name }, role: :name },
    ]
    if gaps.get(state.name) is some(count) {
      title.push(Phrase { text: " ?{count}", role: :unanswered })
    }

    var notes = own_answers(state)
    if found.unreachable.has(state.name) {
      notes.push(Phrase { text: "(unreachable)", role: :unreachable })
    }

    Caption { title, notes }
  })
}

// An arrow that doesn't leave its box is written inside it.
fn own_answers(state: State) -> List<Phrase> {
  var notes = List<Phrase>()
  for index, arrow in state.arrows {
    Phrase { text, role } = label(state, index)
    match arrow.target {
      :ignored => notes.push(Phrase { text: "{text}: ignored", role })
      :state(name) if name == state.name => notes.push(Phrase { text: "{text}: to itself", role })
      :state(_) => {}
    }
  }

  notes
}

pub fn Phrase.width(self) -> Int { unicode.display_width(@text) }

pub fn Caption.title_width(self) -> Int { @title.sum(phrase => phrase.width()) }

pub fn Caption.extent(self) -> Extent {
  widest_note = @notes.map(note => note.width()).max() else 0
  Extent { width: max(@title_width(), widest_note), height: 1 + @notes.size }
}
