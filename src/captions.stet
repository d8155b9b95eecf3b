// What's written inside each box of the drawing.
import ./diagram { Diagram, State }
import ./geometry { Extent }
import ./problems { Problems }
import ./wording { Phrase, label }

// The title is one line, and each note is a line below it.
pub data Caption { title: List<Phrase>, notes: List<Phrase> }

// Returns a caption for each state.
pub fn of(drawn: Diagram, found: Problems) -> List<Caption> {
  var gaps = Map<Text, Int>()
  for gap in found.unanswered { gaps.increment(gap.state) }

  List.filled_by(drawn.states.size, at => {
    state = drawn.states[at]
    is_start = at == 0 or drawn.states[at - 1].depth < state.depth
    var title: List<Phrase> = [
      Phrase { text: if is_start { "● {state.name}" } else { state.name }, role: :name },
    ]
    if gaps.get(state.name) is some(count) {
      title.push(Phrase { text: " ?{count}", role: :unanswered })
    }

    var notes = own_answers(state)
    if found.unreachable.has(state.name) {
      notes.push(Phrase { text: "(unreachable)", role: :unreachable })
    }

    Caption { title, notes }
  })
}

// An arrow that doesn't leave its box is written inside it.
fn own_answers(state: State) -> List<Phrase> {
  var notes = List<Phrase>()
  for index, arrow in state.arrows {
    Phrase { text, role } = label(state, index)
    match arrow.target {
      :ignored => notes.push(Phrase { text: "{text}: ignored", role })
      :state(name) if name == state.name => notes.push(Phrase { text: "{text}: to itself", role })
      :state(_) => {}
    }
  }

  notes
}

pub fn Caption.title_width(self) -> Int { @title.sum(phrase => phrase.width()) }

pub fn Caption.extent(self) -> Extent {
  widest_note = @notes.map(note => note.width()).max() else 0
  Extent { width: max(@title_width(), widest_note), height: 1 + @notes.size }
}
