// A diagram as JSON. It's read by making the same edits that a user would, so a file that was
// changed by hand can't hold anything that an edit would refuse.
import json { Json }
import ./diagram { Clauses, Diagram }
import ./names
import ./refusals { Refusal }
import ./slots { Slot }

data SavedDiagram { events: List<Text>, states: List<SavedState>, arrows: List<SavedArrow> }

// A box comes before the states inside it, and the first of those is its start state.
data SavedState { name: Text, inside: Text? = none, column: Int, row: Int }

// With no `to`, the event is ignored.
data SavedArrow {
  from: Text,
  event: Text,
  to: Text? = none,
  condition: Text? = none,
  action: Text? = none,
}

SavedDiagram is Json { is_saved = true }

pub data Unreadable { reason: Text }

pub fn encode(drawn: Diagram) -> Text {
  var saved = SavedDiagram { events: drawn.events, states: [], arrows: [] }
  for at, state in drawn.states {
    inside = drawn.parent(at).map(box => drawn.states[box].name)
    saved.states.push(SavedState {
      name: state.name,
      inside,
      column: state.slot.column,
      row: state.slot.row,
    })

    for arrow in state.arrows {
      to: Text? = if arrow.target is :state(name) { name } else { none }
      condition: Text? = if arrow.condition.is_always() { none } else { arrow.condition.text() }
      saved.arrows.push(SavedArrow {
        from: state.name,
        event: arrow.event,
        to,
        condition,
        action: arrow.action,
      })
    }
  }

  json.pretty(json.encode(saved)) + "\n"
}

pub fn decode(contents: [u8]) -> Diagram {
  saved = json.decode_saved<SavedDiagram>(contents) catch e { fail Unreadable { reason: "{e}" } }
  rebuild(saved) catch Refusal(refusal) { fail Unreadable { reason: refusal.message() } }
}

fn rebuild(saved: SavedDiagram) -> Diagram {
  var drawn = Diagram.new()
  for event in saved.events { drawn.add_event(event) }
  for state in saved.states {
    _ = drawn.add_state(state.name, find_if_any(drawn, state.inside))
  }

  // Adding a state renumbers the slots beside it, so these wait until all are added.
  for state in saved.states {
    drawn.set_slot(find(drawn, state.name), Slot { column: state.column, row: state.row })
  }

  for arrow in saved.arrows {
    clauses = Clauses { condition: arrow.condition else "", action: arrow.action else "" }
    drawn.add_arrow(find(drawn, arrow.from), arrow.event, find_if_any(drawn, arrow.to), clauses)
  }

  drawn
}

fn find(drawn: Diagram, spelled: Str) -> Size {
  name = names.clean_name(spelled)
  drawn.find(name) else fail Unreadable { reason: "The state {name} is used before it's listed." }
}

fn find_if_any(drawn: Diagram, name: Text?) -> Size? { find(drawn, try name) }
