// What each prompt asks for.
import ./diagram { Clauses }

// What a prompt is for.
pub type Purpose =
  | new_state(parent: Size?)
  | state_name(Size)
  | new_event
  | event_name(Size)
  | arrow_event(from: Size)
  | ignored_event(from: Size)
  | arrow_clauses(from: Size, index: Size)

// A prompt's fields: one for a name, and two for an arrow's clauses. A name that's an event's can't
// read like a label. Up and Down recall the diagram's events where one of those may be used again.
pub table Form | has_name: Bool | is_event_name: Bool | recalls_events: Bool | has_clauses: Bool {
  state        | true           | false               | false                | false
  event        | true           | true                | false                | false
  new_arrow    | true           | true                | true                 | true
  clauses      | false          | false               | false                | true
}

pub table form_for(purpose: Purpose) -> Form {
  :new_state(_) or :state_name(_)      => :state
  :new_event or :event_name(_)         => :event
  :arrow_event(_) or :ignored_event(_) => :new_arrow
  :arrow_clauses(_, _)                 => :clauses
}

// A field that isn't in the prompt's form stays empty.
pub data Prompt { purpose: Purpose, typed: Text, clauses: Clauses = Clauses {}, problem: Text = "" }
