// Steps that tests generate, and the diagrams that they make.
import ./diagram { Clauses, Diagram }
import ./editor { Edit }

// There are few names, so that generated steps often meet.
pub type StateName = a | b | c | d | e | fin_wait_2
pub type EventName = go | stop | retransmit_timeout

pub type FactName = x | y | z
pub type ActionName = log | ack

// If a fact comes twice, the first counts.
pub type Terms = List<(FactName, Bool)> where it.size <= 3

pub data Extras { terms: Terms, action: ActionName? }

pub fn Extras.condition(self) -> List<(Text, Bool)> {
  var kept = List<(Text, Bool)>()
  for (fact, is_true) in @terms {
    if kept.all(((name, _)) => name != fact.name) { kept.push((fact.name, is_true)) }
  }

  kept
}

pub fn Extras.typed(self) -> Clauses {
  words = @condition().map(((fact, is_true)) => if is_true { fact } else { "not {fact}" })
  Clauses { condition: words.join(" and "), action: @action?.name else "" }
}

pub type Offset = Int where -1 <= it <= 1

pub type Step =
  | add(StateName, StateName?)
  | move(StateName, StateName?)
  | make_start(StateName)
  | connect(StateName, EventName, StateName?)
  | connect_if(StateName, EventName, StateName?, Extras)
  | remove(StateName)
  | slide(StateName, Offset, Offset)
  | rename(StateName, StateName)
  | disconnect(StateName, EventName)
  | amend_oldest(StateName, EventName, Extras)
  | add_event(EventName)
  | rename_event(EventName, EventName)
  | remove_event(EventName)

// Gives generated steps some states and arrows to work on.
pub const first_steps: List<Step> = [
  :add(:a, none),
  :add(:b, :a),
  :add(:c, :a),
  :add(:d, none),
  :add(:e, :c),
  :connect(:a, :go, :d),
  :connect(:d, :go, :c),
  :connect(:b, :stop, :e),
  :connect(:e, :go, none),
]

// Returns none if the step names something that isn't there.
pub fn edit_for(drawn: Diagram, step: Step) -> Edit? {
  {
    match step {
      :add(state, box) => Edit.add_state(state.name, place(drawn, box))
      :move(state, box) => Edit.move_state(found(drawn, state), place(drawn, box))
      :make_start(state) => Edit.make_start(found(drawn, state))
      :connect(from, event, to) => connecting(drawn, from, event, to, Clauses {})
      :connect_if(from, event, to, extras) => connecting(drawn, from, event, to, extras.typed())
      :remove(state) => Edit.remove_state(found(drawn, state))
      :slide(state, columns, rows) => Edit.slide(found(drawn, state), columns, rows)
      :rename(state, to) => Edit.rename_state(found(drawn, state), to.name)
      :disconnect(from, event) =>
        Edit.remove_arrow(found(drawn, from), last_arrow(drawn, from, event))
      :amend_oldest(from, event, extras) =>
        Edit.amend_arrow(found(drawn, from), first_arrow(drawn, from, event), extras.typed())
      :add_event(event) => Edit.add_event(event.name)
      :rename_event(event, to) => Edit.naming_event(drawn, column(drawn, event), to.name)
      :remove_event(event) => Edit.remove_event(column(drawn, event))
    }
  } catch Missing(_) {
    none
  }
}

// Skips a step that names something that isn't there, or that's refused.
pub fn take_step(edit drawn: Diagram, step: Step) {
  drawn = editor.edited(drawn, edit_for(drawn, step) else return) catch _ { return }
}

pub fn after_steps(steps: [Step]) -> Diagram {
  var drawn = Diagram.new()
  for step in first_steps + steps { take_step(edit drawn, step) }
  drawn
}

// ASCII's punctuation, with which an event's name may begin.
pub type Sign = u8 where '!' <= it <= '~' and not it.is_letter() and not it.is_digit()

pub fn with_signs(take drawn: Diagram, sign: Sign) -> Diagram {
  for index, event in copy drawn.events { drawn.rename_event(index, "{Char(sign)}{event}") }
  drawn
}

type Missing {}

fn found(drawn: Diagram, state: StateName) -> Size { drawn.find(state.name) else fail Missing {} }

fn place(drawn: Diagram, state: StateName?) -> Size? { found(drawn, try state) }

fn connecting(
  drawn: Diagram,
  from: StateName,
  event: EventName,
  to: StateName?,
  typed: Clauses,
) -> Edit {
  :finish_arrow(found(drawn, from), drawn.draft_arrow(event.name, typed), place(drawn, to))
}

fn column(drawn: Diagram, event: EventName) -> Size {
  drawn.events.find_where(each => each == event.name) else fail Missing {}
}

fn first_arrow(drawn: Diagram, from: StateName, event: EventName) -> Size {
  arrows = drawn.states[found(drawn, from)].arrows
  arrows.find_where(arrow => arrow.event == event.name) else fail Missing {}
}

fn last_arrow(drawn: Diagram, from: StateName, event: EventName) -> Size {
  arrows = drawn.states[found(drawn, from)].arrows
  arrows.find_last_where(arrow => arrow.event == event.name) else fail Missing {}
}
