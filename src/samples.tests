// Diagrams for the other tests.
import ./analysis { Analysis }
import ./diagram { Clauses, Diagram }
import ./editor { Edit }
import ./entries { Entry, Outcome }
import ./file_format
import ./report
import ./transitions { Table }

// Builds a diagram from paths such as "Open/Idle", and arrows such as "Idle send Busy". An arrow
// with no target, such as "Idle ping", ignores its event. A condition and an action come last,
// as in "Idle ping [ready] / send pong".
pub fn build(paths: [Str], arrows: [Str] = []) -> Diagram {
  var built = Diagram.new()
  for path in paths {
    var parent: Size? = none
    for name in path.split('/') { parent = built.find(name) else built.add_state(name, parent) }
  }

  for arrow in arrows {
    (trigger, action) = arrow.cut_text(" / ")
    (ends, condition) = trigger.trim_suffix("]").cut('[')
    words = ends.words().list()
    to = words.get(2).map(name => built.position(name))
    built.add_arrow(built.position(words[0]), words[1], to, Clauses {
      condition: condition else "",
      action: action else "",
    })
  }

  built
}

pub fn entry_at(drawn: Diagram, at: Size, event: Str) -> Entry {
  Table.of(drawn).get(drawn.states[at].name, event) else panic("the table has no such entry")
}

pub fn going_to(state: Str) -> Outcome { Outcome { target: :state(state) } }

pub const ignoring = Outcome { target: :ignored }

// Returns each state's path, in the outline's order.
pub fn paths(shown: Diagram) -> List<Text> {
  var found = List<Text>()
  for at, state in shown.states {
    found.push(if shown.parent(at) is some(box) { "{found[box]}/{state.name}" } else { state.name })
  }

  found
}

// Idle has no answer to "done", Busy overrides Open's "close", and nothing leads to Lost.
pub fn link() -> Diagram {
  build(
    ["Closed", "Open/Idle", "Open/Busy", "Lost"],
    ["Closed open Open", "Open close Closed", "Idle send Busy", "Busy done Idle", "Busy close"],
  )
}

// This has all three kinds of problem.
pub fn troubled() -> Diagram { build(["A", "B", "C"], ["A go A", "A go B"]) }

// SYN-RCVD leaves RST to the box around it, unless the open was passive.
pub fn opening() -> Diagram {
  build(
    ["CLOSED", "Opening/LISTEN", "Opening/SYN-RCVD"],
    [
      "CLOSED listen Opening",
      "Opening RST CLOSED",
      "LISTEN SYN SYN-RCVD / send SYN+ACK",
      "SYN-RCVD RST LISTEN [passive]",
    ],
  )
}

// The first two arrows compete if x and y both hold.
pub fn overlapping() -> Diagram {
  build(["A", "B", "C"], ["A go B [x]", "A go C [y] / log", "A go [not x and not y]"])
}

// A's entry has two unanswered cases.
pub fn half_answered() -> Diagram {
  build(["A", "B"], ["A go [not z] / send ACK", "A go B [z and y and not x]"])
}

// A's own arrows leave no case to P's.
pub fn fully_overridden() -> Diagram {
  build(["P/A", "B", "C"], ["P go C", "A go B [x]", "A go B [not x]"])
}

// Returns the lines of the export's table that begin with `start`, with " | " between the columns.
pub fn table_lines(drawn: Diagram, start: Str) -> List<Text> {
  (_, rest) = report.export(Analysis.of(drawn)).cut_text("\nTABLE\n")
  (grid, _) = (rest else panic("an export has a table")).cut_text("\nPROBLEMS\n")
  grid.lines()
    .map(
      line => line.split_text("  ").map(cell => cell.trim()).filter(cell => cell != "").join(" | ")
    )
    .filter(line => line.starts_with(start))
}

// There are few names, so that generated steps often meet.
pub type StateName = a | b | c | d | e | fin_wait_2
pub type EventName = go | stop | retransmit_timeout

pub type FactName = x | y | z
pub type ActionName = log | ack

// If a fact comes twice, the first counts.
pub type Terms = List<(FactName, Bool)> where it.size <= 3

pub data Extras { terms: Terms, action: ActionName? }

pub fn Extras.condition(self) -> List<(Text, Bool)> {
  var kept = List<(Text, Bool)>()
  for (fact, is_true) in @terms {
    if kept.all(((name, _)) => name != fact.name) { kept.push((fact.name, is_true)) }
  }

  kept
}

pub fn Extras.typed(self) -> Clauses {
  words = @condition().map(((fact, is_true)) => if is_true { fact } else { "not {fact}" })
  Clauses { condition: words.join(" and "), action: @action?.name else "" }
}

pub type Offset = Int where -1 <= it <= 1

pub type Step =
  | add(StateName, StateName?)
  | move(StateName, StateName?)
  | make_start(StateName)
  | connect(StateName, EventName, StateName?)
  | connect_if(StateName, EventName, StateName?, Extras)
  | remove(StateName)
  | slide(StateName, Offset, Offset)
  | rename(StateName, StateName)
  | disconnect(StateName, EventName)
  | amend_oldest(StateName, EventName, Extras)
  | add_event(EventName)
  | rename_event(EventName, EventName)
  | remove_event(EventName)

// Gives generated steps some states and arrows to work on.
pub const first_steps: List<Step> = [
  :add(:a, none),
  :add(:b, :a),
  :add(:c, :a),
  :add(:d, none),
  :add(:e, :c),
  :connect(:a, :go, :d),
  :connect(:d, :go, :c),
  :connect(:b, :stop, :e),
  :connect(:e, :go, none),
]

// Returns none if the step names something that isn't there.
pub fn edit_for(drawn: Diagram, step: Step) -> Edit? {
  {
    match step {
      :add(state, box) => Edit.add_state(state.name, place(drawn, box))
      :move(state, box) => Edit.move_state(found(drawn, state), place(drawn, box))
      :make_start(state) => Edit.make_start(found(drawn, state))
      :connect(from, event, to) => connecting(drawn, from, event, to, Clauses {})
      :connect_if(from, event, to, extras) => connecting(drawn, from, event, to, extras.typed())
      :remove(state) => Edit.remove_state(found(drawn, state))
      :slide(state, columns, rows) => Edit.slide(found(drawn, state), columns, rows)
      :rename(state, to) => Edit.rename_state(found(drawn, state), to.name)
      :disconnect(from, event) =>
        Edit.remove_arrow(found(drawn, from), last_arrow(drawn, from, event))
      :amend_oldest(from, event, extras) =>
        Edit.amend_arrow(found(drawn, from), first_arrow(drawn, from, event), extras.typed())
      :add_event(event) => Edit.add_event(event.name)
      :rename_event(event, to) => Edit.naming_event(drawn, column(drawn, event), to.name)
      :remove_event(event) => Edit.remove_event(column(drawn, event))
    }
  } catch Missing(_) {
    none
  }
}

// Skips a step that names something that isn't there, or that's refused.
pub fn take_step(edit drawn: Diagram, step: Step) {
  drawn = editor.edited(drawn, edit_for(drawn, step) else return) catch _ { return }
}

pub fn after_steps(steps: [Step]) -> Diagram {
  var drawn = Diagram.new()
  for step in first_steps + steps { take_step(edit drawn, step) }
  drawn
}

// ASCII's punctuation, with which an event's name may begin.
pub type Sign = u8 where '!' <= it <= '~' and not it.is_letter() and not it.is_digit()

pub fn with_signs(take drawn: Diagram, sign: Sign) -> Diagram {
  for index, event in copy drawn.events { drawn.rename_event(index, "{Char(sign)}{event}") }
  drawn
}

// Returns the true facts of each combination that generated steps can tell apart.
pub fn all_combinations() -> List<List<Text>> {
  ["x y z", "x y", "x z", "x", "y z", "y", "z", ""].map(
    facts => facts.words().map(fact => Text(fact))
  )
}

pub fn holds(arrow: diagram.Arrow, true_facts: [Text]) -> Bool {
  arrow.condition.terms.all(term => true_facts.has(term.fact) == term.is_true)
}

pub fn has_rival(state: diagram.State, arrow: diagram.Arrow) -> Bool {
  state.arrows.any(
    other => other.event == arrow.event
      and other != arrow
      and all_combinations().any(facts => holds(arrow, facts) and holds(other, facts))
  )
}

// Returns an arrow's label, without any mark.
pub fn wording(arrow: diagram.Arrow) -> Text {
  condition = if arrow.condition.terms.is_empty() { "" } else { " [{arrow.condition.text()}]" }
  arrow.event + condition + if arrow.action is some(action) { " / {action}" } else { "" }
}

type Missing {}

fn found(drawn: Diagram, state: StateName) -> Size { drawn.find(state.name) else fail Missing {} }

fn place(drawn: Diagram, state: StateName?) -> Size? { found(drawn, try state) }

fn connecting(
  drawn: Diagram,
  from: StateName,
  event: EventName,
  to: StateName?,
  typed: Clauses,
) -> Edit {
  :finish_arrow(found(drawn, from), drawn.draft_arrow(event.name, typed), place(drawn, to))
}

fn column(drawn: Diagram, event: EventName) -> Size {
  drawn.events.find_where(each => each == event.name) else fail Missing {}
}

fn first_arrow(drawn: Diagram, from: StateName, event: EventName) -> Size {
  arrows = drawn.states[found(drawn, from)].arrows
  arrows.find_where(arrow => arrow.event == event.name) else fail Missing {}
}

fn last_arrow(drawn: Diagram, from: StateName, event: EventName) -> Size {
  arrows = drawn.states[found(drawn, from)].arrows
  arrows.find_last_where(arrow => arrow.event == event.name) else fail Missing {}
}

// Most of the connection diagram in RFC 9293.
pub fn tcp() -> Diagram {
  build(
    [
      "CLOSED", "Opening/LISTEN", "Opening/SYN-SENT", "Opening/SYN-RCVD",
      "Synchronized/ESTABLISHED", "Synchronized/Passive/CLOSE-WAIT",
      "Synchronized/Passive/LAST-ACK", "Synchronized/Active/FIN-WAIT-1",
      "Synchronized/Active/FIN-WAIT-2", "Synchronized/Active/CLOSING",
      "Synchronized/Active/TIME-WAIT",
    ],
    [
      "CLOSED listen LISTEN",
      "CLOSED connect SYN-SENT",
      "Opening close CLOSED",
      "LISTEN SYN SYN-RCVD",
      "SYN-SENT SYN SYN-RCVD",
      "SYN-SENT SYN+ACK ESTABLISHED",
      "SYN-RCVD ACK ESTABLISHED",
      "SYN-RCVD close FIN-WAIT-1",
      "Synchronized RST CLOSED",
      "ESTABLISHED FIN Passive",
      "ESTABLISHED close Active",
      "CLOSE-WAIT close LAST-ACK",
      "LAST-ACK ACK CLOSED",
      "FIN-WAIT-1 ACK FIN-WAIT-2",
      "FIN-WAIT-1 FIN CLOSING",
      "FIN-WAIT-2 FIN TIME-WAIT",
      "CLOSING ACK TIME-WAIT",
      "TIME-WAIT timeout CLOSED",
      "Active close",
    ],
  )
}

const tcp_file: [u8] = embed "../examples/tcp.json"

// The example that users get, whose slots and events are in another order than those of `tcp`.
pub fn tcp_example() -> Diagram { file_format.decode(tcp_file) }
