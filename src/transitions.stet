// The table of what every event does in every innermost state.
import ./conditions { Combination }
import ./diagram { Arrow, Diagram, State, Target, are_levels, is_within }
import ./entries { Answer, Entry, Outcome }

// Whether this is where the answer leads, or where one of its competing arrows does.
pub spec fn goes_to(answer: Answer, state: Str) -> Bool {
  match answer {
    :unanswered => false
    :answered(_, only) => only.target is :state(name) and name == state
    :competing(_, rivals) => any rival in rivals { rival.target is :state(name) and name == state }
  }
}

// Every case can apply, since every condition can hold.
pub spec fn leads_to(entry: Entry, state: Str) -> Bool {
  any case in entry.cases { goes_to(case.answer, state) }
}

// `entries` has one entry for each of the table's events.
pub data Row { state: Text, entries: List<Entry> }

pub data Table { events: List<Text>, rows: List<Row> }

// Whether no state has two rows, no event has two columns, and each row has an entry in each
// column.
pub spec fn is_grid(grid: Table) -> Bool {
  grid.rows.all_distinct(row => row.state)
    and grid.events.all_distinct(event => event)
    and every row in grid.rows { row.entries.size == grid.events.size }
}

pub spec fn fires(arrow: Arrow, event: Str, now: Combination) -> Bool {
  arrow.event == event and arrow.condition.holds(now)
}

// Whether this box is at or around the state, and has an arrow for the event whose condition holds.
pub spec fn applies(states: [State], box: Int, at: Int, event: Str, now: Combination) -> Bool {
  is_within(states, at, box) and any arrow in states[box].arrows { fires(arrow, event, now) }
}

// Whether this box's arrow applies, and it's inside every other box whose arrow does.
pub spec fn wins(states: [State], box: Int, at: Int, event: Str, now: Combination) -> Bool {
  applies(states, box, at, event, now) and every other in 0..states.size {
    if applies(states, other, at, event, now) { is_within(states, box, other) }
  }
}

// Returns the innermost box at or around a state that has an arrow whose condition holds.
fn deciding_box(drawn: Diagram, at: Size, levels: [Size], event: Str, true_facts: [Text]) -> Size? {
  require at < drawn.states.size
  proved require are_levels(levels, drawn.states, at)
  spec now = Combination { true_facts }
  claim if result is some(box) { wins(drawn.states, box, at, event, now) }
  claim if result is none {
    every box in 0..drawn.states.size { not applies(drawn.states, box, at, event, now) }
  }

  for box in levels {
    if drawn.states[box].arrows.any(
      arrow => arrow.event == event and arrow.condition.is_met(true_facts)
    ) {
      return box
    }
  }

  none
}

// Whether the outcome has the arrow's action, and the innermost state that the arrow leads to.
pub spec fn is_outcome(drawn: Diagram, arrow: Arrow, outcome: Outcome) -> Bool {
  outcome.action == arrow.action and match arrow.target {
    :state(name) => outcome.target is :state(reached)
      and drawn.find(name) is some(box)
      and reached == drawn.states[drawn.landing(box)].name
    :ignored => outcome.target is :ignored
  }
}

// Follows an arrow to an outer box on to the innermost state that it leads to.
fn outcome(drawn: Diagram, arrow: Arrow) -> Outcome {
  claim is_outcome(drawn, arrow, result)

  target: Target = match arrow.target {
    :state(name) => :state(drawn.states[drawn.landing(drawn.position(name))].name)
    :ignored => :ignored
  }

  Outcome { target, action: arrow.action }
}

// Whether the answer has all of one box's own arrows that apply, and no others.
pub spec fn is_own_answer(
  drawn: Diagram,
  box: State,
  event: Str,
  now: Combination,
  answer: Answer,
) -> Bool {
  own = box.arrows.filter(arrow => fires(arrow, event, now))
  match answer {
    :unanswered => own.size == 0
    :answered(source, only) =>
      own.size == 1 and source == box.name and is_outcome(drawn, own[0], only)
    :competing(source, rivals) => own.size > 1
      and source == box.name
      and rivals.size == own.size
      and every i in 0..own.size { is_outcome(drawn, own[i], rivals[i]) }
  }
}

// Returns what one box's own arrows say about an event.
fn own_answer(drawn: Diagram, box: Size, event: Str, true_facts: [Text]) -> Answer {
  require box < drawn.states.size
  claim is_own_answer(drawn, drawn.states[box], event, Combination { true_facts }, result)

  state = drawn.states[box]
  arrows = state.arrows.filter(arrow => arrow.event == event and arrow.condition.is_met(true_facts))
  match arrows {
    [] => :unanswered
    [only] => :answered(state.name, outcome(drawn, only))
    else => :competing(state.name, arrows.map(arrow => outcome(drawn, arrow)))
  }
}

// Whether the answer leads only to innermost states.
spec fn leads_inward(drawn: Diagram, answer: Answer) -> Bool {
  every state: Text {
    if goes_to(answer, state) {
      any at in 0..drawn.states.size { drawn.is_innermost(at) and drawn.states[at].name == state }
    }
  }
}

// Whether this is the answer of the innermost box with an arrow whose condition holds, and is
// unanswered just when there's no such box.
pub spec fn is_answer(
  drawn: Diagram,
  at: Int,
  event: Str,
  now: Combination,
  answer: Answer,
) -> Bool {
  (answer is :unanswered)
      == (every box in 0..drawn.states.size { not applies(drawn.states, box, at, event, now) })
    and every box in 0..drawn.states.size {
      if wins(drawn.states, box, at, event, now) {
        is_own_answer(drawn, drawn.states[box], event, now, answer)
      }
    }
}

fn answer_for(drawn: Diagram, at: Size, levels: [Size], event: Str, true_facts: [Text]) -> Answer {
  require at < drawn.states.size
  proved require are_levels(levels, drawn.states, at)
  claim is_answer(drawn, at, event, Combination { true_facts }, result)
  claim leads_inward(drawn, result)

  box = deciding_box(drawn, at, levels, event, true_facts) else return :unanswered
  own_answer(drawn, box, event, true_facts)
}

// Whether `facts` has each that an arrow for the event names, at or around the state.
spec fn are_all_facts(facts: [Text], states: [State], at: Int, event: Str) -> Bool {
  every box in 0..states.size {
    if is_within(states, at, box) { names_only(states[box].arrows, event, facts) }
  }
}

spec fn names_only(arrows: [Arrow], event: Str, facts: [Text]) -> Bool {
  every arrow in arrows {
    if arrow.event == event {
      every term in arrow.condition.terms { facts.has(term.fact) }
    }
  }
}

// Returns an entry's facts as its arrows first name them: innermost box first, then oldest first.
fn facts_of(drawn: Diagram, at: Size, levels: [Size], event: Str) -> List<Text> {
  require at < drawn.states.size
  proved require are_levels(levels, drawn.states, at)
  claim result.all_distinct(fact => fact) and are_all_facts(result, drawn.states, at, event)

  var facts = List<Text>()
  for done, box in levels {
    invariant every i in 0..done { names_only(drawn.states[levels[i]].arrows, event, facts) }

    add_facts(edit facts, drawn.states[box].arrows, event)
  }

  facts
}

fn add_facts(edit facts: List<Text>, arrows: [Arrow], event: Str) {
  claim names_only(arrows, event, facts) and every fact in old facts { facts.has(fact) }
  claim if (old facts).all_distinct(fact => fact) { facts.all_distinct(fact => fact) }

  for arrow in arrows {
    if arrow.event != event { continue }
    for term in arrow.condition.terms { facts.push_unique(term.fact) }
  }
}

// `levels` are passed in, since finding them for each entry would take most of the table's time.
fn entry_for(drawn: Diagram, at: Size, levels: [Size], event: Str) -> Entry {
  require at < drawn.states.size
  proved require are_levels(levels, drawn.states, at)

  // The innermost arrow whose condition holds always wins.
  claim every now: Combination { is_answer(drawn, at, event, now, result.answer(now)) }
  claim every case in result.cases { leads_inward(drawn, case.answer) }

  facts = facts_of(drawn, at, levels, event)

  // Most entries have no facts, and are quicker to make with no splitting.
  if facts.is_empty() {
    answer = answer_for(drawn, at, levels, event, [])
    prove every now: Combination { is_answer(drawn, at, event, now, answer) } by {
      only_facts_matter(drawn, at, event, facts, Combination { true_facts: [] }, now, answer)
    }

    return Entry.whole(answer)
  }

  choices = entries.combinations(facts)
  answers = choices.map(true_facts => answer_for(drawn, at, levels, event, true_facts))
  entry = Entry.of(facts, answers)
  prove every now: Combination { is_answer(drawn, at, event, now, entry.answer(now)) } by {
    spec index = entries.rank(facts, 0, now)
    only_facts_matter(
      drawn,
      at,
      event,
      facts,
      Combination { true_facts: choices[index] },
      now,
      answers[index],
    )
  }

  entry
}

// Two combinations that agree about an entry's facts get the same answer.
proof fn only_facts_matter(
  drawn: Diagram,
  at: Int,
  event: Str,
  facts: [Text],
  tried: Combination,
  now: Combination,
  answer: Answer,
) {
  require are_all_facts(facts, drawn.states, at, event)
  require every fact in facts { tried.true_facts.has(fact) == now.true_facts.has(fact) }
  require is_answer(drawn, at, event, tried, answer)
  claim is_answer(drawn, at, event, now, answer)

  prove every box in 0..drawn.states.size {
    if is_within(drawn.states, at, box) {
      every arrow in drawn.states[box].arrows {
        fires(arrow, event, tried) == fires(arrow, event, now)
      }
    }
  }

  prove every box in 0..drawn.states.size {
    applies(drawn.states, box, at, event, tried) == applies(drawn.states, box, at, event, now)
  }

  prove every box in 0..drawn.states.size {
    if wins(drawn.states, box, at, event, now) {
      is_own_answer(drawn, drawn.states[box], event, now, answer)
    }
  } by {
    prove wins(drawn.states, box, at, event, tried)
    prove drawn.states[box].arrows.filter(arrow => fires(arrow, event, tried))
      == drawn.states[box].arrows.filter(arrow => fires(arrow, event, now))
  }
}

// Returns the position of each innermost state, in order.
pub fn innermost_states(drawn: Diagram) -> List<Size> {
  claim every at in result { at < drawn.states.size and drawn.is_innermost(at) }
  claim every at in 0..drawn.states.size {
    if drawn.is_innermost(at) { result.has(at) }
  }

  claim every i in 0..result.size {
    every j in i + 1..result.size { result[i] < result[j] }
  }

  var found = List<Size>()
  for at in 0..drawn.states.size {
    if drawn.is_innermost(at) { found.push(at) }
  }

  found
}

// Whether each innermost state has a row, each row is one's, and every entry gives the right
// answer.
pub spec fn is_table_of(drawn: Diagram, grid: Table) -> Bool {
  is_grid(grid)
    and grid.events == drawn.events
    and (every at in 0..drawn.states.size {
      if drawn.is_innermost(at) {
        any row in grid.rows { is_row_of(drawn, at, row) }
      }
    })
    and every row in grid.rows {
      any at in 0..drawn.states.size { drawn.is_innermost(at) and is_row_of(drawn, at, row) }
    }
}

pub spec fn is_row_of(drawn: Diagram, at: Int, row: Row) -> Bool {
  0 <= at < drawn.states.size
    and row.state == drawn.states[at].name
    and row.entries.size == drawn.events.size
    and every column, entry in row.entries {
      every now: Combination {
        is_answer(drawn, at, drawn.events[column], now, entry.answer(now))
      }
    }
}

spec fn stays_inward(drawn: Diagram, row: Row) -> Bool {
  every entry in row.entries {
    every state: Text {
      if leads_to(entry, state) {
        any at in 0..drawn.states.size { drawn.is_innermost(at) and drawn.states[at].name == state }
      }
    }
  }
}

fn row_for(drawn: Diagram, at: Size) -> Row {
  require at < drawn.states.size
  claim is_row_of(drawn, at, result) and stays_inward(drawn, result)

  levels = drawn.levels(at)
  Row {
    state: drawn.states[at].name,
    entries: drawn.events.map(event => entry_for(drawn, at, levels, event)),
  }
}

pub fn Table.of(drawn: Diagram) -> Table {
  claim never panics
  claim terminates

  // There's exactly one entry for each innermost state and event, and it gives the right answer.
  spec innermost = innermost_states(drawn)
  claim result.events == drawn.events and result.rows.size == innermost.size
  claim every i, row in result.rows { is_row_of(drawn, innermost[i], row) }
  claim is_grid(result) and is_table_of(drawn, result)

  // The first row is the state in which the protocol begins.
  claim if drawn.states.size > 0 {
    result.rows.size > 0 and result.rows[0].state == drawn.states[drawn.landing(0)].name
  }

  // Wherever an entry leads has a row.
  claim every row in result.rows {
    every entry in row.entries {
      every state: Text {
        if leads_to(entry, state) {
          any other in result.rows { other.state == state }
        }
      }
    }
  }

  rows = innermost_states(drawn).map(at => row_for(drawn, at))
  prove every i, row in rows {
    drawn.is_innermost(innermost[i]) and is_row_of(drawn, innermost[i], row)
  }

  prove every row in rows { stays_inward(drawn, row) }

  prove every at in 0..drawn.states.size {
    if drawn.is_innermost(at) {
      any row in rows { is_row_of(drawn, at, row) }
    }
  }

  Table { events: drawn.events, rows }
}

// Returns none if the table has no such row.
pub fn Table.row(self, state: Str) -> read Row? { @rows.first_where(row => row.state == state) }

// Returns none if the table has no such row or column.
pub fn Table.get(self, state: Str, event: Str) -> Entry? {
  claim if is_grid(self) {
    every row in @rows {
      every column, entry in row.entries {
        if row.state == state and @events[column] == event { result == entry }
      }
    }
  }

  claim if result is not none {
    @events.has(event) and any row in @rows { row.state == state }
  }

  @cell(@row(state), event)
}

pub fn Table.cell(self, row: read Row?, event: Str) -> Entry? {
  column = try @events.find_where(each => each == event)
  (try row).entries.get(column)
}
