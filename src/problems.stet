// What a diagram has forgotten or left in doubt.
import graph
import ./diagram { Diagram, State, Target }
import ./transitions { Table }

// An event in a state or an outer box.
pub data Case { state: Text, event: Text }

pub data Problems { competing: List<Case>, unreachable: Set<Text>, unanswered: List<Case> }

// `grid` is the diagram's table.
pub fn Problems.of(drawn: Diagram, grid: Table) -> Problems {
  // Every arrow that has a rival in its own box is reported.
  claim every state in drawn.states {
    every arrow in state.arrows {
      if is_competing(state, arrow.event) {
        result.competing.has(Case { state: state.name, event: arrow.event })
      }
    }
  }

  Problems {
    competing: competing_cases(drawn),
    unreachable: unreachable_states(drawn, grid),
    unanswered: unanswered_cases(grid),
  }
}

pub fn is_competing(state: State, event: Str) -> Bool {
  claim result == (state.arrows.count(arrow => arrow.event == event) >= 2)

  state.arrows.count(arrow => arrow.event == event) > 1
}

// This looks at the boxes and not the table, since arrows compete even where inner ones hide them.
fn competing_cases(drawn: Diagram) -> List<Case> {
  claim every state in drawn.states {
    every event in drawn.events {
      if is_competing(state, event) { result.has(Case { state: state.name, event }) }
    }
  }

  claim every case in result {
    any state in drawn.states { state.name == case.state and is_competing(state, case.event) }
  }

  var cases = List<Case>()
  for state in drawn.states {
    for event in drawn.events {
      if is_competing(state, event) { cases.push(Case { state: state.name, event }) }
    }
  }

  cases
}

fn unanswered_cases(grid: Table) -> List<Case> {
  var cases = List<Case>()
  for row in grid.rows {
    for column, entry in row.entries {
      if entry is :unanswered {
        cases.push(Case { state: row.state, event: grid.events[column] })
      }
    }
  }

  cases
}

// Returns the states that no run of events leads to from the start, and the boxes that hold only
// those. It follows the table, so an arrow that's overridden everywhere leads nowhere. It follows
// all the arrows that compete, so that one mistake isn't reported as two.
fn unreachable_states(drawn: Diagram, grid: Table) -> Set<Text> {
  start = grid.rows.first() else return Set()
  reached = graph.reachable([start.state], state => next_states(grid, state))
  var unreachable = Set<Text>()
  for at, state in drawn.states {
    is_reached = drawn.states[at..drawn.end_of(at)].any(inner => reached.has(inner.name))
    if not is_reached { unreachable.add(state.name) }
  }

  unreachable
}

fn next_states(grid: Table, state: Str) -> List<Text> {
  row = grid.row(state) else panic("an entry leads only to a state that has a row")
  targets: List<Target> = row.entries.flat_map(entry => match entry {
    :unanswered => List<Target>()
    :answered(_, target) => [target]
    :competing(_, rivals) => rivals
  })

  targets.filter_map(target => if target is :state(name) { Text(name) } else { none })
}
