// The states that the protocol can get to from its start, which is the table's first row.
//
// This follows the table, so an arrow that's overridden everywhere leads nowhere. It follows all
// the arrows that compete, so that one mistake isn't reported as two.
import graph
import ./entries { Answer }
import ./transitions { Row, Table, goes_to, is_grid, leads_to }

// Whether a run of this many events can take the protocol from its start to this state.
pub spec fn is_reached_after(grid: Table, state: Str, events: Int) -> Bool {
  decreases max(events, 0)

  if events <= 0 { return grid.rows.size > 0 and grid.rows[0].state == state }
  any row in grid.rows {
    is_reached_after(grid, row.state, events - 1)
      and any entry in row.entries { leads_to(entry, state) }
  }
}

// A number of events, with no limit.
pub spec data Run { events: Int }

pub spec fn is_reachable(grid: Table, state: Str) -> Bool {
  any run: Run { is_reached_after(grid, state, run.events) }
}

pub fn reachable_states(grid: Table) -> Set<Text> {
  proved require is_grid(grid)
  claim every state: Text { result.has(state) == is_reachable(grid, state) }

  start = grid.rows.first() else return Set()

  // The search looks these up, since a proof can't suppose that a closure which builds a list
  // returns.
  var next = Map<Text, List<Text>>()
  for at, row in grid.rows {
    invariant every from: Text {
      next.has(from) == any done in 0..at { grid.rows[done].state == from }
    }

    invariant every done in 0..at {
      every to: Text {
        next[grid.rows[done].state].has(to)
          == any entry in grid.rows[done].entries { leads_to(entry, to) }
      }
    }

    next[row.state] = next_states(row)
  }

  prove every from: Text {
    every to: Text {
      steps_to(grid, from, to) == (next.has(from) and next[from].has(to))
    }
  }

  reached = graph.reachable([start.state], state => if next.get(state) is some(targets) {
    copy targets
  } else {
    []
  })

  prove is_closed(grid, reached)
  proof all_reachable(grid, reached.keys(), reached.size)
  prove every state: Text {
    if is_reachable(grid, state) { reached.has(state) }
  } by {
    none_missed(grid, reached, state)
  }

  reached
}

fn next_states(row: Row) -> List<Text> {
  claim every to: Text {
    result.has(to) == any entry in row.entries { leads_to(entry, to) }
  }

  var found = List<Text>()
  for column, entry in row.entries {
    for at, case in entry.cases {
      invariant every to: Text {
        found.has(to)
          == ((any done in 0..column { leads_to(row.entries[done], to) })
            or any done in 0..at { goes_to(entry.cases[done].answer, to) })
      }

      found.append(states_after(case.answer))
    }
  }

  found
}

fn states_after(answer: Answer) -> List<Text> {
  claim every to: Text { result.has(to) == goes_to(answer, to) }

  match answer {
    :unanswered => []
    :answered(_, only) => if only.target is :state(name) { [name] } else { [] }
    :competing(_, rivals) =>
      rivals.filter_map(rival => if rival.target is :state(name) { Text(name) } else { none })
  }
}

// The rest shows that the search finds all that a run of events can reach, and no more.

spec fn steps_to(grid: Table, from: Str, to: Str) -> Bool {
  any row in grid.rows {
    row.state == from and any entry in row.entries { leads_to(entry, to) }
  }
}

// Whether `reached` has the start, and no event leads out of it.
spec fn is_closed(grid: Table, reached: Set<Text>) -> Bool {
  grid.rows.size > 0 and reached.has(grid.rows[0].state) and every from in reached {
    every to: Text {
      if steps_to(grid, from, to) { reached.has(to) }
    }
  }
}

// Whether each state is the start, or is one event on from an earlier one.
spec fn is_searched(grid: Table, found: [Text]) -> Bool {
  grid.rows.size > 0 and every at, state in found {
    state == grid.rows[0].state or any earlier in 0..at { steps_to(grid, found[earlier], state) }
  }
}

proof fn all_reachable(grid: Table, found: [Text], count: Int) {
  require is_searched(grid, found) and 0 <= count <= found.size
  claim every at in 0..count { is_reachable(grid, found[at]) }

  if count > 0 {
    all_reachable(grid, found, count - 1)
    state = found[count - 1]
    if state == grid.rows[0].state {
      // The start is reached by no events at all.
      reached_by(grid, state, Run { events: 0 })
    } else {
      prove every earlier in 0..count - 1 {
        if steps_to(grid, found[earlier], state) { is_reachable(grid, state) }
      } by {
        one_step_on(grid, found[earlier], state)
      }
    }
  }
}

proof fn reached_by(grid: Table, state: Str, run: Run) {
  require is_reached_after(grid, state, run.events)
  claim is_reachable(grid, state)
}

proof fn one_step_on(grid: Table, from: Str, to: Str) {
  require is_reachable(grid, from) and steps_to(grid, from, to)
  claim is_reachable(grid, to)

  prove every run: Run {
    if is_reached_after(grid, from, run.events) { is_reachable(grid, to) }
  } by {
    reached_by(grid, to, Run { events: max(run.events, 0) + 1 })
  }
}

proof fn none_missed(grid: Table, reached: Set<Text>, state: Text) {
  require is_closed(grid, reached) and is_reachable(grid, state)
  claim reached.has(state)

  prove every run: Run {
    if is_reached_after(grid, state, run.events) { reached.has(state) }
  } by {
    none_missed_after(grid, reached, run.events)
  }
}

proof fn none_missed_after(grid: Table, reached: Set<Text>, events: Int) {
  require is_closed(grid, reached)
  claim every state: Text {
    if is_reached_after(grid, state, events) { reached.has(state) }
  }

  if events > 0 { none_missed_after(grid, reached, events - 1) }
}
