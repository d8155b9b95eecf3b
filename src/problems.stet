// What a diagram has forgotten or left in doubt.
import ./conditions { Combination, Condition }
import ./diagram { Diagram, State, is_within }
import ./entries { Entry }
import ./reachability { is_reachable, reachable_states }
import ./transitions { Table, applies, fires, is_grid, is_table_of }

// An event in a state or an outer box.
pub data Spot { state: Text, event: Text }

// An entry, and the condition of each of its cases that's unanswered.
pub data Gap { state: Text, event: Text, conditions: List<Condition> }

pub spec fn Gap.covers(self, now: Combination) -> Bool {
  any condition in @conditions { condition.holds(now) }
}

pub data Problems { competing: List<Spot>, unreachable: Set<Text>, unanswered: List<Gap> }

// Whether this is an innermost state, and no box at or around it has an arrow for the event whose
// condition holds.
pub spec fn is_gap(drawn: Diagram, at: Size, event: Str, now: Combination) -> Bool {
  at < drawn.states.size
    and drawn.is_innermost(at)
    and drawn.events.has(event)
    and every box in 0..drawn.states.size { not applies(drawn.states, box, at, event, now) }
}

// Whether another of the box's arrows can apply together with this one.
pub spec fn has_rival(state: State, index: Int) -> Bool {
  0 <= index < state.arrows.size and any other in 0..state.arrows.size {
    other != index and any now: Combination {
      state.arrows[index].condition.holds(now)
        and fires(state.arrows[other], state.arrows[index].event, now)
    }
  }
}

pub spec fn has_clash(state: State, event: Str) -> Bool {
  any index, arrow in state.arrows { arrow.event == event and has_rival(state, index) }
}

// Whether `names` are just the states that aren't reachable, and have nothing reachable in them.
pub spec fn are_unreachable(names: Set<Text>, states: [State], grid: Table) -> Bool {
  (every name in names {
    any state in states { state.name == name }
  })
    and every at, state in states {
      names.has(state.name) == every inner in 0..states.size {
        if is_within(states, inner, at) { not is_reachable(grid, states[inner].name) }
      }
    }
}

pub fn Problems.of(drawn: Diagram, grid: Table) -> Problems {
  proved require is_table_of(drawn, grid)

  // Every arrow that has a rival in its own box is reported, and nothing else is.
  claim every state in drawn.states {
    every index, arrow in state.arrows {
      if has_rival(state, index) {
        result.competing.has(Spot { state: state.name, event: arrow.event })
      }
    }
  }

  claim every spot in result.competing {
    any state in drawn.states { state.name == spot.state and has_clash(state, spot.event) }
  }

  // Every unanswered combination is reported, and nothing else is.
  claim every at in 0..drawn.states.size {
    every event in drawn.events {
      every now: Combination {
        if is_gap(drawn, at, event, now) {
          any gap in result.unanswered {
            gap.state == drawn.states[at].name and gap.event == event and gap.covers(now)
          }
        }
      }
    }
  }

  claim every gap in result.unanswered {
    not gap.conditions.is_empty() and any at in 0..drawn.states.size {
      drawn.states[at].name == gap.state
        and every now: Combination { gap.covers(now) == is_gap(drawn, at, gap.event, now) }
    }
  }

  claim are_unreachable(result.unreachable, drawn.states, grid)

  // None is listed twice, so the totals are right too.
  claim result.competing.all_distinct(spot => spot)
    and result.unanswered.all_distinct(gap => (gap.state, gap.event))

  Problems {
    competing: competing_spots(drawn),
    unreachable: unreachable_states(drawn, grid),
    unanswered: gaps_in(grid),
  }
}

pub fn is_competing(state: State, index: Size) -> Bool {
  require index < state.arrows.size
  claim result == has_rival(state, index)

  arrow = state.arrows[index]
  for at, other in state.arrows {
    if at != index
        and other.event == arrow.event
        and arrow.condition.can_hold_with(other.condition) {
      return true
    }
  }

  false
}

// Returns the position of each of a box's arrows that competes for the event.
pub fn rivals(state: State, event: Str) -> List<Size> {
  claim every index in result {
    has_rival(state, index) and state.arrows[index].event == event
  }

  claim every index, arrow in state.arrows {
    if arrow.event == event and has_rival(state, index) { result.has(index) }
  }

  var found = List<Size>()
  for index, arrow in state.arrows {
    if arrow.event == event and is_competing(state, index) { found.push(index) }
  }

  found
}

// This looks at the boxes and not the table, since arrows compete even where inner ones hide them.
fn competing_spots(drawn: Diagram) -> List<Spot> {
  claim every state in drawn.states {
    every event in drawn.events {
      if has_clash(state, event) { result.has(Spot { state: state.name, event }) }
    }
  }

  claim every spot in result {
    any state in drawn.states { state.name == spot.state and has_clash(state, spot.event) }
  }

  claim result.all_distinct(spot => spot)

  var spots = List<Spot>()
  for at, state in drawn.states {
    for column, event in drawn.events {
      invariant every spot in spots {
        (any done in 0..at { drawn.states[done].name == spot.state })
          or (spot.state == state.name
            and any done in 0..column { drawn.events[done] == spot.event })
      }

      if not rivals(state, event).is_empty() { spots.push(Spot { state: state.name, event }) }
    }
  }

  spots
}

fn gaps_in(grid: Table) -> List<Gap> {
  proved require is_grid(grid)
  claim every row in grid.rows {
    every column, entry in row.entries {
      if not entry.gaps().is_empty() {
        any gap in result { is_gap_of(gap, row.state, grid.events[column], entry) }
      }
    }
  }

  claim every gap in result {
    not gap.conditions.is_empty() and any row in grid.rows {
      any column, entry in row.entries { is_gap_of(gap, row.state, grid.events[column], entry) }
    }
  }

  claim result.all_distinct(gap => (gap.state, gap.event))

  var gaps = List<Gap>()
  for at, row in grid.rows {
    for column, entry in row.entries {
      invariant every gap in gaps {
        (any done in 0..at { grid.rows[done].state == gap.state })
          or (gap.state == row.state and any done in 0..column { grid.events[done] == gap.event })
      }

      unanswered = entry.gaps()
      if not unanswered.is_empty() {
        gaps.push(Gap { state: row.state, event: grid.events[column], conditions: unanswered })
      }
    }
  }

  gaps
}

spec fn is_gap_of(gap: Gap, state: Str, event: Str, entry: Entry) -> Bool {
  gap.state == state and gap.event == event and gap.conditions == entry.gaps()
}

// Returns the states that no run of events leads to from the start, and the boxes that hold only
// those.
fn unreachable_states(drawn: Diagram, grid: Table) -> Set<Text> {
  proved require is_grid(grid)
  claim are_unreachable(result, drawn.states, grid)

  reached = reachable_states(grid)
  var unreachable = Set<Text>()
  for at, state in drawn.states {
    invariant every name in unreachable {
      any done in 0..at { drawn.states[done].name == name }
    }

    invariant every done in 0..at {
      unreachable.has(drawn.states[done].name) == every inner in 0..drawn.states.size {
        if is_within(drawn.states, inner, done) { not reached.has(drawn.states[inner].name) }
      }
    }

    prove every done in 0..at { drawn.states[done].name != state.name }

    is_reached = drawn.states[at..drawn.end_of(at)].any(inner => reached.has(inner.name))
    if not is_reached { unreachable.add(state.name) }
  }

  unreachable
}
