part of editor

import ./conditions { Combination }
import ./diagram { Arrow, State, is_merge, is_within }
import ./entries { Answer, Outcome }
import ./transitions { applies, fires, is_answer, is_outcome, is_own_answer, is_table_of, wins }

// Why merging two events leaves every other event's entries as they were. This starts from
// `is_merge`, which `Diagram.merge_event` claims of the arrows.

// A merge leaves every other event's entries as they were.
pub proof fn merge_changes_no_other_event(drawn: Diagram, index: Size, into: Size) {
  require index < drawn.events.size and into < drawn.events.size and index != into

  spec former = drawn.events[index]
  spec event = drawn.events[into]
  claim if edited(drawn, :merge_event(index, into)) returns after {
    every change in changes.between(Table.of(drawn), Table.of(after)) {
      change.event == former or change.event == event
    }
  }

  if edited(drawn, :merge_event(index, into)) returns after {
    (was, now) = (Table.of(drawn), Table.of(after))

    prove every change in changes.between(was, now) {
      change.event == former or change.event == event
    } by {
      if change.event != former and change.event != event {
        merge_keeps_other_entry(drawn, after, was, now, former, event, change.state, change.event)
      }
    }
  }
}

pub proof fn merge_keeps_other_entry(
  before: Diagram,
  after: Diagram,
  old_grid: Table,
  new_grid: Table,
  former: Str,
  event: Str,
  state: Str,
  other: Str,
) {
  require is_merge(before.states, after.states, former, event)
  require is_table_of(before, old_grid) and is_table_of(after, new_grid)
  require other != former and other != event and after.events.has(other) == before.events.has(other)
  claim (new_grid.get(state, other) is none) == (old_grid.get(state, other) is none)
  claim if old_grid.get(state, other) is some(was) and new_grid.get(state, other) is some(entry) {
    every now: Combination { entry.answer(now) == was.answer(now) }
  }

  at = before.find(state) else before.states.size
  prove after.find(state) == before.find(state)
  prove if at < before.states.size { after.is_innermost(at) == before.is_innermost(at) }
  entry_by_name(before, old_grid, state, other)
  entry_by_name(after, new_grid, state, other)
  if old_grid.get(state, other) is some(was) and new_grid.get(state, other) is some(entry) {
    prove every now: Combination { entry.answer(now) == was.answer(now) } by {
      same_answer(before, after, former, event, at, other, now, was.answer(now), entry.answer(now))
    }
  }
}

// What a diagram's table has for these names.
proof fn entry_by_name(drawn: Diagram, grid: Table, state: Str, event: Str) {
  require is_table_of(drawn, grid)
  claim (grid.get(state, event) is not none)
    == (drawn.events.has(event) and drawn.find(state) is some(at) and drawn.is_innermost(at))
  claim if grid.get(state, event) is some(entry) and drawn.find(state) is some(at) {
    every now: Combination { is_answer(drawn, at, event, now, entry.answer(now)) }
  }
}

proof fn same_answer(
  before: Diagram,
  after: Diagram,
  former: Str,
  event: Str,
  at: Int,
  other: Str,
  now: Combination,
  was: Answer,
  answer: Answer,
) {
  require is_merge(before.states, after.states, former, event)
  require other != former and other != event and 0 <= at < before.states.size
  require is_answer(before, at, other, now, was) and is_answer(after, at, other, now, answer)
  claim answer == was

  prove every box in 0..before.states.size {
    is_within(after.states, at, box) == is_within(before.states, at, box)
  }

  prove every box in 0..before.states.size {
    after.states[box].arrows.filter(arrow => fires(arrow, other, now))
      == before.states[box].arrows.filter(arrow => fires(arrow, other, now))
  } by {
    // Both have the same arrows for the event, so the same ones hold.
    firing_in_two_steps(before.states[box].arrows, other, now)
    firing_in_two_steps(after.states[box].arrows, other, now)
  }

  prove every box in 0..before.states.size {
    applies(after.states, box, at, other, now) == applies(before.states, box, at, other, now)
  }

  if was is not :unanswered {
    box = last_that_applies(before.states, at, at, other, now)
    prove wins(before.states, box, at, other, now)
    prove is_own_answer(after, after.states[box], other, now, answer)
    prove every arrow: Arrow {
      every first: Outcome {
        every second: Outcome {
          if is_outcome(before, arrow, first) and is_outcome(after, arrow, second) {
            first == second
          }
        }
      }
    } by {
      same_outcome(before, after, arrow, first, second)
    }
  }
}

proof fn firing_in_two_steps(arrows: [Arrow], event: Str, now: Combination) {
  claim arrows.filter(arrow => fires(arrow, event, now))
    == arrows.filter(arrow => arrow.event == event).filter(arrow => arrow.condition.holds(now))

  if arrows.size > 0 { firing_in_two_steps(arrows[..arrows.size - 1], event, now) }
}

// Returns the last box up to `box` whose arrow applies, or -1.
spec fn last_that_applies(states: [State], box: Int, at: Int, event: Str, now: Combination) -> Int {
  decreases max(box + 1, 0)
  claim result == -1 or applies(states, result, at, event, now)
  claim every later in result + 1..=box { not applies(states, later, at, event, now) }

  if box < 0 { return -1 }
  if applies(states, box, at, event, now) { return box }
  last_that_applies(states, box - 1, at, event, now)
}

proof fn same_outcome(before: Diagram, after: Diagram, arrow: Arrow, was: Outcome, now: Outcome) {
  require after.states.size == before.states.size
  require every at, state in after.states {
    state.name == before.states[at].name and state.depth == before.states[at].depth
  }

  claim if is_outcome(before, arrow, was) and is_outcome(after, arrow, now) { was == now }

  if arrow.target is :state(name) {
    if before.find(name) is some(box) { prove after.landing(box) == before.landing(box) }
  }
}
