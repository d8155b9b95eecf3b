// The entries that differ between two tables.
import ./conditions { Combination }
import ./entries { Entry }
import ./transitions { Table, is_grid }

// An entry is none where a table doesn't have it, as when a state becomes an outer box.
pub data Change { state: Text, event: Text, before: Entry?, after: Entry? }

// Whether the entry was added or removed, or some combination of facts gets a different answer.
spec fn differ(before: Entry?, after: Entry?) -> Bool {
  if before is some(earlier) and after is some(later) {
    any now: Combination { earlier.answer(now) != later.answer(now) }
  } else {
    before is not none or after is not none
  }
}

fn has_changed(before: Entry?, after: Entry?) -> Bool {
  claim result == differ(before, after)

  if before is some(earlier) and after is some(later) { return not earlier.agrees_with(later) }
  before is not none or after is not none
}

spec fn lists(changes: [Change], state: Str, event: Str) -> Bool {
  any change in changes { change.state == state and change.event == event }
}

// Returns the names in `first`, followed by those that are only in `second`.
fn names_in_either(first: [Text], second: [Text]) -> List<Text> {
  claim every name: Text { result.has(name) == (first.has(name) or second.has(name)) }
  claim if first.all_distinct(name => name) and second.all_distinct(name => name) {
    result.all_distinct(name => name)
  }

  first + second.filter(name => not first.has(name))
}

pub fn between(before: Table, after: Table) -> List<Change> {
  // Whatever is listed did change, and is shown as it was and as it is.
  claim every change in result {
    differ(change.before, change.after)
      and change.before == before.get(change.state, change.event)
      and change.after == after.get(change.state, change.event)
  }

  // No change is left out.
  claim every state: Text {
    every event: Text {
      if differ(before.get(state, event), after.get(state, event)) { lists(result, state, event) }
    }
  }

  // A table doesn't differ from itself.
  claim if before == after { result.is_empty() }

  // None is listed twice.
  claim if is_grid(before) and is_grid(after) {
    result.all_distinct(change => (change.state, change.event))
  }

  states = names_in_either(after.rows.map(row => row.state), before.rows.map(row => row.state))
  events = names_in_either(after.events, before.events)
  var changes = List<Change>()
  for done, state in states {
    invariant every earlier in states[..done] {
      every event in events {
        if differ(before.get(earlier, event), after.get(earlier, event)) {
          lists(changes, earlier, event)
        }
      }
    }

    invariant every change in changes { states[..done].has(change.state) }

    changes.append(in_row(before, after, state, events))
  }

  changes
}

fn in_row(before: Table, after: Table, state: Str, events: [Text]) -> List<Change> {
  claim every change in result {
    differ(change.before, change.after)
      and change.before == before.get(change.state, change.event)
      and change.after == after.get(change.state, change.event)
  }

  claim every event in events {
    if differ(before.get(state, event), after.get(state, event)) { lists(result, state, event) }
  }

  claim every change in result { change.state == state }
  claim if events.all_distinct(name => name) { result.all_distinct(change => change.event) }

  row_before = before.row(state)
  row_after = after.row(state)
  var changes = List<Change>()
  for done, event in events {
    invariant every change in changes { events[..done].has(change.event) }

    was = before.cell(row_before, event)
    now = after.cell(row_after, event)
    if has_changed(was, now) {
      changes.push(Change { state, event, before: was, after: now })
    }
  }

  changes
}
