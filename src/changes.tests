import ./diagram { Diagram }
import ./samples { build, going_to, ignoring, link }

fn after_moving(drawn: Diagram, state: Str, box: Str) -> List<Change> {
  var moved = copy drawn
  moved.move_state(drawn.position(state), drawn.position(box))
  between(Table.of(drawn), Table.of(moved))
}

test "a state that's moved into a box inherits its arrows" {
  closes = Entry.whole(:answered("Open", going_to("Closed")))
  expect after_moving(link(), "Lost", "Open")
    == [Change { state: "Lost", event: "close", before: Entry.whole(:unanswered), after: closes }]
}

test "a state that's dropped where it was changes nothing" {
  expect after_moving(link(), "Idle", "Open").is_empty()
}

test "moving a box's start state away changes the arrows that lead to the box" {
  changes = after_moving(build(["X", "A/B", "A/C", "D/E"], ["X go A"]), "B", "D")
  expect changes.map(change => (change.state, change.after))
    == [("X", Entry.whole(:answered("X", going_to("C"))))]
}

test "a box that's emptied gains a row, and a state that's filled loses its own" {
  changes = after_moving(build(["A/B", "C"], ["A go"]), "B", "C")
  ignores = Entry.whole(:answered("A", ignoring))
  expect changes == [
    Change { state: "A", event: "go", before: none, after: ignores },
    Change { state: "B", event: "go", before: ignores, after: Entry.whole(:unanswered) },
    Change { state: "C", event: "go", before: Entry.whole(:unanswered), after: none },
  ]
}
