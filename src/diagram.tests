import ./generated
import ./problems
import ./readback { paths }
import ./samples { build, link }
import ./slow_checks

test "a new state goes last in its box" {
  nested = build(["A/B/C", "D", "A/E", "A/B/F"])
  expect paths(nested) == ["A", "A/B", "A/B/C", "A/B/F", "A/E", "D"]
  expect nested.children(none) == [0, 5] and nested.children(0) == [1, 4]
  expect nested.contains(0, 3) and not nested.contains(1, 4) and not nested.contains(3, 0)
  expect nested.is_innermost(2) and nested.is_innermost(5) and not nested.is_innermost(1)
}

test "a name is used once, however it's spelled" {
  var named = build(["Box/Caf\u{e9}"])
  expect named.add_state(" Cafe\u{301} ", none) fails :state_exists("Caf\u{e9}")
  named.add_event("go")
  expect named.add_event("go ") fails :event_exists("go")
}

test "an arrow adds its event, and may compete with another but not repeat it" {
  var edited = link()
  expect edited.events == ["open", "close", "send", "done"]
  expect edited.add_arrow(0, "open", 1) fails :arrow_exists
  expect edited == link()
  edited.add_arrow(0, "open", 4)
  expect edited.states[0].arrows.map(arrow => arrow.target) == [:state("Open"), :state("Lost")]
}

test "an action is cleaned as a name is, and makes an arrow a different one" {
  var edited = build(["A", "B"], ["A go B / send ACK"])
  expect edited.add_arrow(0, "go", 1, Clauses { action: " send\u{a0}ACK" }) fails :arrow_exists
  expect edited.add_arrow(0, "stop", 1, Clauses { action: "a\nb" }) fails :bad_name
  edited.add_arrow(0, "go", 1, Clauses { action: " " })
  edited.add_arrow(0, "go", 1, Clauses { action: "[x] or not / y" })
  expect edited.states[0].arrows.map(arrow => arrow.action) == ["send ACK", none, "[x] or not / y"]
  expect edited.events == ["go"]
}

test "a copy has the same action, and the same condition in any order" {
  var edited = build(["A", "B"], ["A go B [x and y]"])
  expect edited.add_arrow(0, "go", 1, Clauses { condition: "y and x" }) fails :arrow_exists
  edited.add_arrow(0, "go", 1, Clauses { condition: "y and x", action: "log" })
  expect problems.rivals(edited.states[0], "go") == [0, 1]
}

test "one event's arrows name at most eight facts, wherever they are" {
  before = build(
    ["A", "P/B", "C"],
    ["A go [f1 and f2 and f3]", "P go [f3 and f4]", "B go [not f5 and f6 and f7 and f8]"],
  )
  var edited = copy before
  expect edited.add_arrow(3, "go ", none, Clauses { condition: "f9" }) fails :too_many_facts("go")
  nine = List.filled_by(9, at => "f{at}").join(" and ")
  expect edited.add_arrow(3, "new", none, Clauses { condition: nine }) fails :too_many_facts("new")
  expect edited == before
  edited.add_arrow(3, "stop", none, Clauses { condition: "f9" })
  edited.add_arrow(3, "go", none, Clauses { condition: "f8 and not f1" })
}

test "an arrow that's amended is checked against the other arrows alone" {
  before = build(["A"], ["A go [f1 and f2 and f3 and f4]", "A go [f5 and f6 and f7 and f8]"])
  var edited = copy before
  expect edited.amend_arrow(0, 0, Clauses {
    condition: "f8 and f7 and f6 and f5",
  }) fails :arrow_exists

  expect edited.amend_arrow(0, 0, Clauses {
    condition: "f1 and f2 and f3 and f4 and f9",
  }) fails :too_many_facts("go")

  edited.amend_arrow(0, 0, before.states[0].arrows[0].clauses())
  expect edited == before
  edited.amend_arrow(0, 0, Clauses { condition: "f9 and f2 and f3 and f4", action: "log" })
  edited.amend_arrow(0, 1, Clauses {})
  expect edited.states[0].arrows.map(slow_checks.plain_label)
    == ["go [f9 and f2 and f3 and f4] / log", "go"]
}

test "a state moves with everything inside it" {
  var moved = build(["A/B/C", "A/D", "E"])
  moved.move_state(1, 4)
  expect paths(moved) == ["A", "A/D", "E", "E/B", "E/B/C"]
  moved.move_state(2, 1)
  expect paths(moved) == ["A", "A/D", "A/D/E", "A/D/E/B", "A/D/E/B/C"]
  moved.move_state(3, none)
  expect paths(moved) == ["A", "A/D", "A/D/E", "B", "B/C"]
}

test "a box can't go inside itself, and one that's put back stays the start" {
  var moved = link()
  expect moved.move_state(1, each(1, 2, 3)) fails :inside_itself
  moved.move_state(2, 1)
  moved.move_state(0, none)
  expect moved == link()
}

test "the start state comes first in its box" {
  var edited = link()
  edited.make_start(3)
  edited.make_start(1)
  expect paths(edited) == ["Open", "Open/Busy", "Open/Idle", "Closed", "Lost"]
}

test "arrows follow a state or an event that's renamed" {
  var edited = link()
  edited.rename_state(0, "Shut")
  edited.rename_event(1, "shut")
  expect edited.states[1].arrows == [Arrow { event: "shut", target: :state("Shut") }]
  expect edited.rename_state(0, "Idle") fails :state_exists("Idle")
  expect edited.rename_event(0, "send") fails :event_exists("send")
}

test "a merged event's arrows keep their box, target, condition, action and age" {
  states = ["P/A", "B"]
  var edited = build(states, ["A rst B [x] / log", "A go B", "A RST A [y]", "A rst", "P rst P"])
  edited.merge_event(0, 2)
  expect edited.events == ["go", "RST"]
  expect edited.states
    == build(states, ["A RST B [x] / log", "A go B", "A RST A [y]", "A RST", "P RST P"]).states
}

test "two arrows that a merge makes copies become the older one, whichever event it had" {
  var edited = build(["A", "B"], ["A rst B [x and y]", "A RST [z]", "A RST B [y and x]"])
  (index, into) = each((0, 1), (1, 0))
  name = edited.events[into]
  edited.merge_event(index, into)
  expect edited == build(["A", "B"], ["A {name} B [x and y]", "A {name} [z]"])
}

test "a merge keeps two arrows that differ in anything" {
  other = each(
    "P RST B [x] / log",
    "A RST P [x] / log",
    "A RST [x] / log",
    "A RST B [not x] / log",
    "A RST B [x and y] / log",
    "A RST B / log",
    "A RST B [x]",
  )
  var edited = build(["P/A", "B"], ["A rst B [x] / log", other])
  edited.merge_event(0, 1)
  expect edited == build(["P/A", "B"], ["A RST B [x] / log", other])
}

test "a merge is refused if the two events name more than eight facts between them" {
  before = build(
    ["A", "B"],
    ["A rst [f1 and f2 and f3 and f4 and f5]", "B RST [f5 and f6 and f7 and f8]", "B Rst [f9]"],
  )
  var edited = copy before
  edited.merge_event(0, 1)
  eight = copy edited
  expect edited.merge_event(1, 0) fails :too_many_facts("RST")
  expect edited.merge_event(0, 1) fails :too_many_facts("Rst")
  expect edited == eight and eight.events == ["RST", "Rst"]
}

test "removing a box removes what's in it and the arrows to it, but no event" {
  var edited = link()
  edited.remove_state(1)
  expect paths(edited) == ["Closed", "Lost"] and edited.states[0].arrows.is_empty()
  expect edited.events == link().events
}

test "removing an event removes its arrows" {
  var edited = link()
  edited.remove_event(1)
  expect edited.events == ["open", "send", "done"]
  expect edited.states[1].arrows.is_empty() and edited.states[3].arrows.size == 1
}

test "a state slides into a free slot, or changes places with its neighbor" {
  var edited = build(["A", "B", "C"])
  edited.slide(0, 1, 0)
  edited.slide(2, 0, -1)
  edited.slide(0, 0, -1)
  expect edited.slots_in(none).map(slot => (slot.column, slot.row)) == [(1, 0), (0, 2), (0, 1)]
  expect paths(edited) == ["A", "B", "C"]
}

test "no two states in a box share a slot" (steps: List<generated.Step>) {
  edited = generated.after_steps(steps)
  places = List.filled_by(edited.states.size, at => (edited.parent(at), edited.states[at].slot))
  expect Set.of(places).size == places.size
}
