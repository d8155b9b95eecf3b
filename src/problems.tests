import ./samples { build, link }

fn problems_in(drawn: Diagram) -> Problems { Problems.of(drawn, Table.of(drawn)) }

test "unanswered events and unreachable states are found" {
  found = problems_in(link())
  expect found.unanswered.size == 11 and found.competing.is_empty()
  expect found.unanswered.has(Gap { state: "Idle", event: "done", conditions: [conditions.always] })
  expect not found.unanswered.any(gap => gap.state == "Idle" and gap.event == "close")
  expect found.unreachable.keys() == ["Lost"]
}

test "an empty diagram has no problems" {
  expect problems_in(Diagram.new())
    == Problems { competing: [], unreachable: Set(), unanswered: [] }
}

test "an arrow that's overridden everywhere reaches nothing" {
  expect problems_in(build(["A/B", "C/D"], ["A go C", "B go"])).unreachable.keys() == ["C", "D"]
}

test "states that only lead to each other are unreachable" {
  found = problems_in(build(["A/B", "A/C", "D"], ["C go D", "D go C"]))
  expect found.unreachable.keys() == ["C", "D"]
}

test "competing arrows are reported once, and both count as reaching" {
  found = problems_in(build(["A/B", "A/C", "D"], ["A go C", "A go D"]))
  expect found.competing == [Spot { state: "A", event: "go" }] and found.unreachable.is_empty()
}

test "competing arrows are reported even when an inner arrow hides them" {
  found = problems_in(build(["A/B", "C"], ["A go C", "A go", "B go C"]))
  expect found.competing == [Spot { state: "A", event: "go" }]
}

test "arrows compete if their events differ only in what can't be seen" {
  var drawn = build(["A", "B"])
  drawn.add_arrow(0, "rcv FIN", 0)
  drawn.add_arrow(0, each("rcv FIN\u{200b}", "rcv\u{a0}FIN", "rcv F\u{ad}IN"), 1)
  expect Problems.of(drawn, Table.of(drawn)).competing == [Spot { state: "A", event: "rcv FIN" }]
}
