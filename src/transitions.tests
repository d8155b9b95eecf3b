import ./entries { Answer }
import ./readback
import ./samples { build, going_to, ignoring, link }

fn entry(drawn: Diagram, state: Str, event: Str) -> Answer {
  [only] =
    readback.entry_at(drawn, drawn.position(state), event).cases else panic("the entry is split")
  only.answer
}

test "the table has a row for each innermost state, and a column for each event" {
  built = Table.of(link())
  expect built.rows.map(row => row.state) == ["Closed", "Idle", "Busy", "Lost"]
  expect built.events == ["open", "close", "send", "done"]
  expect built.rows[1].entries
    == [
      Answer.unanswered,
      :answered("Open", going_to("Closed")),
      :answered("Idle", going_to("Busy")),
      :unanswered,
    ].map(answer => Entry.whole(answer))
  expect Table.of(Diagram.new()).rows.is_empty()
}

test "the innermost arrow wins, through any number of levels" {
  drawn = build(["A/B/C/D", "A/E", "X", "Y"], ["A go X", "B go Y", "A stop X", "D stop"])
  expect entry(drawn, "D", "go") == :answered("B", going_to("Y"))
  expect entry(drawn, "E", "go") == :answered("A", going_to("X"))
  expect entry(drawn, "D", "stop") == :answered("D", ignoring)
  expect entry(drawn, "X", "go") == :unanswered
}

test "an arrow to an outer box leads to its start state, even from inside" {
  drawn = build(["A/B/C", "A/D", "X"], ["X go A", "D go A"])
  expect entry(drawn, "X", "go") == :answered("X", going_to("C"))
  expect entry(drawn, "D", "go") == :answered("D", going_to("C"))
}

test "competing arrows are both named, and an outer arrow doesn't settle them" {
  drawn = build(["A/B/C", "A/B/D", "X"], ["A go X", "B go X", "B go", "D go C"])
  expect entry(drawn, "C", "go") == :competing("B", [going_to("X"), ignoring])
  expect entry(drawn, "D", "go") == :answered("D", going_to("C"))
}
