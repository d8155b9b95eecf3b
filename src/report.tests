import ./samples { Step, build }

test "the export has the drawing, the table and the problems" {
  analyzed = Analysis.of(build(["Open/Idle", "Lost"], ["Open ping", "Lost go Open", "Lost go"]))
  expect export(analyzed) == "DRAWING\n\n{analyzed.drawing.text().trim_end()}\n\n" + """
    ● start state   ?2 two unanswered events   ✗ competing arrow

    TABLE

    State  Event  Result               Arrow from
    Idle   ping   ignored              Open
    Idle   go     ? unanswered
    Lost   ping   ? unanswered
    Lost   go     ✗ → Idle or ignored  Lost

    PROBLEMS

    Lost has competing arrows for go: → Open or ignored
    Lost is unreachable
    Idle doesn't answer go
    Lost doesn't answer ping

    """
  expect totals(analyzed.problems).map(total => total.text)
    == ["1 competing", "1 unreachable", "2 unanswered"]
}

test "an action is in its arrow's label, its entry and its problem" {
  printed = export(Analysis.of(build(["A", "B"], ["A go B / log", "A go", "B go / send ACK"])))
  expect printed.contains("─ ✗go / log ─") and printed.contains("│ go / send ACK: ignored │")
  expect printed.ends_with("""
    A      go     ✗ → B / log or ignored  A
    B      go     ignored / send ACK      B

    PROBLEMS

    A has competing arrows for go: → B / log or ignored

    """)
}

test "a finished diagram says that it has no problems" {
  expect export(Analysis.of(build(["A"], ["A go A"]))).ends_with("PROBLEMS\n\nNone\n")
}

test "the exported table has one line for each innermost state and event" (steps: List<Step>) {
  drawn = samples.after_steps(steps)
  lines =
    table_text(Analysis.of(drawn)).lines()[1..].map(line => line.words().list()[..2].join(" "))
  var expected = List<Text>()
  for at, state in drawn.states {
    if drawn.children(at).is_empty() {
      expected.append(drawn.events.map(event => "{state.name} {event}"))
    }
  }

  expect lines == expected
}
