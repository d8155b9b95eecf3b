import ./generated { Step }
import ./readback { export_of, table_lines }
import ./samples { build }

test "the export has the drawing, the table and the problems" {
  analyzed = Analysis.of(build(["Open/Idle", "Lost"], ["Open ping", "Lost go Open", "Lost go"]))
  expect export(analyzed) == "DRAWING\n\n{analyzed.drawing.text().trim_end()}\n\n" + """
    ● start state   ?2 two unanswered events   ✗ competing arrow

    TABLE

    State  Event  Result               Arrow from
    Idle   ping   ignored              Open
    Idle   go     ? unanswered
    Lost   ping   ? unanswered
    Lost   go     ✗ → Idle or ignored  Lost

    PROBLEMS

    Lost has competing arrows for go: → Open or ignored
    Lost is unreachable
    Idle doesn't answer go
    Lost doesn't answer ping

    """
  expect totals(analyzed.problems).map(total => total.text)
    == ["1 competing", "1 unreachable", "2 unanswered"]
}

test "an action is in its arrow's label, its entry and its problem" {
  printed = export_of(build(["A", "B"], ["A go B / log", "A go", "B go / send ACK"]))
  expect printed.contains("─ ✗go / log ─") and printed.contains("│ go / send ACK: ignored │")
  expect printed.ends_with("""
    A      go     ✗ → B / log or ignored  A
    B      go     ignored / send ACK      B

    PROBLEMS

    A has competing arrows for go: → B / log or ignored

    """)
}

fn problem_lines(analyzed: Analysis) -> List<Text> {
  findings(analyzed).map(finding => finding.phrase.text)
}

test "where an inner condition fails, an outer arrow applies" {
  analyzed = Analysis.of(samples.opening())
  picture = analyzed.drawing.text()
  expect picture.contains(" SYN / send SYN+ACK ") and picture.contains(" RST [passive] ")
  expect totals(analyzed.problems).map(total => total.text) == ["5 unanswered"]
  for line in [
    "LISTEN    SYN                → SYN-RCVD / send SYN+ACK  LISTEN",
    "SYN-RCVD  RST [passive]      → LISTEN                   SYN-RCVD",
    "SYN-RCVD  RST [not passive]  → CLOSED                   Opening",
  ] {
    expect export(analyzed).lines().has(line)
  }
}

test "only the arrows that can apply together compete, and only in the cases where they do" {
  analyzed = Analysis.of(samples.overlapping())
  picture = analyzed.drawing.text()
  expect picture.contains(" ✗go [x] ") and picture.contains(" ✗go [y] / log\n")
  expect picture.contains(" go [not x and not y]: ignored") and picture.count("✗") == 2
  expect problem_lines(analyzed)[0] == "A has competing arrows for go: [x] → B or [y] → C / log"
  expect table_lines(analyzed.diagram, "A |") == [
    "A | go [x and y] | ✗ → B or → C / log | A",
    "A | go [x and not y] | → B | A",
    "A | go [not x and y] | → C / log | A",
    "A | go [not x and not y] | ignored | A",
  ]
}

test "an entry's unanswered cases are one problem" {
  analyzed = Analysis.of(samples.half_answered())
  expect analyzed.drawing.text().contains("● A ?1 ")
  expect problem_lines(analyzed)
    == ["A doesn't answer go [z and y and x] or [z and not y]", "B doesn't answer go"]
  expect table_lines(analyzed.diagram, "A |") == [
    "A | go [z and y and x] | ? unanswered",
    "A | go [z and y and not x] | → B | A",
    "A | go [z and not y] | ? unanswered",
    "A | go [not z] | ignored / send ACK | A",
  ]
}

test "arrows that give one answer make one case, and an arrow that's left no case reaches nothing" {
  analyzed = Analysis.of(samples.fully_overridden())
  expect table_lines(analyzed.diagram, "A |") == ["A | go | → B | A"]
  expect analyzed.problems.competing.is_empty() and analyzed.problems.unreachable.keys() == ["C"]
}

test "a finished diagram says that it has no problems" {
  expect export_of(build(["A"], ["A go A"])).ends_with("PROBLEMS\n\nNone\n")
}

test "the exported table has one line for each case of each innermost state and event" (
  steps: List<Step>,
) {
  drawn = generated.after_steps(steps)
  lines = table_text(Analysis.of(drawn))
    .lines()[1..]
    .map(
      line => line.split_text("  ")
        .filter(cell => cell != "")[..2]
        .map(cell => cell.trim())
        .join(" ")
    )
  var expected = List<Text>()
  for at, state in drawn.states {
    if not drawn.children(at).is_empty() { continue }
    for event in drawn.events {
      cases = readback.entry_at(drawn, at, event).cases
      for case in cases {
        expected.push(
          "{state.name} {event}" + if cases.size > 1 { " [{case.condition.text()}]" } else { "" }
        )
      }
    }
  }

  expect lines == expected
}

const tcp_export: [u8] = embed "../examples/tcp.txt"

test "the TCP example prints as examples/tcp.txt" {
  expect export_of(samples.tcp_example()).bytes == tcp_export
}
