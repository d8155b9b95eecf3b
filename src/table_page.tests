import ./driver { Driver, down, left, right }
import ./samples { build, link }

test "the table has every entry, and says which are inherited or unreachable" {
  var screen = Driver.new(link(), (100, 24))
  screen.press("2")
  expect screen.frame.text().lines()[1..6].map(line => line.trim_end()).join("\n") == """
                         open           close                  send           done
    Closed               → Idle         ? unanswered           ? unanswered   ? unanswered
    Idle                 ? unanswered   → Closed (from Open)   → Busy         ? unanswered
    Busy                 ? unanswered   ignored                ? unanswered   → Idle
    Lost (unreachable)   ? unanswered   ? unanswered           ? unanswered   ? unanswered
    """
}

test "a gap is filled from the table, and the entry is marked as changed" {
  var screen = Driver.new(link(), (100, 24))
  screen.press("2{right}i")
  expect screen.shows("*ignored") and screen.shows("10 unanswered")
  screen.press("{right}a")
  expect screen.shows("Closed ─ send ─► Closed") and screen.shows("╔ Open")
  screen.press("{down}\r")
  expect screen.shows("*→ Lost")
    and not screen.shows("*ignored")
    and not screen.shows("unreachable")
}

test "an event is added, renamed and deleted" {
  var screen = Driver.new(build(["A"]))
  screen.press("2")
  expect screen.shows("The table needs a state and an event.")
  screen.press("ego\restop\rrped\r")
  expect screen.diagram().events == ["go", "stopped"] and screen.shows("2 unanswered")
  screen.press("d")
  expect screen.diagram().events == ["go"] and screen.highlighted().contains("? unanswered")
}

test "Enter shows the box that an entry comes from" {
  var screen = Driver.new(link())
  screen.press("2{down}{right}\r")
  expect screen.app.page is :drawing and screen.highlighted().trim() == "Open"
}

test "a large table scrolls to keep the cursor in view" {
  var screen = Driver.new(samples.tcp(), (50, 12))
  screen.press("2" + down.repeat(20) + right.repeat(20))
  expect screen.shows("TIME-WAIT on timeout") and screen.highlighted().trim() == "→ CLOSED"
  screen.press("\x1b[5~\x1b[5~" + left.repeat(20))
  expect screen.shows("CLOSED on listen") and screen.highlighted().trim() == "→ LISTEN"
  expect screen.frame.text().lines()[screen.page_top()].ends_with("►")
}

test "a and i answer the entry's first unanswered case" {
  var screen = Driver.new(samples.half_answered())
  screen.press("2a")
  expect screen.shows("A ─ go [z and y and x] ─► A")
  screen.press("\t\r")
  expect screen.diagram().states[0].arrows.last()?.target == :state("B")
  screen.press("ii")
  expect screen.diagram().states[0].arrows[2..].map(samples.wording)
    == ["go [z and y and x]", "go [z and not y]", "go"]
}

test "a drag can leave a case unanswered, and i then ignores just that case" {
  var screen = Driver.new(samples.opening())
  screen.press("\t\t\tmt")
  expect screen.shows("changes 1 entry")
    and screen.shows("SYN-RCVD on RST: [not passive] ? unanswered, was")
  screen.press("\r")
  expect screen.shows("1 entry changed") and screen.shows("SYN-RCVD on RST: ")
  expect screen.shows("SYN-RCVD ?3") and screen.shows("6 unanswered")
  screen.press("3")
  expect screen.shows("SYN-RCVD doesn't answer RST [not passive]")
  screen.press("2{right}i1")
  expect screen.shows("RST [not passive]: ignored") and screen.shows("5 unanswered")
  expect not screen.shows("competing")
}
