import ./driver { Driver, down, left, right }
import ./samples { build, link }

test "the table has every entry, and says which are inherited or unreachable" {
  var screen = Driver.new(link(), (100, 24))
  screen.press("2")
  expect screen.frame.text().lines()[1..6].map(line => line.trim_end()).join("\n") == """
                         open           close                  send           done
    Closed               → Idle         ? unanswered           ? unanswered   ? unanswered
    Idle                 ? unanswered   → Closed (from Open)   → Busy         ? unanswered
    Busy                 ? unanswered   ignored                ? unanswered   → Idle
    Lost (unreachable)   ? unanswered   ? unanswered           ? unanswered   ? unanswered
    """
}

test "a gap is filled from the table, and the entry is marked as changed" {
  var screen = Driver.new(link(), (100, 24))
  screen.press("2{right}i")
  expect screen.shows("*ignored") and screen.shows("10 unanswered")
  screen.press("{right}a")
  expect screen.shows("Closed ─ send ─► Closed") and screen.shows("╔ Open")
  screen.press("{down}\r")
  expect screen.shows("*→ Lost")
    and not screen.shows("*ignored")
    and not screen.shows("unreachable")
}

test "an event is added, renamed and deleted" {
  var screen = Driver.new(build(["A"]))
  screen.press("2")
  expect screen.shows("The table needs a state and an event.")
  screen.press("ego\restop\rrped\r")
  expect screen.diagram().events == ["go", "stopped"] and screen.shows("2 unanswered")
  screen.press("d")
  expect screen.diagram().events == ["go"] and screen.highlighted().contains("? unanswered")
}

test "Enter shows the box that an entry comes from" {
  var screen = Driver.new(link())
  screen.press("2{down}{right}\r")
  expect screen.app.page is :drawing and screen.highlighted().trim() == "Open"
}

test "a large table scrolls to keep the cursor in view" {
  var screen = Driver.new(samples.tcp(), (50, 12))
  screen.press("2" + down.repeat(20) + right.repeat(20))
  expect screen.shows("TIME-WAIT on timeout") and screen.highlighted().trim() == "→ CLOSED"
  screen.press("\x1b[5~\x1b[5~" + left.repeat(20))
  expect screen.shows("CLOSED on listen") and screen.highlighted().trim() == "→ LISTEN"
  expect screen.frame.text().lines()[screen.page_top()].ends_with("►")
}
