import ./driver { Driver, down, escape, left, right, up }
import ./samples { build }

test "an arrow's condition and action are typed after its event" {
  states = ["CLOSED", "Opening/LISTEN", "Opening/SYN-RCVD"]
  var screen = Driver.new(build(states, ["CLOSED listen Opening", "Opening RST CLOSED"]))
  screen.press("\t\taSYN\t\tsend SYN+ACK")
  expect screen.shows("Condition") and screen.shows("Action")
  screen.press("\r\t")
  expect screen.shows("LISTEN ─ SYN / send SYN+ACK ─► SYN-RCVD")
  screen.press("\r\taRST\tpassive\r\x1b[Z\r")
  expect screen.diagram() == samples.opening()
  expect screen.shows("5 unanswered") and not screen.shows("competing")
}

test "each prompt begins at its event, with the other fields empty" {
  var screen = Driver.new(build(["A"]))
  screen.press("igo\tx\tlog\ristop\ty\riwait\r")
  expect screen.diagram() == build(["A"], ["A go [x] / log", "A stop [y]", "A wait"])
}

test "no arrow key leaves the event's field, whether or not there are events to recall" {
  var screen = Driver.new(each(build(["A"]), build(["A"], ["A stop"])))
  screen.press(
    each("i", "a") + each(up, down, left, right).repeat(each(1, 2, 4)) + "\x05\x15go\r\r"
  )
  expect screen.diagram().states[0].arrows.last().map(samples.wording) == "go"
}

test "a condition that's refused stays in the prompt, with the reason" {
  (typed, reason) = each(
    ("x or y", `the word "or"`),
    ("else", `the word "else"`),
    ("NOT x", `the word "NOT"`),
    ("not not x", `the word "not"`),
    ("x and", "A fact is missing"),
    ("[x]", "square brackets"),
    ("x and x", "names x twice"),
    ("x and not x", "names x twice"),
    ("f9", "at most 8"),
  )
  before = build(["A", "B"], ["B go [f1 and f2 and f3 and f4 and f5 and f6 and f7 and f8]"])
  var screen = Driver.new(before)
  screen.press(each("a", "i") + "go\t{typed}\tlog\r")
  expect screen.shows(reason) and screen.shows(typed) and screen.diagram() == before
  expect screen.app.mode is :naming(prompt)
    and prompt.typed == "go"
    and prompt.clauses == Clauses { condition: typed, action: "log" }

  screen.press("\x1b[Z\x15f1\r\r")
  expect screen.diagram().states[0].arrows.map(samples.wording) == ["go [f1] / log"]
}

test "a copy is refused when its target is chosen, and with an action it competes" {
  before = build(["A", "B"], ["A go B [x and y]"])
  var screen = Driver.new(before)
  screen.press("ago\ty and x\r\t\r")
  expect screen.shows("That arrow is already there.") and screen.diagram() == before
  screen.press(escape)
  screen.press("ago\ty and x\tlog\r\t\r")
  expect screen.shows("1 competing")
}
