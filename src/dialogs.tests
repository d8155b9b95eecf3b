import ./driver { Driver, backspace, ctrl_e, ctrl_u, down, escape, left, right, shift_tab, up }
import ./readback { export_of, paths, table_lines }
import ./samples { build, link }
import ./slow_checks

test "an arrow's condition and action are typed after its event" {
  states = ["CLOSED", "Opening/LISTEN", "Opening/SYN-RCVD"]
  var screen = Driver.new(build(states, ["CLOSED listen Opening", "Opening RST CLOSED"]))
  screen.press("\t\taSYN\t\tsend SYN+ACK")
  expect screen.shows("Condition") and screen.shows("Action")
  screen.press("\r\t")
  expect screen.shows("LISTEN ─ SYN / send SYN+ACK ─► SYN-RCVD")
  screen.press("\r\taRST\tpassive\r{shift_tab}\r")
  expect screen.diagram() == samples.opening()
  expect screen.shows("5 unanswered") and not screen.shows("competing")
}

test "each prompt has its own title, and only the fields that it needs" {
  (keys, title) = each(
    ("n", "New state"),
    ("N", "New state inside A"),
    ("r", "Rename A"),
    ("a", "Event for an arrow from A"),
    ("i", "Event that A ignores"),
    ("c\r", "Change A on go ignored"),
    ("2e", "New event"),
    ("2r", "Rename the event go"),
  )
  var screen = Driver.new(build(["A"], ["A go"]))
  screen.press(keys)
  expect screen.has_title(title)
  for field in ["Condition", "Action"] { expect screen.shows(field) == (keys is "a" | "i" | "c\r") }
  expect screen.shows("↑↓ go") == (keys is "a" | "i")
}

test "each prompt begins at its event, with the other fields empty" {
  var screen = Driver.new(build(["A"]))
  screen.press("igo\tx\tlog\ristop\ty\riwait\r")
  expect screen.diagram() == build(["A"], ["A go [x] / log", "A stop [y]", "A wait"])
}

test "no arrow key leaves the event's field, whether or not there are events to recall" {
  var screen = Driver.new(each(build(["A"]), build(["A"], ["A stop"])))
  screen.press(
    each("i", "a") + each(up, down, left, right).repeat(each(1, 2, 4)) + "{ctrl_e}{ctrl_u}go\r\r"
  )
  expect screen.diagram().states[0].arrows.last().map(slow_checks.plain_label) == "go"
}

test "Up recalls an event, and a competing arrow is reported at once" {
  var screen = Driver.new(build(["A", "B"], ["A go B"]))
  screen.press("i{up}\r")
  expect screen.shows("1 competing") and screen.shows("✗go: ignored")
  screen.press("x\r")
  expect screen.diagram() == build(["A", "B"], ["A go"]) and not screen.shows("competing")
}

test "a name that's refused stays in the prompt" {
  var screen = Driver.new(link())
  screen.press("nIdle\r")
  expect screen.shows("There's already a state named Idle.")
  screen.press("2\r")
  expect paths(screen.diagram()).last() == "Idle2"
}

test "Esc cancels, and letters in a prompt aren't commands" {
  var screen = Driver.new(link())
  screen.press(each("nqdu", "rx", "ago\r\tdq", "x") + escape)
  expect screen.diagram() == link()
    and screen.app.mode is :browsing
    and not screen.session.has_quit()
}

test "a condition that's refused stays in the prompt, with the reason" {
  (typed, reason) = each(
    ("x or y", `the word "or"`),
    ("else", `the word "else"`),
    ("NOT x", `the word "NOT"`),
    ("not not x", `the word "not"`),
    ("x and", "A fact is missing"),
    ("[x]", "square brackets"),
    ("x and x", "names x twice"),
    ("x and not x", "names x twice"),
    ("f9", "at most 8"),
  )
  before = build(["A", "B"], ["B go [f1 and f2 and f3 and f4 and f5 and f6 and f7 and f8]"])
  var screen = Driver.new(before)
  screen.press(each("a", "i") + "go\t{typed}\tlog\r")
  expect screen.shows(reason) and screen.shows(typed) and screen.diagram() == before
  expect screen.app.mode is :naming(prompt)
    and prompt.typed == "go"
    and prompt.clauses == Clauses { condition: typed, action: "log" }

  screen.press("{shift_tab}{ctrl_u}f1\r\r")
  expect screen.diagram().states[0].arrows.map(slow_checks.plain_label) == ["go [f1] / log"]
}

test "brackets that would group facts are refused in each prompt, which keeps what was typed" {
  typed = each("not (x and y)", "(x and y)", "x) > (y")
  before = build(["A"], ["A stop"])
  var screen = Driver.new(before)
  screen.press(each("ago\t", "igo\t", "c\r") + "{typed}\r")
  expect screen.shows("Brackets can't group facts.") and screen.shows(typed)
  expect screen.app.mode is :naming(prompt) and prompt.clauses.condition == typed
  expect screen.diagram() == before
}

test "round brackets that pair up are part of a fact's name" {
  typed = "len(data) > 0 and not-ready"
  var screen = Driver.new(build(["A"], ["A stop"]))
  screen.press(each("ago\t{typed}\r\r", "igo\t{typed}\r", "c\r{typed}\r"))
  expect screen.diagram().states[0].arrows.last()?.condition.facts()
    == ["len(data) > 0", "not-ready"]
}

test "a copy is refused when its target is chosen, and with an action it competes" {
  before = build(["A", "B"], ["A go B [x and y]"])
  var screen = Driver.new(before)
  screen.press("ago\ty and x\r\t\r")
  expect screen.shows("That arrow is already there.") and screen.diagram() == before
  screen.press(escape)
  screen.press("ago\ty and x\tlog\r\t\r")
  expect screen.shows("1 competing")
}

test "c reorders a condition without changing an entry, and a new action changes one" {
  var screen = Driver.new(samples.half_answered())
  before = export_of(screen.diagram())
  screen.press("c{down}\r")
  expect screen.shows("Change A on go → B")
  screen.press("{ctrl_u}not x and y and z\r")
  reordered: List<Text> = [
    "A | go [z and x] | ? unanswered",
    "A | go [z and not x and y] | → B | A",
    "A | go [z and not x and not y] | ? unanswered",
    "A | go [not z] | ignored / send ACK | A",
  ]
  expect screen.app.editor.changes.value.is_empty()
    and table_lines(screen.diagram(), "A |") == reordered

  screen.press("c\r\t{backspace.repeat(3)}RST\r")
  expect screen.shows("1 entry changed")
  expect table_lines(screen.diagram(), "A |") == reordered.map(line => line.replace("ACK", "RST"))
  screen.press("uu")
  expect export_of(screen.diagram()) == before
}

test "narrowing a condition lets an outer arrow through" {
  var screen = Driver.new(samples.fully_overridden())
  expect screen.shows("1 unreachable")
  screen.press("\tc\r and y\r")
  expect not screen.shows("unreachable")
  expect table_lines(screen.diagram(), "A |")
    == ["A | go [x and y] | → B | A", "A | go [x and not y] | → C | P", "A | go [not x] | → B | A"]
}

test "c changes both parts in one edit, and makes none if it's refused, canceled or left as it is" {
  var screen = Driver.new(samples.overlapping())
  screen.press("c\r or y\r")
  expect screen.shows(`the word "or"`) and screen.shows("x or y")
  screen.press(escape)
  screen.press("c\r\ru")
  expect screen.shows("Nothing to undo.")
  screen.press("c{down}\r{ctrl_u}\t{ctrl_u}\r")
  expect screen.diagram().states[0].arrows[1] == diagram.Arrow { event: "go", target: :state("C") }
  screen.press("u\tc")
  expect screen.diagram() == samples.overlapping() and screen.shows("No arrow leaves B.")
}

test "the list of arrows shows how long labels differ" {
  long = "the peer has sent a window update and the retransmission queue is empty and"
  var screen = Driver.new(build(["A", "B"], ["A go B [{long} early]", "A go A [{long} late]"]))
  screen.press(each("c", "x"))
  expect screen.shows("early] → B") and screen.shows("late] → A")
}

test "a label that's taller than the list of arrows can be read to its end" {
  long = "send ACK, ".repeat(100)
  drawn = build(["A", "B"], ["A go B / {long}early", "A go A / {long}late"])
  var screen = Driver.new(drawn, each((80, 24), (40, 9)))
  screen.press("x")
  for ending in ["early", "late"] {
    for _ in 0..40 {
      if not screen.highlighted().contains(ending) { screen.press(down) }
    }

    expect screen.highlighted().contains(ending)
  }

  screen.press("\r")
  expect screen.diagram().states[0].arrows == drawn.states[0].arrows[..1]
}
