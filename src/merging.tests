// Merging two events from the table, by the keys.
import ./diagram { Diagram }
import ./driver { Driver, ctrl_u, down, escape, left, right }
import ./geometry { Point }
import ./readback { export_of, table_lines }
import ./report
import ./samples { build }

fn two_resets() -> Diagram { build(["A", "B", "C"], ["A rst B", "B go C", "C RST A"]) }

const merged_resets: List<Text> = [
  "A | go | ? unanswered",
  "A | RST | → B | A",
  "B | go | → C | B",
  "B | RST | ? unanswered",
  "C | go | ? unanswered",
  "C | RST | → A | C",
]

const changed_resets: List<Text> = ["A on RST", "A on rst", "B on rst", "C on rst"]

// Returns the keys that give the event at the cursor this name.
fn renaming(name: Str) -> Text { "r{ctrl_u}{name}\r" }

fn after_merging_resets() -> Driver {
  var screen = Driver.new(two_resets())
  screen.press("2" + renaming("RST"))
  screen
}

fn entries_of(screen: Driver) -> List<Text> {
  table_lines(screen.diagram(), "").filter(line => line != "" and not line.starts_with("State |"))
}

fn changed(screen: Driver) -> List<Text> {
  screen.app.editor.changes.value.map(change => "{change.state} on {change.event}")
}

test "renaming an event to another's name merges the two" {
  var screen = Driver.new(two_resets())
  expect screen.shows("6 unanswered")
  screen.press("2" + renaming("RST"))
  expect screen.shows("Merged rst into RST; u undoes that.")
  expect screen.app.table_cursor() == Point { x: 1, y: 0 } and screen.highlighted().trim() == "→ B"
  expect screen.shows("4 entries changed") and changed(screen) == changed_resets
  expect screen.shows("A on rst: not in the table, was → B")
  expect screen.shows("3 unanswered") and entries_of(screen) == merged_resets
  expect screen.app.editor.current.drawing.text().contains("A ?1 ├─ RST ─────►│ B")
}

test "one undo brings both events back, and it and the redo list the same entries" {
  var screen = after_merging_resets()
  screen.press("u")
  expect screen.shows("4 entries changed") and changed(screen).sorted() == changed_resets
  expect export_of(screen.diagram()) == export_of(two_resets())
  expect screen.diagram().events == ["rst", "go", "RST"]
  screen.press("U")
  expect screen.shows("4 entries changed") and changed(screen) == changed_resets
  expect entries_of(screen) == merged_resets
}

test "the cursor stays in its row, on the merged column" {
  (from, into) = (each(0..4), each(0..4))
  if from == into { return }

  var screen = Driver.new(build(["A", "B"], ["A e0", "A e1", "A e2", "A e3"]))
  screen.press("2{down}" + right.repeat(from) + renaming("e{into}"))
  cursor = screen.app.table_cursor() else panic("the table has entries")
  expect cursor.y == 1 and screen.diagram().events[cursor.x] == "e{into}"
}

test "a merged arrow from an outer box takes the cases that an inner one leaves" {
  var screen =
    Driver.new(build(["P/A", "P/B", "C"], ["P reset C / flush", "A RST B [passive]", "C reset"]))
  screen.press("2" + renaming("RST"))
  expect screen.shows("6 entries changed") and screen.shows("no problems")
  expect entries_of(screen) == [
    "A | RST [passive] | → B | A",
    "A | RST [not passive] | → C / flush | P",
    "B | RST | → C / flush | P",
    "C | RST | ignored | C",
  ]
  screen.press("1")
  expect screen.shows("RST: ignored")
}

test "arrows that compete after a merge are named oldest first" {
  var screen = Driver.new(build(["A", "B", "C"], ["A stop C [y]", "A go B [x]"]))
  screen.press("2" + renaming("go") + "1")
  expect screen.shows("✗go [y]") and screen.shows("✗go [x]")
  expect report.findings(screen.app.editor.current.value)[0].phrase.text
    == "A has competing arrows for go: [y] → C or [x] → B"
  expect table_lines(screen.diagram(), "A |") == [
    "A | go [y and x] | ✗ → C or → B | A",
    "A | go [y and not x] | → C | A",
    "A | go [not y and x] | → B | A",
    "A | go [not y and not x] | ? unanswered",
  ]
}

test "the name is cleaned, and an event with no arrows can be merged" {
  var screen = after_merging_resets()
  screen.press("espare\r" + renaming(" go "))
  expect screen.shows("Merged spare into go; u undoes that.")
  expect changed(screen) == ["A on spare", "B on spare", "C on spare"]
  expect entries_of(screen) == merged_resets
}

test "an event's own name makes no edit, and a free one is a plain rename" {
  var screen = after_merging_resets()
  screen.press(left + renaming("go"))
  expect screen.app.mode is :browsing and not screen.shows("Merged")
  screen.press("u")
  expect screen.diagram() == two_resets()
  screen.press("U" + renaming("Rst"))
  expect screen.diagram().events == ["Rst", "RST"]
  expect changed(screen).is_empty() and not screen.shows("Merged")
}

test "a new event or a state can't have a name that's taken" {
  (keys, reason) = each(
    ("eRST\r", "There's already an event named RST."),
    ("1" + renaming("B"), "There's already a state named B."),
  )
  var screen = after_merging_resets()
  screen.press(keys)
  expect screen.shows(reason) and screen.app.mode is :naming(_)
  expect entries_of(screen) == merged_resets
}

test "a rename that's refused keeps its prompt open, and changes nothing" {
  (typed, reason) = each(("RST", "at most 8"), (" ", "visible text"))
  before = build(
    ["A", "B"],
    ["A rst [f1 and f2 and f3 and f4 and f5]", "A go", "B RST [f6 and f7 and f8 and f9]"],
  )
  var screen = Driver.new(before)
  screen.press("2" + renaming(typed))
  expect screen.shows(reason) and not screen.shows("Merged")
  expect screen.app.mode is :naming(prompt) and prompt.typed == typed
  expect screen.diagram() == before and screen.app.table_cursor() == Point { x: 0, y: 0 }
  screen.press(escape)
  screen.press("u")
  expect screen.shows("Nothing to undo.")
}

test "an arrow that both events had doesn't compete with itself, and undo brings back both" {
  before = build(["A", "B"], ["A rst B", "A RST B", "B RST A"])
  var screen = Driver.new(before)
  screen.press("2" + renaming("RST"))
  expect screen.shows("no problems") and changed(screen) == ["A on rst", "B on rst"]
  expect entries_of(screen) == ["A | RST | → B | A", "B | RST | → A | B"]
  screen.press("u")
  expect screen.diagram() == before
}
