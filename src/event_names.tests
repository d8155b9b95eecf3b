// The prompts refuse an event's name that reads like a label, with a condition or an action.
import ./diagram { Diagram }
import ./driver { Driver, ctrl_u, right }
import ./file_format
import ./readback { table_lines }
import ./report
import ./samples { build }
import ./wording

const reason = "Conditions and actions have their own fields."

// The keys that open each prompt for an event's name, and leave it empty.
const prompts: List<Text> = ["a", "i", "2e", "2r{ctrl_u}"]

fn one_arrow() -> Diagram { build(["A", "B", "C"], ["A go B [x]"]) }

test "a label is refused as an event's name, and stays in the prompt" {
  typed = each("go [x]", "go[x]", "go / log")
  var screen = Driver.new(one_arrow())
  screen.press(each(prompts) + typed + "\r")
  expect screen.app.mode is :naming(prompt) and prompt.typed == typed
  expect screen.shows(reason) and screen.diagram() == one_arrow()
}

test "an event may have a slash or round brackets, and a state may have square ones" {
  typed = each("SYN/ACK", "recv(data)")
  var screen = Driver.new(one_arrow())
  screen.press(each(prompts) + typed + "\r\r")
  expect screen.diagram().events.has(typed)
  screen.press("1nWait [2]\r")
  expect screen.diagram().find("Wait [2]") is not none
}

fn file_with_label_as_event() -> Diagram {
  file_format.decode("""
    \{"events": ["go", "go [x]"],
     "states": [\{"name": "A", "column": 0, "row": 0}, \{"name": "B", "column": 1, "row": 0},
                \{"name": "C", "column": 0, "row": 1}],
     "arrows": [\{"from": "A", "event": "go", "condition": "x", "to": "B"},
                \{"from": "A", "event": "go [x]", "to": "C"}]}
    """)
}

test "a file's event with such a name can be used, renamed and merged" {
  expect table_lines(file_with_label_as_event(), "A |")
    == ["A | go [x] | → B | A", "A | go [not x] | ? unanswered", "A | go [x] | → C | A"]

  var screen = Driver.new(file_with_label_as_event())
  screen.press("\tigo [x]\r")
  expect screen.diagram().states[1].arrows.map(arrow => arrow.event) == ["go [x]"]
  screen.press("2{right}r{ctrl_u}went\r")
  expect screen.diagram().events == ["go", "went"]
  screen.press("ur{ctrl_u}go\r")
  expect report.findings(screen.app.editor.current.value)[0].phrase.text
    == "A has competing arrows for go: [x] → B or → C"
}

const parts: List<Text> = [" [x]", "[", "]", "(x)", "/", " /", " ", "\u{3000}", "\u{200b}"]

type Choices = List<u8> where it.size <= 5

test "a prompt makes an event just when its name can't be taken for a label" (choices: Choices) {
  typed = "go" + choices.map(choice => parts[choice % parts.size]).join("") + each("", " log")
  name = typed.replace("\u{3000}", " ").replace("\u{200b}", "").trim()
  is_label = name.has('[') or name.has(']') or name.contains(" / ")

  var screen = Driver.new(one_arrow())
  screen.press(each(prompts) + typed + "\r\r")
  expect screen.diagram().events.has(name) == not is_label
  expect screen.shows(reason) == is_label

  // No two lines of the table seem to be about one case.
  grid = screen.app.editor.current.grid
  var cases = List<Text>()
  for column, entry in grid.rows[0].entries {
    cases.append(
      entry.cases.map(case => wording.with_condition(grid.events[column], case.condition))
    )
  }

  expect Set.of(cases).size == cases.size
}
