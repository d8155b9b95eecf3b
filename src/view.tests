import ./diagram { Diagram }
import ./driver { Driver, escape }
import ./samples { link }

test "? lists the keys, and closing the list doesn't quit" {
  var screen = Driver.new(link())
  screen.press("?")
  expect screen.shows("d  delete it, with its contents") and screen.shows("✗ competing arrow")
  screen.press(each("q", escape))
  expect not screen.shows("Keys") and not screen.session.has_quit()
}

test "no keys break the screen, and all that they did can be undone" (
  choices: List<u8>,
  columns: u8,
  rows: u8,
) {
  var screen = Driver.new(link(), (Int(columns), rows % 50))
  for choice in choices.first_items(60) {
    events = screen.session.active_events().filter(event => event is not :key(:char('q'), _))
    screen.session.send_event(events[choice % events.size])
    screen.press("")
    expect (screen.app.editor.selected is none) == screen.diagram().states.is_empty()
  }

  expect screen.diagram_with_all_undone() == link()
}

const page_names = ["1 Drawing", "2 Table", "3 Problems", "4 Changes"]

test "the top is whole at 80 columns with all three kinds of problem" {
  var screen = Driver.new(samples.troubled())
  screen.app.title = "h.json"
  screen.press(each("1", "2", "3", "4"))
  for text in page_names { expect screen.shows(text) }
  for text in ["h.json", "1 competing", "1 unreachable", "2 unanswered"] {
    expect screen.shows(text)
  }
}

type Columns = Int where 80 <= it <= 160
type Extra = Int where 0 <= it <= 40
type Letter = narrow | wide
type FileName = List<Letter> where 1 <= it.size <= 40

test "from 80 columns up, the top has the pages, the totals and a short file name, all whole" (
  columns: Columns,
  letters: FileName,
  folders: Extra,
  states: Extra,
  events: Extra,
  page: Page,
) {
  var drawn = each(samples.troubled(), samples.build([]))
  for number in 0..states { _ = drawn.add_state("S{number}", none) }
  for number in 0..events { drawn.add_event("e{number}") }
  name = letters.map(letter => if letter is :wide { "待" } else { "z" }).join("")
  expect_whole_top(drawn, columns, "dir/".repeat(folders), name, page)
}

test "the widest short file name is whole too" {
  expect_whole_top(samples.troubled(), 80, each("", "dir/"), "待".repeat(20), :drawing)
}

fn expect_whole_top(drawn: Diagram, columns: Int, folder: Str, name: Str, page: Page) {
  var screen = Driver.new(drawn, (columns, 24))
  screen.app.title = folder + name
  screen.press("{page.key}")
  top = screen.frame.text().lines()[..2].join("\n")
  for text in page_names { expect top.contains(text) }
  expect name.char_count() > 20 or top.contains(name)

  found = screen.app.editor.current.problems
  totals = [
    (found.competing.size, "competing"),
    (found.unreachable.size, "unreachable"),
    (found.unanswered.size, "unanswered"),
  ]
  for (count, word) in totals { expect top.contains("{count} {word}") == (count > 0) }
  expect top.contains("no problems") == totals.all(((count, _)) => count == 0)
}
