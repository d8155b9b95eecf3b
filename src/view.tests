import ./driver { Driver, escape }
import ./samples { link }

test "? lists the keys, and closing the list doesn't quit" {
  var screen = Driver.new(link())
  screen.press("?")
  expect screen.shows("d  delete it, with its contents") and screen.shows("✗ competing arrow")
  screen.press(each("q", escape))
  expect not screen.shows("Keys") and not screen.session.has_quit()
}

test "no keys break the screen, and all that they did can be undone" (
  choices: List<u8>,
  columns: u8,
  rows: u8,
) {
  var screen = Driver.new(link(), (Int(columns), rows % 50))
  for choice in choices.first_items(60) {
    events = screen.session.active_events().filter(event => event is not :key(:char('q'), _))
    screen.session.send_event(events[choice % events.size])
    screen.press("")
    expect (screen.app.editor.selected is none) == screen.diagram().states.is_empty()
  }

  expect screen.diagram_with_all_undone() == link()
}

const page_names = ["1 Drawing", "2 Table", "3 Problems", "4 Changes"]

test "the top is whole at 80 columns with all three kinds of problem" {
  var screen = Driver.new(samples.troubled())
  screen.app.title = "h.json"
  screen.press(each("1", "2", "3", "4"))
  for text in page_names { expect screen.shows(text) }
  for text in ["h.json", "1 competing", "1 unreachable", "2 unanswered"] {
    expect screen.shows(text)
  }
}
