import ./driver { Driver, down, right }
import ./samples { link }

test "the drawing is shown with its problems, and the selected state's answers" {
  var screen = Driver.new(link())
  expect screen.shows("● Closed ?3 ├─ open ─") and screen.shows("1 unreachable  11 unanswered")
  expect screen.highlighted().contains("● Closed") and screen.shows("open → Idle")
  screen.press("\t\t")
  expect screen.shows("Open / Idle") and screen.shows("close → Closed (from Open)")
}

test "the arrow keys and Tab select a box" {
  var screen = Driver.new(link())
  screen.press(down)
  expect screen.highlighted().contains("Lost")
  screen.press("\t{right}")
  expect screen.highlighted().contains("Open")
  screen.press("\x1b[Z\x1b[Z")
  expect screen.highlighted().contains("Lost")
}

test "the window follows the selection, and can be scrolled away from it" {
  var screen = Driver.new(samples.tcp())
  for state in screen.diagram().states {
    expect screen.highlighted().contains(state.name)
    screen.press("\t")
  }

  screen.press("j".repeat(30))
  expect not screen.shows("● CLOSED") and screen.shows("CLOSING")
}
