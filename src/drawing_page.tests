import ./driver { Driver, ctrl_u, down, escape, right, shift_tab }
import ./generated
import ./readback { export_of, paths }
import ./samples { build, link }

test "the drawing is shown with its problems, and the selected state's answers" {
  var screen = Driver.new(link())
  expect screen.shows("● Closed ?3 ├─ open ─") and screen.shows("1 unreachable  11 unanswered")
  expect screen.highlighted().contains("● Closed") and screen.shows("open → Idle")
  screen.press("\t\t")
  expect screen.shows("Open / Idle") and screen.shows("close → Closed (from Open)")
}

test "the arrow keys and Tab select a box" {
  var screen = Driver.new(link())
  screen.press(down)
  expect screen.highlighted().contains("Lost")
  screen.press("\t{right}")
  expect screen.highlighted().contains("Open")
  screen.press("{shift_tab}{shift_tab}")
  expect screen.highlighted().contains("Lost")
}

test "the window follows the selection, and can be scrolled away from it" {
  var screen = Driver.new(samples.tcp())
  for state in screen.diagram().states {
    expect screen.highlighted().contains(state.name)
    screen.press("\t")
  }

  screen.press("j".repeat(30))
  expect not screen.shows("● CLOSED") and screen.shows("CLOSING")
  expect screen.frame.text().lines()[16].ends_with("more: h← k↑ l→")
}

test "the scroll hint doesn't hide a label in the last row" {
  var drawn = build(["A", "B", "C"], ["A go C", "C retry A"])
  drawn.slide(2, 2, -1)
  var screen = Driver.new(drawn, (40, 12))
  expect screen.app.editor.current.drawing.text().lines().last()?.contains("retry") == true
  screen.press("j".repeat(9) + "l".repeat(9))
  expect screen.shows("retry")
}

type Columns = Int where 30 <= it <= 80
type Rows = Int where 10 <= it <= 24
type FewSteps = List<generated.Step> where it.size <= 8

test "every character of the drawing can be scrolled into sight" (
  steps: FewSteps,
  columns: Columns,
  rows: Rows,
) {
  var screen = Driver.new(generated.after_steps(steps), (columns, rows))
  shown = copy screen.app.editor.current.drawing
  var unseen = shown.text().lines().map(line => line.char_list())

  // Sweep from the top left, and blank out whatever is on the screen where it should be.
  screen.press("k".repeat(unseen.size))
  for _ in 0..=unseen.size / 3 {
    screen.press("h".repeat(shown.page.right / 8))
    for _ in 0..=shown.page.right / 8 {
      (left, top) = (screen.app.origin.x - shown.page.left, screen.app.origin.y - shown.page.top)
      for y, line in screen.frame.text().lines()[screen.page_top()..] {
        if top + y >= unseen.size { break }
        for x, char in line.char_list() {
          if unseen[top + y].get(left + x) == char { unseen[top + y][left + x] = ' ' }
        }
      }

      screen.press("l")
    }

    screen.press("j")
  }

  expect unseen.all(line => line.all(char => char == ' '))
}

test "a diagram is drawn from nothing, by keys" {
  var screen = Driver.new(build([]))
  screen.press("nClosed\rnOpen\rNIdle\rnBusy\r")
  screen.press("adone\r{shift_tab}\r")
  screen.press("iping\r")
  screen.press("\taopen\r{right}\r")
  expect screen.diagram() == build(
    ["Closed", "Open/Idle", "Open/Busy"],
    ["Busy done Idle", "Busy ping", "Closed open Open"],
  )
  expect screen.shows("3 entries changed")
    and screen.shows("Closed on open: → Idle, was not in the table")
}

test "a state is renamed, made the start, slid and deleted, and all of it is undone" {
  var screen = Driver.new(link())
  screen.press("\tr{ctrl_u}Up\rs")
  expect screen.shows("The protocol now starts in Idle.")
  screen.press("H")
  expect screen.diagram().states[0].slot.column == 0
  screen.press("d")
  expect paths(screen.diagram()) == ["Closed", "Lost"] and screen.shows("Deleted Up")
  screen.press("uuuuu")
  expect screen.diagram() == link() and screen.shows("Nothing to undo.")
  screen.press("U")
  expect screen.shows("╔ Up ═")
}

test "dragging shows the entries that would change, and dropping shows those that did" {
  change = "Lost on close: → Closed (from Open), was ? unanswered"
  var screen = Driver.new(link())
  screen.press("{down}m\t\t")
  expect screen.shows("Moving Lost into Open changes 1 entry") and screen.shows(change)
  expect screen.diagram() == link()
  screen.press("\r")
  expect screen.shows("1 entry changed") and screen.shows(change)
  expect paths(screen.diagram()).last() == "Open/Lost" and screen.highlighted().contains("Lost")
  screen.press("mt\r")
  expect screen.shows("Lost on close: ? unanswered, was → Closed (from Open)")
  expect screen.diagram() == link()
}

test "a drop that changes no entry says so" {
  var screen = Driver.new(build(["A/B", "C"], ["B go C"]))
  screen.press("\t\tm\t\r")
  expect paths(screen.diagram()) == ["A", "A/B", "A/C"] and screen.shows("0 entries changed")
}

test "a box can't be dropped inside itself, and a drag can be canceled" {
  var screen = Driver.new(link())
  screen.press("\tm\t\r")
  expect screen.shows("A box can't go inside itself.") and screen.app.mode is :dragging(_)
  screen.press("\t\t{escape}")
  expect screen.diagram() == link() and screen.highlighted().contains("Open")
}

test "a deletion is announced, and the panel lists it and its undo until the cursor moves" {
  var screen = Driver.new(samples.tcp_example())
  keys = screen.footer()
  screen.press("U")
  expect screen.footer() == "Nothing to redo."
  screen.press("d")
  expect screen.footer() == "Deleted CLOSED; u undoes that. The protocol now starts in LISTEN."
  expect screen.has_title("20 entries changed")
  screen.press("u")
  expect screen.footer() == keys and screen.has_title("20 entries changed")
  screen.press("\t")
  expect screen.has_title("Opening")
}

test "a slide that changes the file is an edit, even if nothing moves on the screen" {
  var screen = Driver.new(build([]))
  screen.press("nA\rnB\rigo\r4")
  expect screen.has_title("The last edit changed 2 entries")
  printed = export_of(screen.diagram())
  screen.press("1\tH4")
  expect screen.has_title("The last edit changed 0 entries")
  expect export_of(screen.diagram()) == printed
  screen.press("u")
  expect export_of(screen.diagram()) == printed
  screen.press("u")
  expect screen.diagram() == build(["A", "B"])
}
