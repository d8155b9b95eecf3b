import ./diagram
import ./driver { Driver, down, escape, left, page_down, page_up, right, up }
import ./samples { build, link }
import ./slow_checks
import ./wording

test "the table has every entry, and says which are inherited or unreachable" {
  var screen = Driver.new(link(), (100, 24))
  screen.press("2")
  expect screen.frame.text().lines()[1..6].map(line => line.trim_end()).join("\n") == """
                         open           close                  send           done
    Closed               → Idle         ? unanswered           ? unanswered   ? unanswered
    Idle                 ? unanswered   → Closed (from Open)   → Busy         ? unanswered
    Busy                 ? unanswered   ignored                ? unanswered   → Idle
    Lost (unreachable)   ? unanswered   ? unanswered           ? unanswered   ? unanswered
    """
}

test "a gap is filled from the table, and the entry is marked as changed" {
  var screen = Driver.new(link(), (100, 24))
  screen.press("2{right}i")
  expect screen.shows("*ignored") and screen.shows("10 unanswered")
  screen.press("{right}a")
  expect screen.shows("Closed ─ send ─► Closed") and screen.shows("╔ Open")
  screen.press("{down}\r")
  expect screen.shows("*→ Lost")
    and not screen.shows("*ignored")
    and not screen.shows("unreachable")
}

test "an event is added, renamed and deleted" {
  var screen = Driver.new(build(["A"]))
  screen.press("2")
  expect screen.shows("The table needs a state and an event.")
  screen.press("ego\restop\rrped\r")
  expect screen.diagram().events == ["go", "stopped"] and screen.shows("2 unanswered")
  screen.press("d")
  expect screen.diagram().events == ["go"] and screen.highlighted().contains("? unanswered")
}

test "the columns that are scrolled past are counted, and deleting an event is announced" {
  var screen = Driver.new(samples.tcp_example())
  screen.press("2" + right.repeat(8))
  expect screen.frame.text().lines()[screen.page_top()].words().list().join(" ")
    == "◄ 6 more FIN RST timeout"
  expect screen.has_title("CLOSED on timeout (event 9 of 9)") and screen.shows("70 unanswered")
  screen.press("d")
  expect screen.footer() == "Deleted the event timeout and its arrows; u undoes that."
  expect screen.has_title("11 entries changed") and screen.shows("60 unanswered")
}

test "Enter shows the box that an entry comes from" {
  var screen = Driver.new(link())
  screen.press("2{down}{right}\r")
  expect screen.app.page is :drawing and screen.highlighted().trim() == "Open"
}

test "a large table scrolls to keep the cursor in view" {
  var screen = Driver.new(samples.tcp(), (50, 12))
  screen.press("2" + down.repeat(20) + right.repeat(20))
  expect screen.shows("TIME-WAIT on timeout") and screen.highlighted().trim() == "→ CLOSED"
  screen.press(page_up.repeat(3) + left.repeat(20))
  expect screen.shows("CLOSED on listen") and screen.highlighted().trim() == "→ LISTEN"
  expect screen.frame.text().lines()[screen.page_top()].ends_with("►")
}

test "a and i answer the entry's first unanswered case" {
  var screen = Driver.new(samples.half_answered())
  screen.press("2a")
  expect screen.shows("A ─ go [z and y and x] ─► A")
  screen.press("\t\r")
  expect screen.diagram().states[0].arrows.last()?.target == :state("B")
  screen.press("ii")
  expect screen.diagram().states[0].arrows[2..].map(slow_checks.plain_label)
    == ["go [z and y and x]", "go [z and not y]", "go"]
}

test "a and i answer the cases of a file's facts whose brackets don't pair up" {
  var screen = Driver.new(build(["A"], ["A go [not (x and y)]"]))
  screen.press("2a\ri")
  expect screen.diagram().states[0].arrows.map(slow_checks.plain_label)
    == ["go [not (x and y)]", "go [(x]", "go [not (x and not y)]"]
  expect screen.shows("no problems")
}

test "a drag can leave a case unanswered, and i then ignores just that case" {
  var screen = Driver.new(samples.opening())
  screen.press("\t\t\tmt")
  expect screen.shows("changes 1 entry")
    and screen.shows("SYN-RCVD on RST: [not passive] ? unanswered, was")
  screen.press("\r")
  expect screen.shows("1 entry changed") and screen.shows("SYN-RCVD on RST: ")
  expect screen.shows("SYN-RCVD ?3") and screen.shows("6 unanswered")
  screen.press("3")
  expect screen.shows("SYN-RCVD doesn't answer RST [not passive]")
  screen.press("2{right}i1")
  expect screen.shows("RST [not passive]: ignored") and screen.shows("5 unanswered")
  expect not screen.shows("competing")
}

test "a split entry is one cell, with the color and the marks of its problems" {
  (drawn, text, role) = each(
    (samples.overlapping(), "✗ 4 cases", wording.Role.competing),
    (samples.half_answered(), "? 4 cases", wording.Role.unanswered),
    (build(["A"], ["A go [x]", "A go A [x]"]), "✗ ? 2 cases", wording.Role.competing),
    (build(["A"], ["A go [x]", "A go A [not x]"]), "2 cases", wording.Role.arrow),
  )
  var screen = Driver.new(drawn)
  screen.press("2")
  expect screen.highlighted().trim() == text
  expect wording.entry_in("A", screen.app.editor.current.grid.rows[0].entries[0]).role == role
}

test "the panel has the cases of the entry at the cursor, and Enter shows the first one's box" {
  var screen = Driver.new(build(["P/A", "B"], ["P go B [y]", "A go [not x] / log"]))
  screen.press("2")
  for line in ["[x and y] → B (from P)", "[x and not y] ? unanswered", "[not x] ignored / log"] {
    expect screen.shows(line)
  }

  screen.press("\r")
  expect screen.app.page is :drawing and screen.highlighted().trim() == "● P"
}

test "a long cell is cut short, and is whole in the panel and in the dialog that v or q closes" {
  whole = "ignored / send a challenge ACK and drop the segment"
  var screen = Driver.new(build(["A"], ["A go / send a challenge ACK and drop the segment"]))
  screen.press("2")
  expect screen.highlighted().trim() == "ignored / send a challenge ACK …" and screen.shows(whole)
  closed = screen.frame.text()
  screen.press("v")
  expect rows_in_dialog(screen) == whole.replace(" ", "")
  screen.press(each("v", "q"))
  expect screen.frame.text() == closed and not screen.session.has_quit()
}

// Returns the rows of the dialog's list, with no spaces, since a line may wrap at any.
fn rows_in_dialog(screen: Driver) -> Text {
  lines = screen.frame.text().lines()
  top = lines.find_where(line => line.contains(" A on go ─")) else panic("the dialog isn't open")
  end = lines.find_where(line => line.contains("Esc close")) else panic("the dialog is cut off")
  lines[top + 1..end]
    .map(line => line.char_list()[2..76].map(char => "{char}").join(""))
    .join("")
    .replace(" ", "")
}

test "all 256 cases of an entry can be read in full at 80 by 24" {
  var drawn = build(["A"])
  for number in 0..8 {
    drawn.add_arrow(0, "go", none, diagram.Clauses {
      condition: "a long fact {number}",
      action: "send {number}",
    })
  }

  var screen = Driver.new(drawn)
  var unseen = screen.app.editor.current.grid.rows[0].entries[0].cases.map(
    case => wording.case_in("A", case).text.replace(" ", "")
  )
  expect unseen.size == 256
  screen.press("2v")
  for _ in 0..256 {
    shown = rows_in_dialog(screen)
    unseen.retain(line => not shown.contains(line))
    screen.press(down.repeat(6))
  }

  expect unseen.is_empty()
  screen.press(escape)
  expect screen.app.mode is :browsing and screen.diagram() == drawn
}

test "a case that's taller than the screen can be read to its end" {
  var screen = Driver.new(build(["A"], ["A go / " + "send ACK, ".repeat(300) + "then close"]))
  screen.press("2v")
  expect not screen.shows("then")
  screen.press(page_down.repeat(3))
  expect rows_in_dialog(screen).ends_with("thenclose")
}

// Returns the numbers of the states S1, S2 and so on whose rows are in sight.
fn rows_in_sight(screen: Driver) -> List<Int> {
  screen.frame.text().lines().filter_map(line => {
    (name, _) = (try line.strip_prefix("S")).cut(' ')
    name.to_int()
  })
}

// Returns the number that follows this mark, if it's on the screen.
fn counted(screen: Driver, mark: Str) -> Int? {
  (_, rest) = screen.frame.text().cut_text("{mark} ")
  (number, _) = (try rest).cut_text(" more")
  number.to_int() else panic("a mark has a number")
}

fn has_no_mark(screen: Driver) -> Bool { not screen.shows("▲") and not screen.shows("▼") }

fn twenty_rows() -> Driver {
  var screen = Driver.new(build([]))
  for number in 1..=20 { screen.press("nS{number}\r") }
  screen.press("2ego\r")
  screen
}

test "the rows that are out of sight are counted" {
  var screen = twenty_rows()
  expect screen.shows("▲") and not screen.shows("▼")
  for _ in 0..19 {
    screen.press(up)
    hidden = (counted(screen, "▲") else 0) + (counted(screen, "▼") else 0)
    expect rows_in_sight(screen).size + hidden == 20
  }

  expect screen.shows("▼") and not screen.shows("▲")
}

test "rows come back into sight when the terminal grows, or when others are deleted" {
  var screen = twenty_rows()
  screen.resize((80, 50))
  expect rows_in_sight(screen).size == 20 and has_no_mark(screen)
  screen.resize((80, 24))
  screen.press("1" + "d".repeat(14) + "2")
  expect rows_in_sight(screen) == [1, 2, 3, 4, 5, 6] and has_no_mark(screen)
}

// The lowest of these leaves the table two lines.
type Height = Int where 8 <= it <= 30
type StateCount = Int where 1 <= it <= 16
type Motion = up | down | page_up | page_down | delete | undo | resize(Height)
type Motions = List<Motion> where it.size <= 12

fn expect_every_row_accounted_for(screen: Driver) {
  cursor = screen.app.table_cursor() else return
  rows = screen.app.editor.current.grid.rows.map(row => row.state)
  (above, below) = (counted(screen, "▲"), counted(screen, "▼"))
  expect above != 0 and below != 0

  shown = rows[(above else 0)..rows.size - (below else 0)]
  expect rows_in_sight(screen).map(number => "S{number}") == shown
  expect shown.has(rows[cursor.y]) and screen.highlighted().trim() == "? unanswered"

  lines = screen.frame.text().lines()
  panel = lines.find_where(line => line.starts_with("╭")) else panic("there's a panel below")
  page = lines[screen.page_top()..panel]
  expect page.count(line => line.contains("? unanswered")) == shown.size
  if shown.size < rows.size {
    expect rows.size >= page.size and not page.any(line => line.is_blank())
  }
}

test "every row is in sight or counted, and none is hidden while there's room" (
  count: StateCount,
  height: Height,
  motions: Motions,
) {
  var drawn = build([])
  for number in 1..=count { _ = drawn.add_state("S{number}", none) }
  drawn.add_event("go")
  var screen = Driver.new(drawn, (80, height))
  screen.press("2" + each("", down.repeat(count)))
  expect_every_row_accounted_for(screen)
  for motion in motions {
    match motion {
      :up => screen.press(up)
      :down => screen.press(down)
      :page_up => screen.press(page_up)
      :page_down => screen.press(page_down)
      :delete => screen.press("1d2")
      :undo => screen.press("u")
      :resize(rows) => screen.resize((80, rows))
    }

    expect_every_row_accounted_for(screen)
  }
}

test "PgUp and PgDn skip no row" {
  var screen = twenty_rows()
  screen.resize((80, 12))
  for key in [page_up, page_down] {
    var seen = Set.of(rows_in_sight(screen))
    for _ in 0..5 {
      screen.press(key)
      seen.extend(rows_in_sight(screen))
    }

    expect seen.size == 20
  }
}
