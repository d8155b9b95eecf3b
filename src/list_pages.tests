import ./diagram { Diagram }
import ./driver {
  Driver, click, ctrl_u, down, end, home, mouse_report, on_page, page_down, page_up, up, wheel_down,
  wheel_up,
}
import ./geometry { Point }
import ./samples { build, link }

test "a problem leads to its box, or to its entry" {
  var screen = Driver.new(link())
  screen.press("3")
  expect screen.shows("Lost is unreachable") and screen.shows("Idle doesn't answer done")
  screen.press("\r")
  expect screen.app.page is :drawing and screen.highlighted().trim() == "Lost"
  screen.press("3{down}{down}\r")
  expect screen.app.page is :entries and screen.shows("Closed on send")
}

test "an outer box's competing arrows lead to that box, though an inner arrow hides them" {
  var screen = Driver.new(build(["P/A", "P/B", "C"], ["P go C", "P go B", "A go B"]))
  screen.press("\t\t\t")
  expect screen.has_title("C")
  screen.press("3")
  expect lines_in_sight(screen)[0] == "P has competing arrows for go: → C or → B"
  screen.press("\r")
  expect screen.app.page is :drawing and screen.has_title("P")
  expect screen.shows("✗go → C") and screen.shows("✗go → B")
  screen.press("2")
  expect screen.has_title("A on go (event 1 of 1)")
}

test "a finished diagram has nothing to list" {
  var screen = Driver.new(build(["A"], ["A go"]))
  screen.press("3\r")
  expect screen.shows("no problems") and screen.shows("Every event is answered once")
  screen.press("4\r")
  expect screen.shows("The last edit changed 0 entries")
}

test "changes that don't fit in the panel are all on their own page" {
  var screen = Driver.new(link())
  screen.press("\td")
  expect screen.shows("9 entries changed") and screen.shows("… 6 more")
  screen.press("4")
  expect screen.frame.text().count(", was ") == 9
  screen.press("{down}\r")
  expect screen.shows("Idle has been deleted.")
}

test "a problem with many cases goes on to the next line" {
  var screen = Driver.new(
    build(["A"], ["A go [window open and data queued and not timer set and synchronized]"])
  )
  screen.press("3")
  expect screen.shows("A doesn't answer go [window open and") and screen.shows("[not window open]")
}

test "a key that makes no edit leaves the last edit's changes and their marks" {
  var screen = Driver.new(samples.tcp())
  screen.press("d4")
  listed = screen.frame.text()
  expect listed.contains("The last edit changed 20 entries")

  for (keys, panel) in [
    ("s", "╭ Opening ─"),
    ("r\r", "╭ Opening ─"),
    ("mt\r", "╭ 0 entries changed ─"),
    ("U", "╭ Opening ─"),
  ] {
    screen.press("1{keys}")
    expect screen.shows(panel)
    screen.press("4")
    expect screen.frame.text() == listed
    screen.press("2")
    expect screen.frame.text().lines().any(line => line.starts_with("LISTEN") and line.has('*'))
  }

  screen.press("u")
  expect screen.diagram() == samples.tcp()
  screen.press("1\t\tr{ctrl_u}Listen\r4")
  expect screen.diagram().find("LISTEN") is none and screen.shows("The last edit changed 0 entries")
}

// Returns the list's lines that are in sight, without the border and the scroll bar.
fn lines_in_sight(screen: Driver) -> List<Text> {
  screen.frame.text().lines().filter(line => line.starts_with("│")).map(line => {
    chars = line.char_list()
    Text(chars[2..chars.size - 3].map(char => "{char}").join("").trim())
  })
}

// Whether this is in sight, however it's wrapped.
fn is_in_sight(screen: Driver, text: Str) -> Bool {
  lines_in_sight(screen).join(" ").contains(text)
}

// Presses the key until each text has been in sight, in turn.
fn expect_to_reach(edit screen: Driver, key: Str, texts: [Text]) {
  var presses = 0
  for text in texts {
    while not is_in_sight(screen, text) {
      expect presses < 60
      screen.press(key)
      presses += 1
    }
  }
}

// Returns the conditions of the 16 cases that P's arrows make, in order.
fn guarded_cases() -> List<Text> {
  checks = ["checksum valid", "seq in window", "ack acceptable", "security matches"]
  List.filled_by(16, number => {
    terms = List.filled_by(4, at => {
      if (number >> (3 - at)) % 2 == 1 { "not {checks[at]}" } else { Text(checks[at]) }
    })

    "[" + terms.join(" and ") + "]"
  })
}

fn guarded_box() -> Diagram {
  build(
    ["P/A", "P/A2", "Q/B"],
    [
      "P segment [not checksum valid] / drop",
      "P segment [not seq in window] / drop",
      "P segment [not ack acceptable] / drop",
      "P segment [not security matches] / drop",
      "Q segment B",
    ],
  )
}

const last_case =
  "[not checksum valid and not seq in window and not ack acceptable and not security matches]"

test "a change that's taller than the page can be read to its end, and back" {
  var screen = Driver.new(guarded_box())
  screen.press("\tm\t\t\r4")
  key = each(down, page_down, wheel_down, end)
  if key == end { screen.press(end) } else { expect_to_reach(edit screen, key, guarded_cases()) }
  expect is_in_sight(screen, last_case)
  expect_to_reach(edit screen, up, ["A on segment: → B (from Q)"])
}

test "no case of two such changes is skipped" {
  var screen = Driver.new(guarded_box())
  screen.press("d4")
  cases = guarded_cases()
  first: List<Text> = ["A on segment: not in the table"]
  second: List<Text> = ["A2 on segment: not in the table"]
  expect_to_reach(edit screen, each(down, page_down, wheel_down), first + cases + second + cases)
}

fn with_tall_problem() -> Driver {
  var screen = Driver.new(
    build(
      ["A"],
      [
        "A segment [checksum valid and timestamp fresh]",
        "A segment [seq in window and window open]",
        "A segment [ack acceptable and syn set]",
        "A segment [security matches and fin set]",
      ],
    )
  )
  screen.press("3")
  screen
}

test "a problem that's taller than the page can be read to its end" {
  var screen = with_tall_problem()
  cases = screen.app.editor.current.problems.unanswered[0].conditions.map(gap => "[{gap.text()}]")
  expect cases.size == 16 and cases[15] == last_case
  expect_to_reach(edit screen, each(down, page_down, wheel_down), cases)
}

test "End shows the end of the last problem, and Enter goes to its entry" {
  var screen = with_tall_problem()
  screen.press(end)
  expect is_in_sight(screen, last_case)
  screen.press("\r")
  expect screen.app.page is :entries and screen.shows("A on segment (event 1 of 1)")
}

type WordCount = Int where 1 <= it <= 40
type WordCounts = List<WordCount> where 1 <= it.size <= 8
type Columns = Int where 20 <= it <= 50
type Rows = Int where 6 <= it <= 20

// Opens a page with an item for each count, which has that many words such as #2.0 and #2.1.
fn with_items(counts: [WordCount], page: Str, size: (Int, Int)) -> Driver {
  var drawn = build([])
  for item, count in counts {
    drawn.add_event(List.filled_by(count, word => "#{item}.{word}").join(" "))
  }

  var screen = Driver.new(drawn, size)
  screen.press("nA\r{page}")
  screen
}

fn marked_words(text: Str) -> List<Text> {
  text.words().filter(word => word.starts_with("#")).map(word => Text(word.trim_suffix(":")))
}

fn words_in_sight(screen: Driver) -> List<Text> { marked_words(lines_in_sight(screen).join(" ")) }

// Returns the words that are in sight at some time, as the key is pressed until it does nothing.
fn words_seen(edit screen: Driver, key: Str) -> Set<Text> {
  var seen = Set<Text>()
  loop {
    seen.extend(words_in_sight(screen))
    before = (screen.frame.text(), screen.highlighted())
    screen.press(key)
    if (screen.frame.text(), screen.highlighted()) == before { return seen }
  }
}

test "each way of scrolling reaches every line, in both directions" (
  counts: WordCounts,
  columns: Columns,
  rows: Rows,
) {
  var screen = with_items(counts, each("3", "4"), (columns, rows))
  (forward, back) = each((down, up), (page_down, page_up), (wheel_down, wheel_up))
  top = screen.frame.text()
  expect words_seen(edit screen, forward).size == counts.sum()
  bottom = screen.frame.text()
  expect words_seen(edit screen, back).size == counts.sum() and screen.frame.text() == top

  screen.press(end)
  expect screen.frame.text() == bottom
  screen.press(home)
  expect screen.frame.text() == top
}

type Motion = key(u8) | click(Rows) | resize(Columns, Rows)
type Motions = List<Motion> where it.size <= 12

test "the chosen item is always in sight, and Enter goes to it" (
  counts: WordCounts,
  motions: Motions,
) {
  keys = [down, up, page_down, page_up, wheel_down, wheel_up, home, end]
  var screen = with_items(counts, each("3", "4"), (40, 12))
  for motion in motions {
    match motion {
      :key(choice) => screen.press(keys[choice % keys.size])
      :click(row) => screen.press(click(Point { x: 4, y: row - 1 }))
      :resize(columns, rows) => screen.resize((columns, rows))
    }

    // No line is blank while another is out of sight.
    expect not lines_in_sight(screen).has("") or words_in_sight(screen).size == counts.sum()
    expect not screen.highlighted().is_blank()
  }

  chosen = marked_words(screen.highlighted())
  screen.press("\r")
  expect screen.app.page is :entries
  expect chosen.all(word => word.starts_with("#{screen.app.table_column}."))
}

test "among short items, the keys, the wheel and a click move the choice" {
  var screen = with_items(List.filled(50, 1), "3", (80, 24))
  for (key, item) in [
    (down, 1),
    (page_down, 20),
    (page_down, 39),
    (wheel_down, 40),
    (page_up, 21),
    (up, 20),
    (mouse_report(:press(:left), Point { x: 4, y: 7 }), 25),
    (end, 49),
    (wheel_up, 48),
    (home, 0),
  ] {
    screen.press(key)
    expect marked_words(screen.highlighted()) == ["#{item}.0"] and screen.shows("┃")
  }
}

test "a list doesn't move while the keys are shown over it" {
  var screen = with_items([1, 1, 1], "3", (80, 40))
  screen.press("?" + each(down, wheel_down, click(on_page)) + "?")
  expect marked_words(screen.highlighted()) == ["#0.0"]
}
