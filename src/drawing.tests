import ./file_format
import ./generated { Step }
import ./samples { build }
import ./slow_checks
import ./tangles
import ./transitions { Table }

fn picture(drawn: Diagram) -> Text {
  Drawing.of(drawn, Problems.of(drawn, Table.of(drawn))).text()
}

test "boxes are nested, with their problems and their own answers written in them" {
  expect picture(build(["Open/Idle", "Open/Busy"], ["Open ping", "Idle go", "Idle go Idle"])) == """
    ╔ ● Open ═════════════════════════════════╗
    ║ ping: ignored                           ║
    ║  ┌────────────────┐  ┌───────────────┐  ║
    ║  │ ● Idle         │  │ Busy ?1       │  ║
    ║  │ ✗go: ignored   │  │ (unreachable) │  ║
    ║  │ ✗go: to itself │  └───────────────┘  ║
    ║  └────────────────┘                     ║
    ╚═════════════════════════════════════════╝
    """
}

test "an empty diagram has an empty picture" { expect picture(Diagram.new()).is_blank() }

test "arrows are labeled, and start and end at the box that they belong to" {
  expect picture(build(["Closed", "Open/Idle"], ["Closed open Open", "Idle close Closed"])) == """
    ┌─────────────┐              ╔ Open ═════════════╗
    │ ● Closed ?1 ├─ open ──────►║   ┌───────────┐   ║
    │             │◄──── close ──╫───┤ ● Idle ?1 │   ║
    └─────────────┘              ║   └───────────┘   ║
                                 ╚═══════════════════╝
    """
}

// The rest reads the arrows back from the text, as a person would follow them by eye.

const tails: List<(Char, Direction)> = [
  ('├', :right),
  ('╟', :right),
  ('┬', :down),
  ('╤', :down),
  ('┤', :left),
  ('╢', :left),
  ('┴', :up),
  ('╧', :up),
]

// Returns the way out of a cell of a line, or none if the line doesn't go on through this
// character.
table follow(char: Char, direction: Direction) -> Direction? {
  '─' or '┼' or '╫' | :right => :right
  '─' or '┼' or '╫' | :left  => :left
  '│' or '┼' or '╪' | :down  => :down
  '│' or '┼' or '╪' | :up    => :up
  '╮'               | :right => :down
  '╮'               | :up    => :left
  '╯'               | :right => :up
  '╯'               | :down  => :left
  '╭'               | :left  => :down
  '╭'               | :up    => :right
  '╰'               | :left  => :up
  '╰'               | :down  => :right
  _                 | _      => none
}

data Page { rows: List<List<Char>>, origin: Point }

fn Page.get(self, at: Point) -> Char { @rows[at.y - @origin.y].get(at.x - @origin.x) else ' ' }

fn Page.word_around(self, inside: Point) -> Text {
  var at = inside, word = ""
  while @get(at.toward(:left)) != ' ' { at = at.toward(:left) }
  while @get(at) != ' ' {
    word.push_char(@get(at))
    at = at.toward(:right)
  }

  word
}

// Follows a line from its tail, and returns its label and the cell that its head points at.
fn Page.trace_line(self, start: Point, leaving: Direction) -> (Text, Point) {
  var direction = leaving, at = start.toward(leaving), labels = List<Text>()
  while "{@get(at)}" != head(direction) {
    if follow(@get(at), direction) is some(onward) {
      direction = onward
    } else if direction.is_horizontal {
      expect @get(at) == ' '
      word = @word_around(at.toward(direction))
      at = at.toward(direction, word.char_count() + 1)
      labels.push(word)
    } else {
      expect @get(at) != ' '
      labels.push(@word_around(at))
    }

    at = at.toward(direction)
  }

  expect labels.size == 1
  (labels[0], at.toward(direction))
}

fn Page.of(shown: Drawing, text: Str) -> Page {
  Page {
    rows: text.lines().map(line => line.char_list()),
    origin: Point { x: shown.page.left, y: shown.page.top },
  }
}

fn expected_label(state: diagram.State, arrow: diagram.Arrow) -> Text {
  (if slow_checks.has_rival(state, arrow) { "✗" } else { "" }) + slow_checks.plain_label(arrow)
}

// Makes each arrow's label one word, by putting _ for its spaces.
fn with_labels_joined(drawn: Diagram, take text: Text) -> Text {
  labels = drawn.states.flat_map(state => state.arrows.map(slow_checks.plain_label))
  for label in labels.sorted_by(label => -label.size) {
    text = text.replace(label, label.replace(" ", "_"))
  }

  text
}

// In a crowded drawing, up to `max_notes` arrows may be written below the picture in place of their
// lines.
fn expect_every_arrow_drawn(drawn: Diagram, max_notes: Size = 0) {
  shown = Drawing.of(drawn, Problems.of(drawn, Table.of(drawn)))
  text = with_labels_joined(drawn, shown.text())
  page = Page.of(shown, text)
  var read_back = List<Text>(), expected = List<Text>()
  for y, row in page.rows {
    for x, char in row {
      (_, leaving) = tails.first_where(((glyph, _)) => glyph == char) else continue
      start = Point { x: page.origin.x + x, y: page.origin.y + y }
      (event, end) = page.trace_line(start, leaving)
      read_back.push("{bordered_by(drawn, shown, start)} {event} {bordered_by(drawn, shown, end)}")
    }
  }

  expect text.count("No room to draw") <= max_notes
  for line in text.lines() {
    note = line.trim().strip_prefix("No room to draw: ") else continue
    read_back.push(note.replace(" --> ", " ").replace(" -- ", " "))
  }

  for state in drawn.states {
    for arrow in state.arrows {
      if arrow.target is :state(to) and to != state.name {
        expected.push("{state.name} {expected_label(state, arrow).replace(" ", "_")} {to}")
      }
    }
  }

  expect read_back.sorted() == expected.sorted()
}

fn bordered_by(drawn: Diagram, shown: Drawing, at: Point) -> Text {
  box = shown.boxes.find_where(box => box.has(at) and not box.grown(-1, -1).has(at))
  drawn.states[box else panic("a line ends away from any border")].name
}

fn notes_allowed(drawn: Diagram) -> Size {
  lines = layout.links(drawn).size
  if lines > 20 { lines / 10 } else { 0 }
}

test "all 60 arrows in a ring of 20, with three to a row, have lines" {
  states =
    List.filled_by(20, at => "\{\"name\": \"S{at + 1}\", \"column\": {at % 3}, \"row\": {at / 3}\}")
  var ring =
    file_format.decode(`{"events": [], "arrows": [], "states": [` + states.join(", ") + "]}")
  for at in 0..20 {
    for (event, step) in [("a", 1), ("b", 2), ("c", 7)] {
      ring.add_arrow(at, event, (at + step) % 20)
    }
  }

  expect_every_arrow_drawn(ring)
}

test "every arrow of TCP can be followed to its target" { expect_every_arrow_drawn(samples.tcp()) }

test "every arrow can be followed to its target" (steps: List<Step>) {
  drawn = generated.after_steps(steps)
  expect_every_arrow_drawn(drawn, max_notes: notes_allowed(drawn))
}

test "a line or a note has the mark just if its arrow competes, whatever the event is called" (
  steps: List<Step>,
  sign: generated.Sign,
) {
  drawn = generated.with_signs(generated.after_steps(steps), sign)
  expect_every_arrow_drawn(drawn, max_notes: notes_allowed(drawn))
  rivals =
    drawn.states.sum(state => state.arrows.count(arrow => slow_checks.has_rival(state, arrow)))
  expect picture(drawn).count("✗") == rivals
}

test "long labels between a box and a state inside it all find room" {
  expect_every_arrow_drawn(generated.after_steps([
    :connect(:e, :retransmit_timeout, :c),
    :connect(:c, :stop, :e),
    :connect(:c, :retransmit_timeout, :e),
  ]))
}

test "five long labels between a state and the one below it all find room" {
  var drawn = build(["A", "B"])
  drawn.slide(1, -1, 1)
  for number in 0..5 { drawn.add_arrow(0, "retransmission_timeout_{number}", 1) }
  expect_every_arrow_drawn(drawn)
}

type LabelWidth = Int where 2 <= it <= 40
type BundleSize = Int where 1 <= it <= 8

// Each bit of `reversed` turns one arrow around.
test "up to eight arrows between two boxes all get lines, wherever the boxes are" (
  count: BundleSize,
  width: LabelWidth,
  reversed: u8,
) {
  (paths, columns, rows) = each(
    ("A B", 0, 0),
    ("A B", -1, 1),
    ("A B", 0, 1),
    ("A/C B/D", 0, 0),
    ("A/C B/D", -1, 1),
    ("A/B", 0, 0),
    ("A/C/B", 0, 0),
  )
  var drawn = build(paths.words().list())
  (a, b) = (drawn.position("A"), drawn.position("B"))
  drawn.slide(b, columns, rows)
  for number in 0..count {
    (from, to) = if (reversed >> number) & 1 == 1 { (b, a) } else { (a, b) }
    drawn.add_arrow(from, "e{number}".pad_end(width, 'x'), to)
  }

  expect_every_arrow_drawn(drawn)
}

test "every arrow can be followed where each box has one to every other" {
  var dense = build(["A/B/C", "A/D", "E", "F/G"])
  for from in 0..dense.states.size {
    for to in 0..dense.states.size { dense.add_arrow(from, "event{to}", to) }
  }

  expect_every_arrow_drawn(dense)
}

test "an arrow that the others shut out gets its line on a later try" {
  expect_every_arrow_drawn(generated.after_steps(each(tangles.shut_out, tangles.shut_out_of_many)))
}

test "no arrow is left out where there's no room for all the lines" {
  expect_every_arrow_drawn(generated.after_steps(tangles.crowded), max_notes: 1)
}

test "an arrow that has no line is written below the picture" {
  drawn = build(["A", "B"], ["A go B"])
  notes = footnotes(drawn, layout.links(drawn), Rect { left: 0, top: 0, right: 9, bottom: 2 })
  expect notes == [mark(0, 4, "No room to draw: A -- go --> B", :arrow, 0)]
}

fn Page.text_at(self, start: Point, width: Int) -> Text {
  var text = ""
  for offset in 0..width { text.push_char(@get(start.toward(:right, offset))) }
  text
}

// Returns a box's title with the space after it, and then its notes, which a line may touch.
fn expected_caption(drawn: Diagram, found: Problems, at: Size) -> List<Text> {
  state = drawn.states[at]
  start = if drawn.children(drawn.parent(at))[0] == at { "● " } else { "" }
  gaps = found.unanswered.count(gap => gap.state == state.name)
  var lines: List<Text> = [start + state.name + if gaps > 0 { " ?{gaps} " } else { " " }]
  for arrow in state.arrows {
    if arrow.target is :ignored { lines.push("{expected_label(state, arrow)}: ignored") }
    if arrow.target == :state(state.name) {
      lines.push("{expected_label(state, arrow)}: to itself")
    }
  }

  if found.unreachable.has(state.name) { lines.push("(unreachable)") }
  lines
}

test "each box shows its own problems and answers, and no others" (steps: List<Step>) {
  drawn = generated.after_steps(steps)
  found = Problems.of(drawn, Table.of(drawn))
  shown = Drawing.of(drawn, found)
  page = Page.of(shown, shown.text())
  var all_captions = ""
  for at, box in shown.boxes {
    top = if drawn.is_innermost(at) { box.top + 1 } else { box.top }
    for index, line in expected_caption(drawn, found, at) {
      expect page.text_at(Point { x: box.left + 2, y: top + index }, line.char_count()) == line
      all_captions.add(line)
    }

    corner = Point { x: box.left, y: box.top }
    border = shown.marks.first_where(each => each.at == corner) else panic("a box has a border")
    expect (border.phrase.role is :unreachable) == found.unreachable.has(drawn.states[at].name)
  }

  for sign in ["●", "?", "(unreachable)", ": ignored", ": to itself"] {
    expect shown.text().count(sign) == all_captions.count(sign)
  }
}
