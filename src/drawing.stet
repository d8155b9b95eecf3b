// The picture of a diagram, as pieces of text at places on a page. The screen and the export both
// paint these.
import extra/tui { Frame, Style }
import ./captions { Caption }
import ./diagram { Diagram }
import ./geometry { Direction, Extent, Point, Rect }
import ./layout { Layout, Link }
import ./problems { Problems }
import ./routing { Board, Request, Route }
import ./wording { Phrase, Role }

// `owner` is the state that this is part of, or whose arrow it's part of.
pub data Mark { at: Point, phrase: Phrase, owner: Size }

// `boxes` has a rectangle for each state. A later mark covers an earlier one.
pub data Drawing { page: Rect, boxes: List<Rect>, marks: List<Mark> }

table Border | corners: [Str; 4]    | across: Str | down: Str {
  single     | ["┌", "┐", "└", "┘"] | "─"         | "│"
  double     | ["╔", "╗", "╚", "╝"] | "═"         | "║"
}

fn border_of(drawn: Diagram, at: Size) -> Border {
  if drawn.is_innermost(at) { :single } else { :double }
}

// Where a line leaves a border.
table tail(border: Border, direction: Direction) -> Str {
  :single | :right => "├"
  :single | :down  => "┬"
  :single | :left  => "┤"
  :single | :up    => "┴"
  :double | :right => "╟"
  :double | :down  => "╤"
  :double | :left  => "╢"
  :double | :up    => "╧"
}

// A cell that a line enters going one way, and leaves going the same way or another.
table bend(entering: Direction, leaving: Direction) -> Str {
  :right | :down           => "╮"
  :up    | :left           => "╮"
  :right | :up             => "╯"
  :down  | :left           => "╯"
  :left  | :down           => "╭"
  :up    | :right          => "╭"
  :left  | :up             => "╰"
  :down  | :right          => "╰"
  _      | :left or :right => "─"
  _      | :up or :down    => "│"
}

table head(direction: Direction) -> Str {
  :right => "►"
  :down  => "▼"
  :left  => "◄"
  :up    => "▲"
}

// If an arrow doesn't fit, the boxes are spread further apart and everything is drawn again. The
// last try also makes room for a detour for each arrow that has been left out.
table Spacing | slack: Int | has_detours: Bool {
  tight       | 0          | false
  loose       | 1          | false
  looser      | 3          | false
  roundabout  | 3          | true
}

// A drawing that took more search steps than this is too slow to repeat after every edit.
const max_work_to_repeat = 1_000_000

// `missing` are the arrows that had no room.
data Attempt { drawing: Drawing, missing: List<Link>, work: Int }

pub fn Drawing.of(drawn: Diagram, found: Problems) -> Drawing {
  texts = captions.of(drawn, found)
  links = layout.links(drawn)
  var best = attempt(drawn, found, texts, links, :tight, [])
  var crowded_out = copy best.missing
  for spacing in Spacing.all[1..] {
    if best.missing.is_empty() or best.work > max_work_to_repeat { break }
    roomier = attempt(drawn, found, texts, links, spacing, crowded_out)
    crowded_out.append(roomier.missing)
    if roomier.missing.size < best.missing.size { best = roomier }
  }

  marks = best.drawing.marks + footnotes(drawn, best.missing, best.drawing.page)
  Drawing { page: bounds(marks), boxes: best.drawing.boxes, marks }
}

fn attempt(
  drawn: Diagram,
  found: Problems,
  texts: [Caption],
  links: [Link],
  spacing: Spacing,
  crowded_out: [Link],
) -> Attempt {
  detours = links.filter(link => spacing.has_detours and crowded_out.has(link))
  Layout { page, boxes } =
    layout.arrange(drawn, texts.map(text => text.extent()), links, spacing.slack, detours)
  var board = Board.new(page, boxes), marks = List<Mark>()
  for at, box in boxes {
    role: Role = if found.unreachable.has(drawn.states[at].name) { :unreachable } else { :border }
    marks.append(border_marks(box, border_of(drawn, at), role, at))
    for text in caption_marks(box, border_of(drawn, at), texts[at], at) {
      board.block(text.area())
      marks.push(text)
    }
  }

  // Short arrows go first, since a long one has more ways around. But those that an earlier try
  // left out go before them all.
  var missing = List<Link>(), lines = Set<Point>()
  for link in links.sorted_by(
    link => (not crowded_out.has(link), distance(boxes[link.from], boxes[link.to]))
  ) {
    request = request_for(drawn, link)
    if board.connect(request) is some(route) {
      marks.append(route_marks(drawn, link, route, request.crosses.map(at => boxes[at]), lines))
      lines.extend(route.path)
    } else {
      missing.push(link)
    }
  }

  Attempt { drawing: Drawing { page: bounds(marks), boxes, marks }, missing, work: board.work }
}

fn distance(a: Rect, b: Rect) -> Int {
  (a.center().x - b.center().x).abs() + 2 * (a.center().y - b.center().y).abs()
}

fn request_for(drawn: Diagram, link: Link) -> Request {
  (from, to) = (drawn.levels(link.from), drawn.levels(link.to))
  crosses = from[1..].filter(box => not to.has(box)) + to[1..].filter(box => not from.has(box))
  Request { from: link.from, to: link.to, crosses, label_width: link.label_width }
}

// `crossed` are the boxes whose borders it may cross, and `lines` the cells of earlier arrows.
fn route_marks(
  drawn: Diagram,
  link: Link,
  route: Route,
  crossed: [Rect],
  lines: Set<Point>,
) -> List<Mark> {
  source = drawn.states[link.from]
  Phrase { text, role } = wording.label(source, link.index)
  var marks = List<Mark>()
  for index, at in route.path {
    direction = route.direction_at(index)
    glyph = if index == 0 {
      tail(border_of(drawn, link.from), direction)
    } else if index == route.path.size - 1 {
      head(direction)
    } else if crossed.any(box => box.has(at) and not box.grown(-1, -1).has(at)) {
      if direction.is_horizontal { "╫" } else { "╪" }
    } else if lines.has(at) {
      "┼"
    } else {
      bend(route.direction_at(index - 1), direction)
    }

    marks.push(mark(at.x, at.y, glyph, role, link.from))
  }

  marks.push(mark(route.label.left, route.label.top, " {text} ", role, link.from))
  marks
}

fn mark(x: Int, y: Int, text: Str, role: Role, owner: Size) -> Mark {
  Mark { at: Point { x, y }, phrase: Phrase { text, role }, owner }
}

pub fn Mark.area(self) -> Rect { Rect.at(@at, Extent { width: @phrase.width(), height: 1 }) }

fn bounds(marks: [Mark]) -> Rect {
  var covered = marks.first()?.area() else Rect { left: 0, top: 0, right: -1, bottom: -1 }
  for each in marks { covered = covered.union(each.area()) }
  covered
}

fn border_marks(box: Rect, border: Border, role: Role, owner: Size) -> List<Mark> {
  [top_left, top_right, bottom_left, bottom_right] = border.corners
  line = border.across.repeat(box.right - box.left - 1)
  var marks: List<Mark> = [
    mark(box.left, box.top, "{top_left}{line}{top_right}", role, owner),
    mark(box.left, box.bottom, "{bottom_left}{line}{bottom_right}", role, owner),
  ]
  for y in box.top + 1..box.bottom {
    for x in [box.left, box.right] { marks.push(mark(x, y, border.down, role, owner)) }
  }

  marks
}

// An outer box has its title in its border, with a space on each side.
fn caption_marks(box: Rect, border: Border, caption: Caption, owner: Size) -> List<Mark> {
  var marks = List<Mark>(), x = box.left + 2
  y = if border is :double { box.top } else { box.top + 1 }
  marks.push(mark(x - 1, y, " ".repeat(caption.title_width() + 2), :border, owner))
  for phrase in caption.title {
    marks.push(Mark { at: Point { x, y }, phrase, owner })
    x += phrase.width()
  }

  for index, phrase in caption.notes {
    marks.push(Mark { at: Point { x: box.left + 2, y: y + 1 + index }, phrase, owner })
  }

  marks
}

// Writes out the arrows that have no line, below the picture.
fn footnotes(drawn: Diagram, links: [Link], picture: Rect) -> List<Mark> {
  var marks = List<Mark>()
  for index, link in links {
    source = drawn.states[link.from]
    Phrase { text, role } = wording.label(source, link.index)
    note = "No room to draw: {source.name} -- {text} --> {drawn.states[link.to].name}"
    marks.push(mark(picture.left, picture.bottom + 2 + index, note, role, link.from))
  }

  marks
}

// Paints the part of the drawing that starts at `origin` and fits in the frame.
pub fn Drawing.paint(self, edit frame: Frame, origin: Point, style_of: fn(Mark) -> Style) {
  for each in @marks {
    (column, row) = (each.at.x - origin.x, each.at.y - origin.y)
    if 0 <= row < frame.rows and column < frame.columns {
      frame.put(column, row, each.phrase.text, style_of(each))
    }
  }
}

pub fn Drawing.text(self) -> Text {
  var frame = Frame.new((@page.right - @page.left + 1, @page.bottom - @page.top + 1))
  @paint(edit frame, Point { x: @page.left, y: @page.top }, _ => Style {})
  frame.text()
}
