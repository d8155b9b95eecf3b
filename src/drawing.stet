// The picture of a diagram, as pieces of text at places on a page. The screen and the export both
// paint these.
import extra/tui { Frame, Style }
import ./captions { Caption, Phrase, Role }
import ./diagram { Diagram }
import ./geometry { Extent, Point, Rect }
import ./layout { Link }
import ./problems { Problems }

// `owner` is the state that this is part of, or whose arrow it's part of.
pub data Mark { at: Point, phrase: Phrase, owner: Size }

// `boxes` has a rectangle for each state. A later mark covers an earlier one.
pub data Drawing { page: Rect, boxes: List<Rect>, marks: List<Mark> }

table Border | corners: [Str; 4]    | across: Str | down: Str {
  single     | ["┌", "┐", "└", "┘"] | "─"         | "│"
  double     | ["╔", "╗", "╚", "╝"] | "═"         | "║"
}

fn border_of(drawn: Diagram, at: Size) -> Border {
  if drawn.is_innermost(at) { :single } else { :double }
}

pub fn Drawing.of(drawn: Diagram, found: Problems) -> Drawing {
  texts = captions.of(drawn, found)
  links = layout.links(drawn)
  arranged = layout.arrange(drawn, texts.map(text => text.extent()), links, 0)
  var marks = List<Mark>()
  for at, box in arranged.boxes {
    role: Role = if found.unreachable.has(drawn.states[at].name) { :unreachable } else { :border }
    marks.append(border_marks(box, border_of(drawn, at), role, at))
    marks.append(caption_marks(box, border_of(drawn, at), texts[at], at))
  }

  marks.append(footnotes(drawn, links, bounds(marks)))
  Drawing { page: bounds(marks), boxes: arranged.boxes, marks }
}

fn mark(x: Int, y: Int, text: Str, role: Role, owner: Size) -> Mark {
  Mark { at: Point { x, y }, phrase: Phrase { text, role }, owner }
}

pub fn Mark.area(self) -> Rect { Rect.at(@at, Extent { width: @phrase.width(), height: 1 }) }

fn bounds(marks: [Mark]) -> Rect {
  var covered = marks.first()?.area() else Rect { left: 0, top: 0, right: -1, bottom: -1 }
  for each in marks { covered = covered.union(each.area()) }
  covered
}

fn border_marks(box: Rect, border: Border, role: Role, owner: Size) -> List<Mark> {
  [top_left, top_right, bottom_left, bottom_right] = border.corners
  line = border.across.repeat(box.right - box.left - 1)
  var marks: List<Mark> = [
    mark(box.left, box.top, "{top_left}{line}{top_right}", role, owner),
    mark(box.left, box.bottom, "{bottom_left}{line}{bottom_right}", role, owner),
  ]
  for y in box.top + 1..box.bottom {
    for x in [box.left, box.right] { marks.push(mark(x, y, border.down, role, owner)) }
  }

  marks
}

// An outer box has its title in its border, with a space on each side.
fn caption_marks(box: Rect, border: Border, caption: Caption, owner: Size) -> List<Mark> {
  var marks = List<Mark>(), x = box.left + 2
  y = if border is :double { box.top } else { box.top + 1 }
  marks.push(mark(x - 1, y, " ".repeat(caption.title_width() + 2), :border, owner))
  for phrase in caption.title {
    marks.push(Mark { at: Point { x, y }, phrase, owner })
    x += phrase.width()
  }

  for index, phrase in caption.notes {
    marks.push(Mark { at: Point { x: box.left + 2, y: y + 1 + index }, phrase, owner })
  }

  marks
}

// Writes out the arrows that have no line, below the picture.
fn footnotes(drawn: Diagram, links: [Link], picture: Rect) -> List<Mark> {
  var marks = List<Mark>()
  for index, link in links {
    source = drawn.states[link.from]
    Phrase { text, role } = captions.label(source, source.arrows[link.index])
    note = "No room to draw: {source.name} -- {text} --> {drawn.states[link.to].name}"
    marks.push(mark(picture.left, picture.bottom + 2 + index, note, role, link.from))
  }

  marks
}

// Paints the part of the drawing that starts at `origin` and fits in the frame.
pub fn Drawing.paint(self, edit frame: Frame, origin: Point, style_of: fn(Mark) -> Style) {
  for each in @marks {
    (column, row) = (each.at.x - origin.x, each.at.y - origin.y)
    if 0 <= row < frame.rows and column < frame.columns {
      frame.put(column, row, each.phrase.text, style_of(each))
    }
  }
}

pub fn Drawing.text(self) -> Text {
  var frame = Frame.new((@page.right - @page.left + 1, @page.bottom - @page.top + 1))
  @paint(edit frame, Point { x: @page.left, y: @page.top }, _ => Style {})
  frame.text()
}
