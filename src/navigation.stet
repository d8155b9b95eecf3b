// Moving around a drawing.
import ./geometry { Direction, Extent, Point, Rect }
import ./slots { Slot }

// Returns the nearest box in this direction. Boxes are compared by their top left corners, where
// their names are, so that the keys also lead into a box and out of it.
pub fn neighbor(boxes: [Rect], from: Size, direction: Direction) -> Size? {
  candidates = List.filled_by(boxes.size, at => at).filter_map(at => {
    // A row is about twice as tall as a column is wide.
    (across, down) = (boxes[at].left - boxes[from].left, 2 * (boxes[at].top - boxes[from].top))
    ahead = across * direction.dx + down * direction.dy
    aside = (if direction.is_horizontal { down } else { across }).abs()
    is_off_course = aside > 2 * ahead and not boxes[from].covers(boxes[at])
    if ahead > 0 { (is_off_course, ahead + aside, at) } else { none }
  })

  (_, _, nearest) = try candidates.min()

  // On the way in, stop at each outer box, or it could be impossible to land on.
  boxes.find_where(box => box.covers(boxes[nearest]) and not box.covers(boxes[from])) else nearest
}

// Returns the top left of a window that has moved as little as it can to show `box`. If the box
// doesn't fit, its name is shown.
pub fn revealing(origin: Point, window: Extent, box: Rect) -> Point {
  Point {
    x: min(max(origin.x, box.right + 1 - window.width), box.left),
    y: min(max(origin.y, box.bottom + 1 - window.height), box.top),
  }
}

// Returns the top left of the nearest window that isn't scrolled past the page.
pub fn on_page(origin: Point, window: Extent, page: Rect) -> Point {
  Point {
    x: max(min(origin.x, page.right + 1 - window.width), page.left),
    y: max(min(origin.y, page.bottom + 1 - window.height), page.top),
  }
}

// Returns the innermost box at this place.
pub fn box_at(boxes: [Rect], place: Point) -> Size? { boxes.find_last_where(box => box.has(place)) }

// Returns the slot that's nearest to a place among these boxes, which have these slots. Past their
// edge, it's in a new column or row.
pub fn slot_at(boxes: [Rect], taken: [Slot], place: Point) -> Slot {
  require boxes.size == taken.size and boxes.size > 0

  Slot {
    column: nearest_line(
      List.filled_by(boxes.size, at => (boxes[at].left, boxes[at].right, taken[at].column)),
      place.x,
    ),
    row: nearest_line(
      List.filled_by(boxes.size, at => (boxes[at].top, boxes[at].bottom, taken[at].row)),
      place.y,
    ),
  }
}

// Each span is where a box begins and ends, and the number of its column or row.
fn nearest_line(spans: [(Int, Int, Int)], position: Int) -> Int {
  if spans.all(((first, _, _)) => position < first) { return -1 }
  if spans.all(((_, last, _)) => position > last) {
    return 1 + (spans.map(span => span.2).max() else 0)
  }

  nearest = spans.min_by(
    ((first, last, _)) => (max(max(first - position, position - last), 0), last - first)
  )
  nearest?.2 else panic("there's at least one box")
}
