// Moving around a drawing.
import ./geometry { Direction, Extent, Point, Rect }

// Returns the nearest box in this direction. Boxes are compared by their top left corners, where
// their names are, so that the keys also lead into a box and out of it.
pub fn neighbor(boxes: [Rect], from: Size, direction: Direction) -> Size? {
  candidates = List.filled_by(boxes.size, at => at).filter_map(at => {
    // A row is about twice as tall as a column is wide.
    (across, down) = (boxes[at].left - boxes[from].left, 2 * (boxes[at].top - boxes[from].top))
    ahead = across * direction.dx + down * direction.dy
    aside = (if direction.is_horizontal { down } else { across }).abs()
    if ahead > 0 { (aside > 2 * ahead, ahead + aside, at) } else { none }
  })

  (_, _, nearest) = try candidates.min()

  // On the way in, stop at each outer box, or it could be impossible to land on.
  boxes.find_where(box => box.covers(boxes[nearest]) and not box.covers(boxes[from])) else nearest
}

// Returns the top left of a window that has moved as little as it can to show `box`. If the box
// doesn't fit, its name is shown.
pub fn revealing(origin: Point, window: Extent, box: Rect) -> Point {
  Point {
    x: min(max(origin.x, box.right + 1 - window.width), box.left),
    y: min(max(origin.y, box.bottom + 1 - window.height), box.top),
  }
}

// Returns the top left of the nearest window that isn't scrolled past the page.
pub fn on_page(origin: Point, window: Extent, page: Rect) -> Point {
  Point {
    x: max(min(origin.x, page.right + 1 - window.width), page.left),
    y: max(min(origin.y, page.bottom + 1 - window.height), page.top),
  }
}
