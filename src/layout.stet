// Works out each box's size and place, from its slot and from the room that the arrows need.
import ./diagram { Diagram }
import ./geometry { Extent, Point, Rect }
import ./slots { Slot }
import ./wording

// The arrow at `index` among those of `from`, which leads to another box.
pub data Link { from: Size, index: Size, to: Size, label_width: Int }

// `boxes` has a rectangle for each state.
pub data Layout { page: Extent, boxes: List<Rect> }

// What a horizontal arrow needs besides its label: a dash and a space on each side, and its head.
const arrow_overhead = 5

// A gap before, between or after a grid's columns or rows. `lanes` counts the arrows that use it.
data Gap { lanes: Int = 0, least: Int = 0 }

// The inside of a box, or the top level. `gaps_across` has one more than there are columns.
data Grid {
  children: List<Size>,
  gaps_across: List<Gap>,
  gaps_down: List<Gap>,
  least_width: Int = 0,
}

// A box that has the columns `first..end` of its row to itself.
data Span { first: Int, end: Int, width: Int }

// Returns the arrows that are drawn as lines, which are all but those that stay in their own box.
pub fn links(drawn: Diagram) -> List<Link> {
  var found = List<Link>()
  for from, state in drawn.states {
    for index, arrow in state.arrows {
      :state(name) = arrow.target else continue
      if name == state.name { continue }
      label_width = wording.label(state, index).width()
      found.push(Link { from, index, to: drawn.position(name), label_width })
    }
  }

  found
}

// `texts` has the size of each state's text. Its first line is the title, which an outer box has
// in its border. `slack` widens every gap, for when the arrows didn't fit, and each of `detours`
// gets room to go around the other boxes.
pub fn arrange(
  drawn: Diagram,
  texts: [Extent],
  all_links: [Link],
  slack: Int,
  detours: [Link],
) -> Layout {
  count = drawn.states.size

  // The top level's grid and extent come last.
  var grids = List<Grid>(), slot_of = List.filled(count, Slot { column: 0, row: 0 })
  for box in 0..=count {
    parent: Size? = if box < count { box } else { none }
    children = drawn.children(parent)
    used = drawn.slots_in(parent)
    for index, child in children { slot_of[child] = used[index] }
    grids.push(Grid.new(children, used))
  }

  var ends = List.filled(count, 0)
  for link in all_links {
    ends[link.from] += 1
    ends[link.to] += 1
    common =
      reserve_room(edit grids, slot_of, drawn.levels(link.from), drawn.levels(link.to), link, slack)
    if detours.has(link) { grids[common].add_detour(link.label_width) }
  }

  // Sizes go from the inside out, and places from the outside in.
  var extents = List.filled(count, Extent { width: 0, height: 0 })
  var corners = List.filled(count, Point { x: 0, y: 0 })
  for box in reverse 0..count {
    extents[box] = if drawn.is_innermost(box) {
      innermost_extent(texts[box], ends[box], slack)
    } else {
      grids[box].place(slot_of, extents, texts[box], slack, edit corners)
    }
  }

  page =
    grids[count].place(slot_of, extents, Extent { width: 0, height: 1 }, slack + 2, edit corners)
  for box in 0..count {
    for child in grids[box].children {
      corners[child] = Point {
        x: corners[box].x + corners[child].x,
        y: corners[box].y + corners[child].y,
      }
    }
  }

  Layout { page, boxes: List.filled_by(count, box => Rect.at(corners[box], extents[box])) }
}

fn Grid.new(take children: List<Size>, used: [Slot]) -> Grid {
  columns = 1 + (used.map(slot => slot.column).max() else 0)
  rows = 1 + (used.map(slot => slot.row).max() else 0)
  Grid {
    children,
    gaps_across: List.filled(columns + 1, Gap {}),
    gaps_down: List.filled(rows + 1, Gap {}),
  }
}

// A box with many arrows is larger, so that each has a place on its border.
fn innermost_extent(caption: Extent, ends: Int, slack: Int) -> Extent {
  Extent {
    width: max(caption.width + 4, 2 * ends + 2) + slack,
    height: 2 + max(caption.height, min(ends, 2 + ends / 4) + slack / 2),
  }
}

// `from` and `to` are the levels of the link's two ends, innermost first. Returns the grid that
// holds both.
fn reserve_room(
  edit grids: [Grid],
  slot_of: [Slot],
  take from: List<Size>,
  take to: List<Size>,
  link: Link,
  slack: Int,
) -> Size {
  var common = grids.size - 1
  while from.last() is some(box) and to.last() == box {
    common = box
    _ = from.pop()
    _ = to.pop()
  }

  // The line has to get from its box to the border of each box that it leaves or enters.
  for levels in [from, to] {
    for depth in 1..levels.size { grids[levels[depth]].add_lane_around() }
  }

  edit grid = grids[common]
  grid.least_width = max(grid.least_width, link.label_width + arrow_overhead + 2)
  if from.last() is some(source) and to.last() is some(target) {
    grid.add_lanes_between(slot_of[source], slot_of[target], link.label_width)
  } else {
    // One end is this box itself, so the line comes from its border.
    inner = from.last() else to.last() else panic("a link joins two different boxes")
    grid.gaps_down[slot_of[inner].row].lanes += 1

    // Such lines can leave no room above for each other's labels, so a later try has room beside.
    if slack > 0 {
      edit beside = grid.gaps_across[slot_of[inner].column]
      beside.least = max(beside.least, link.label_width + arrow_overhead)
    }
  }

  common
}

// Makes room for one more line, and its label, to go around all that's in this box.
fn Grid.add_detour(edit self, label_width: Int) {
  @add_lane_around()
  for side in [0, @gaps_across.size - 1] {
    @gaps_across[side].least = max(@gaps_across[side].least, label_width + arrow_overhead) + 1
  }

  for side in [0, @gaps_down.size - 1] { @gaps_down[side].lanes += 2 }
}

fn Grid.add_lane_around(edit self) {
  @gaps_across[0].lanes += 1
  @gaps_across[@gaps_across.size - 1].lanes += 1
}

fn Grid.add_lanes_between(edit self, from: Slot, to: Slot, label_width: Int) {
  (left, right) = (min(from.column, to.column), max(from.column, to.column))
  (top, bottom) = (min(from.row, to.row), max(from.row, to.row))
  for gap in left + 1..=right { @gaps_across[gap].lanes += 1 }
  for gap in top + 1..=bottom { @gaps_down[gap].lanes += 1 }

  if top == bottom and right - left == 1 {
    @gaps_across[right].least = max(@gaps_across[right].least, label_width + arrow_overhead)
  }

  // A line between boxes that aren't neighbors goes around those between them.
  if top == bottom and right - left > 1 { @gaps_down[bottom + 1].lanes += 1 }
  if left == right and bottom - top > 1 { @gaps_across[right + 1].lanes += 1 }
}

// Sets each child's corner, counted from this box's own, and returns this box's extent.
fn Grid.place(
  self,
  slot_of: [Slot],
  extents: [Extent],
  caption: Extent,
  slack: Int,
  edit corners: [Point],
) -> Extent {
  across = @gaps_across.map(gap => max(gap.least, 2 + gap.lanes) + 2 * slack)
  down = @gaps_down.map(gap => (if gap.lanes == 0 { 0 } else { 3 + gap.lanes / 2 }) + slack)
  widths = column_widths(@children.map(child => (slot_of[child], extents[child].width)), across)
  var heights = List.filled(down.size - 1, 0)
  for child in @children {
    row = slot_of[child].row
    heights[row] = max(heights[row], extents[child].height)
  }

  content_width = widths.sum() + across.sum()
  width = 2 + max(content_width, max(@least_width + 2 * slack, caption.width + 4))
  lefts = starts((width - content_width) / 2, widths, across)
  tops = starts(caption.height, heights, down)
  for child in @children {
    Slot { column, row } = slot_of[child]
    corners[child] = Point {
      x: lefts[column] + max(widths[column] - extents[child].width, 0) / 2,
      y: tops[row] + (heights[row] - extents[child].height) / 2,
    }
  }

  Extent { width, height: caption.height + heights.sum() + down.sum() + 1 }
}

// `boxes` has each box's slot and width. A wide box spreads over the empty slots to its right, so
// that it doesn't push apart the boxes in other rows.
fn column_widths(boxes: [(Slot, Int)], gaps: [Int]) -> List<Int> {
  count = gaps.size - 1
  taken = Set.of(boxes.map(((slot, _)) => slot))
  spans = boxes.map(((slot, width)) => {
    var end = slot.column + 1
    while end < count and not taken.has(Slot { ..slot, column: end }) { end += 1 }
    Span { first: slot.column, end, width }
  })

  // Each column starts as wide as its narrowest box, and is widened until every box fits.
  var widths = List.filled_by(
    count,
    column => spans.filter_map(span => if span.first == column { span.width } else { none }).min()
      else 0,
  )
  for span in spans.sorted_by(span => span.end - span.first) {
    Span { first, end, width } = span
    shortfall = width - widths[first..end].sum() - gaps[first + 1..end].sum()
    if shortfall <= 0 { continue }
    for column in first..end { widths[column] += shortfall.ceil_div(end - first) }
  }

  widths
}

// Returns where each column or row begins, when each has a gap before it.
fn starts(first: Int, sizes: [Int], gaps: [Int]) -> List<Int> {
  var found = List<Int>(), at = first
  for index, size in sizes {
    found.push(at + gaps[index])
    at += gaps[index] + size
  }

  found
}
