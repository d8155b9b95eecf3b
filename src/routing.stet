// Finds a line for each arrow, one after another, by an A* search over the page's cells.
//
// A line leaves its box at a right angle, passes through its own label, and ends with its head
// against the other box. It meets another line or a border only by going straight across it, and
// crosses only the borders that lie between its two ends.
import ./geometry { Direction, Extent, Point, Rect, opposite }

// A border or a line can be crossed only at a right angle.
type Cell = open | border(box: u32, is_horizontal: Bool) | line(is_horizontal: Bool) | blocked

// `open_runs` counts the open cells from each one rightward, to see quickly where a label fits.
// `work` counts the steps that all searches have followed.
pub type Board {
  page: Extent,
  boxes: List<Rect>,
  cells: List<Cell>,
  open_runs: List<u32>,
  pub readonly work: Int = 0,
}

// `crosses` are the boxes that hold just one of the two ends.
pub data Request { from: Size, to: Size, crosses: List<Size>, label_width: Int }

// `path` has every cell from the source's border to the head, which points toward `heading`.
// `label` is the cells of the label, with a space on each side.
pub data Route { path: List<Point>, heading: Direction, label: Rect }

// Where a line has got to, and how.
data Tip { at: Point, heading: Direction, has_label: Bool }

// `label` is set on the step that passes through it.
data Visit { tip: Tip, cost: Int, previous: Size?, label: Rect? = none }

// A row is about twice as tall as a column is wide.
const column_cost = 10
const row_cost = 20
const turn_cost = 50
const crossing_cost = 70
const crowding_cost = 12
const vertical_label_cost = 30

// A little for each cell before the label, which keeps that near the arrow's source.
const unlabeled_cost = 2

// A search overestimates the way that's left by `haste` tenths, and gives up after `max_steps`. A
// careful one finds a neat line, but in a crowded drawing it would try most of the page for each
// arrow. A hasty one heads straight for the target, and so has to be kept off other boxes' sides.
table Pace | haste: Int | max_steps: Int {
  careful  | 13         | 12_000
  hasty    | 60         | 30_000
}

// How often a search is repeated because the line that it found ran into itself.
const max_attempts = 6

pub fn Board.new(page: Extent, boxes: [Rect]) -> Board {
  size = page.width * page.height
  var board = Board {
    page,
    boxes,
    cells: List.filled(size, Cell.open),
    open_runs: List.filled_by(size, index => u32(page.width - index % page.width)),
  }

  for index, box in boxes {
    for (at, side) in sides(box) { board.set(at, :border(u32(index), not side.is_horizontal)) }
    for y in [box.top, box.bottom] {
      for x in [box.left, box.right] { board.set(Point { x, y }, :blocked) }
    }
  }

  board
}

// Returns the cells of a border apart from its corners, each with the way out of the box.
fn sides(box: Rect) -> List<(Point, Direction)> {
  var cells = List<(Point, Direction)>()
  for x in box.left + 1..box.right {
    cells.push((Point { x, y: box.top }, :up))
    cells.push((Point { x, y: box.bottom }, :down))
  }

  for y in box.top + 1..box.bottom {
    cells.push((Point { x: box.left, y }, :left))
    cells.push((Point { x: box.right, y }, :right))
  }

  cells
}

fn Board.index(self, at: Point) -> Int? {
  if 0 <= at.x < @page.width and 0 <= at.y < @page.height {
    at.y * @page.width + at.x
  } else {
    none
  }
}

fn Board.get(self, at: Point) -> Cell {
  if @index(at) is some(index) { @cells[index] } else { :blocked }
}

fn Board.is_open(self, first: Point, width: Int) -> Bool {
  @index(first) is some(index) and @open_runs[index] >= width
}

fn Board.set(edit self, at: Point, cell: Cell) {
  index = @index(at) else panic("everything is drawn on the page")
  @cells[index] = cell
  @open_runs[index] = 0
  for distance in 1..=at.x {
    if @cells[index - distance] is not :open { break }
    @open_runs[index - distance] = u32(distance)
  }
}

// Keeps lines out of an area that has text.
pub fn Board.block(edit self, area: Rect) {
  for y in area.top..=area.bottom {
    for x in area.left..=area.right { @set(Point { x, y }, :blocked) }
  }
}

// Finds a route and keeps later ones clear of it. Returns none if there's no room.
pub fn Board.connect(edit self, request: Request) -> Route? {
  @connect_at(:careful, request) else @connect_at(:hasty, request)
}

fn Board.connect_at(edit self, pace: Pace, request: Request) -> Route? {
  var avoided = List<Point>()
  for _ in 0..max_attempts {
    route = try @search(request, pace, avoided)
    overlaps = route.overlaps()
    if overlaps.is_empty() {
      @occupy(route)
      return route
    }

    avoided.append(overlaps)
  }

  none
}

// Returns which way the line goes as it leaves this cell of its path.
pub fn Route.direction_at(self, index: Size) -> Direction {
  next = @path.get(index + 1) else return @heading
  Direction.all.first_where(direction => @path[index].toward(direction) == next)
    else panic("a path's cells are next to each other")
}

// Returns the cells that the line uses twice, or where it runs back into its label.
fn Route.overlaps(self) -> List<Point> {
  first = @path.find_where(at => @label.has(at)) else panic("a line passes through its label")
  var seen = Set<Point>(), found = List<Point>(), is_past_label = false
  for index, at in @path {
    if index > first and not @label.has(at) { is_past_label = true }
    if seen.has(at) or (is_past_label and @label.has(at)) { found.push(at) }
    seen.add(at)
  }

  if not found.is_empty() { found.push(@path[first]) }
  found
}

fn Board.occupy(edit self, route: Route) {
  last = route.path.size - 1
  for index, at in route.path {
    direction = route.direction_at(index)
    is_straight = 0 < index < last and route.direction_at(index - 1) == direction
    @set(
      at,
      if is_straight and @get(at) is :open { :line(direction.is_horizontal) } else { :blocked },
    )
  }

  @block(route.label)
  @set(route.path[last].toward(route.heading), :blocked)
}

// The steps that have been found but not yet followed, with the most promising first.
type Frontier {
  goal: Rect,
  pace: Pace,
  visits: List<Visit> = [],
  best_costs: Map<Tip, Int> = Map(),
  queue: Heap<(Int, Size)> = Heap(),
}

fn Frontier.offer(edit self, visit: Visit) {
  edit best = @best_costs.get_or_insert(visit.tip, Int.max_value())
  if visit.cost >= best { return }
  best = visit.cost

  // Overestimating what's left finds a good line much sooner than the best one would be found.
  estimate = visit.cost + distance_to_border(visit.tip.at, @goal) * @pace.haste / 10
  @queue.push((estimate, @visits.size), (a, b) => a < b)
  @visits.push(visit)
}

fn Frontier.next(edit self) -> Size? {
  loop {
    (_, index) = try @queue.pop((a, b) => a < b)
    if @best_costs[@visits[index].tip] == @visits[index].cost { return index }
  }
}

fn distance_to_border(at: Point, box: Rect) -> Int {
  columns = max(box.left - at.x, at.x - box.right)
  rows = max(box.top - at.y, at.y - box.bottom)
  if box.has(at) { return min(-columns * column_cost, -rows * row_cost) }
  max(columns, 0) * column_cost + max(rows, 0) * row_cost
}

// From its label on, the line stays off the cells in `avoided`.
fn Board.search(edit self, request: Request, pace: Pace, avoided: [Point]) -> Route? {
  (source, target) = (@boxes[request.from], @boxes[request.to])
  var frontier = Frontier { goal: target, pace }
  for (at, side) in sides(source) {
    if @get(at) is :blocked { continue }
    heading = if source.covers(target) { opposite(side) } else { side }
    middle = source.center()
    off_center = if side.is_horizontal { (at.y - middle.y).abs() } else { (at.x - middle.x).abs() }
    frontier.offer(Visit {
      tip: Tip { at, heading, has_label: false },
      cost: off_center,
      previous: none,
    })
  }

  for _ in 0..pace.max_steps {
    index = try frontier.next()
    @work += 1
    visit = frontier.visits[index]
    tip = visit.tip
    is_free = @get(tip.at) is :open
    if is_free
        and tip.has_label
        and @get(tip.at.toward(tip.heading)) is :border(box, _)
        and box == request.to {
      return trace_back(frontier.visits, index)
    }

    for heading in Direction.all {
      is_turn = heading != tip.heading
      if is_turn and (not is_free or heading == opposite(tip.heading)) { continue }
      cost = visit.cost + if is_turn { turn_cost } else { 0 }
      next = Tip { ..tip, at: tip.at.toward(heading), heading }
      if tip.has_label and avoided.has(next.at) { continue }
      if @step_cost(next, request, pace) is some(step) {
        frontier.offer(Visit { tip: next, cost: cost + step, previous: index })
      }

      if is_free
          and not tip.has_label
          and @through_label(tip.at, heading, request.label_width + 2) is some((label, cells, step))
          and not avoided.any(at => label.has(at)) {
        after = Tip { at: tip.at.toward(heading, cells), heading, has_label: true }
        frontier.offer(Visit { tip: after, cost: cost + step, previous: index, label })
      }
    }
  }

  none
}

// Returns none if the line can't enter this cell.
fn Board.step_cost(self, tip: Tip, request: Request, pace: Pace) -> Int? {
  is_horizontal = tip.heading.is_horizontal
  cost = (if is_horizontal { column_cost } else { row_cost })
    + if tip.has_label { 0 } else { unlabeled_cost }
  match @get(tip.at) {
    :open => cost + @crowding(tip.at, is_horizontal) * if pace is :hasty { 20 } else { 1 }
    :line(other) if other != is_horizontal => cost + crossing_cost
    :border(box, other) if other != is_horizontal and request.crosses.has(box) =>
      cost + crossing_cost
    else => none
  }
}

// A line that runs right beside a border is hard to see, and keeps other arrows from reaching it.
fn Board.crowding(self, at: Point, is_horizontal: Bool) -> Int {
  side: Direction = if is_horizontal { :up } else { :left }
  [side, opposite(side)].sum(toward => match @get(at.toward(toward)) {
    :open => 0
    :line(_) => if is_horizontal { 0 } else { crowding_cost / 2 }
    :border(_, _) | :blocked => crowding_cost
  })
}

// If a label of this width fits just ahead, returns its place, how many cells the line has to go on
// to be past it, and the cost. A horizontal line runs along the label, and a vertical one across.
fn Board.through_label(self, at: Point, heading: Direction, width: Int) -> (Rect, Int, Int)? {
  extent = Extent { width, height: 1 }
  if heading.is_horizontal {
    first = if heading is :right { at.toward(:right) } else { at.toward(:left, width + 2) }
    if not @is_open(first, width + 2) { return none }
    corner = if heading is :right { first } else { first.toward(:right, 2) }
    return (Rect.at(corner, extent), width + 2, (width + 2) * column_cost)
  }

  if @get(at.toward(heading, 2)) is not :open { return none }
  for offset in [(width - 1) / 2, 1, width - 2] {
    corner = at.toward(heading).toward(:left, offset)
    if @is_open(corner, width) {
      return (Rect.at(corner, extent), 2, 2 * row_cost + vertical_label_cost)
    }
  }

  none
}

fn trace_back(visits: [Visit], last: Size) -> Route {
  var path: List<Point> = [visits[last].tip.at], label: Rect? = none, index = last
  while visits[index].previous is some(previous) {
    Visit { tip, .. } = visits[index]
    label = visits[index].label else label
    var at = tip.at
    while at != visits[previous].tip.at {
      at = at.toward(opposite(tip.heading))
      path.push(at)
    }

    index = previous
  }

  Route {
    path: path.reversed(),
    heading: visits[last].tip.heading,
    label: label else panic("a search ends only after the label"),
  }
}
