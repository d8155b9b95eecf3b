// Moving through a list whose items may be taller than the window that shows them.

// `top` is the first line in sight, counted from the chosen item's first line.
pub data Place { item: Size = 0, top: Int = 0 }

// A window of `rows` lines, from `top` down, onto the items that are near the chosen one. `owners`
// has the item of each of their lines, and the chosen item's lines are `start..end`.
pub type Window { owners: List<Size>, rows: Size, start: Size, end: Size, pub readonly top: Size }

// Moves as little as it takes to show the whole of the chosen item, or to be filled by it.
// `owners` has to go on for `rows` lines on each side of that item, or else to the list's end.
pub fn Window.new(take owners: List<Size>, rows: Size, place: Place) -> Window {
  (start, end) = lines_of(owners, place.item)
  overhang = end - start - rows
  top = start + place.top.clamp(min(overhang, 0), max(overhang, 0))
  Window { top: top.clamp(0, max(owners.size - rows, 0)), owners, rows, start, end }
}

fn lines_of(owners: [Size], item: Size) -> (Size, Size) {
  (owners.partition_point(owner => owner < item), owners.partition_point(owner => owner <= item))
}

fn Window.choosing(self, item: Size, scroll: Int = 0) -> Place {
  (start, _) = lines_of(@owners, item)
  Place { item, top: @top + scroll - start }
}

// Scrolls through the chosen item to its end. From there it chooses the last item that ends within
// this many lines, or else the next, so that a step of up to a window's height skips no line.
pub fn Window.down(self, lines: Size) -> Place {
  item = @owners[@start]
  if @top + @rows < @end { return @choosing(item, lines) }

  last = if @owners.get(@end + lines) is some(beyond) {
    beyond - 1
  } else {
    @owners[@owners.size - 1]
  }

  @choosing(max(last, @owners.get(@end) else item))
}

// This mirrors `down`.
pub fn Window.up(self, lines: Size) -> Place {
  item = @owners[@start]
  if @top > @start { return @choosing(item, -lines) }

  first = if @owners.get(@start - 1 - lines) is some(beyond) { beyond + 1 } else { @owners[0] }
  @choosing(min(first, @owners.get(@start - 1) else item))
}

// Returns none if this row of the window is blank.
pub fn Window.pointing_at(self, row: Int) -> Place? { @choosing(try @owners.get(@top + row)) }

pub fn at_end(count: Size) -> Place { Place { item: count - 1, top: Int.max_value() } }

// Returns the rows that a scroll bar's thumb covers, or none if all `count` items are in sight.
// Those that aren't near are taken to be as tall as those that are.
pub fn Window.thumb(self, count: Size) -> (Int, Int)? {
  near = @owners[@owners.size - 1] + 1 - @owners[0]
  total = @owners.size * count / near
  if total <= @rows { return none }

  above = @owners.size * @owners[0] / near + @top
  length = max(@rows * @rows / total, 1)
  first = (@rows - length) * above / (total - @rows)
  (first, first + length)
}
