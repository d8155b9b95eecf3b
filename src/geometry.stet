// Places on a page of character cells, counted from its top left.

pub data Point { x: Int, y: Int }
pub data Extent { width: Int, height: Int }

// `right` and `bottom` are the last column and row, where a box has its border.
pub data Rect { left: Int, top: Int, right: Int, bottom: Int }

pub table Direction | dx: Int | dy: Int | is_horizontal: Bool {
  right             | 1       | 0       | true
  down              | 0       | 1       | false
  left              | -1      | 0       | true
  up                | 0       | -1      | false
}

pub table opposite(direction: Direction) -> Direction {
  :right => :left
  :down  => :up
  :left  => :right
  :up    => :down
}

pub fn Point.toward(self, direction: Direction, cells: Int = 1) -> Point {
  Point { x: @x + direction.dx * cells, y: @y + direction.dy * cells }
}

pub fn Rect.at(corner: Point, extent: Extent) -> Rect {
  Rect {
    left: corner.x,
    top: corner.y,
    right: corner.x + extent.width - 1,
    bottom: corner.y + extent.height - 1,
  }
}

pub fn Rect.center(self) -> Point { Point { x: (@left + @right) / 2, y: (@top + @bottom) / 2 } }

pub fn Rect.has(self, point: Point) -> Bool {
  @left <= point.x <= @right and @top <= point.y <= @bottom
}

pub fn Rect.grown(self, columns: Int, rows: Int) -> Rect {
  Rect { left: @left - columns, top: @top - rows, right: @right + columns, bottom: @bottom + rows }
}

// Returns the smallest rectangle that covers both.
pub fn Rect.union(self, other: Rect) -> Rect {
  Rect {
    left: min(@left, other.left),
    top: min(@top, other.top),
    right: max(@right, other.right),
    bottom: max(@bottom, other.bottom),
  }
}

pub fn Rect.covers(self, other: Rect) -> Bool { @union(other) == self }
