const boxes = [
  Rect { left: 0, top: 1, right: 9, bottom: 3 },
  Rect { left: 20, top: 0, right: 59, bottom: 9 },
  Rect { left: 23, top: 2, right: 32, bottom: 4 },
  Rect { left: 0, top: 12, right: 9, bottom: 14 },
]

test "the arrow keys lead to the nearest box, and into and out of an outer one" {
  expect neighbor(boxes, 0, :right) == 1 and neighbor(boxes, 0, :down) == 3
  expect neighbor(boxes, 1, :right) == 2 and neighbor(boxes, 2, :up) == 1
  expect neighbor(boxes, 0, :left) is none
}

test "the window moves just far enough, and shows the name of a box that's too large" {
  window = Extent { width: 30, height: 8 }
  expect revealing(Point { x: 0, y: 0 }, window, boxes[2]) == Point { x: 3, y: 0 }
  expect revealing(Point { x: 0, y: 5 }, window, boxes[1]) == Point { x: 20, y: 0 }
  expect on_page(Point { x: 99, y: -9 }, window, boxes[1]) == Point { x: 30, y: 0 }
}

test "Right leads into a box even if its first state is far down" {
  low = Rect { left: 23, top: 6, right: 32, bottom: 8 }
  high = Rect { left: 43, top: 1, right: 52, bottom: 3 }
  expect neighbor([boxes[1], low, high], 0, :right) == 1
}
