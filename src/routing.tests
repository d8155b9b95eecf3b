const left_box = Rect { left: 1, top: 4, right: 6, bottom: 6 }
const right_box = Rect { left: 30, top: 4, right: 35, bottom: 6 }
const page = Extent { width: 37, height: 11 }
const across = Request { from: 0, to: 1, crosses: [], label_width: 4 }

test "a line between neighbors is straight, with its label near its source" {
  var board = Board.new(page, [left_box, right_box])
  route = board.connect(across) else panic("there's room")
  expect route.path == List.filled_by(24, index => Point { x: 6 + index, y: 5 })
  expect route.heading is :right and route.label == Rect { left: 8, top: 5, right: 13, bottom: 5 }
}

test "a line goes around a box that's in the way, and around an earlier line" {
  between = Rect { left: 16, top: 3, right: 20, bottom: 7 }
  var board = Board.new(page, [left_box, right_box, between])
  first = board.connect(across) else panic("there's room")
  second = board.connect(across) else panic("there's room")
  expect not (first.path + second.path).any(at => between.has(at))
  expect not second.path.any(at => first.path.has(at) or first.label.has(at))
}

test "a line crosses only the borders that it may" {
  var board =
    Board.new(page, [left_box, right_box, Rect { left: 26, top: 2, right: 36, bottom: 8 }])
  expect board.connect(across) is none
  expect board.connect(Request { ..across, crosses: [2] }) is not none
}

test "there's no route if the label has no room" {
  var board = Board.new(page, [left_box, right_box])
  expect board.connect(Request { ..across, label_width: 36 }) is none
}
