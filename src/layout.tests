import ./generated { Step, after_steps }
import ./samples { build }

fn arranged(drawn: Diagram, slack: Int = 0, has_detours: Bool = false) -> Layout {
  texts = drawn.states.map(state => Extent { width: state.name.size, height: 1 })
  arrange(drawn, texts, links(drawn), slack, if has_detours { links(drawn) } else { [] })
}

fn is_inside(inner: Rect, outer: Rect) -> Bool { outer.union(inner.grown(1, 1)) == outer }

fn are_apart(a: Rect, b: Rect) -> Bool {
  a.right < b.left or b.right < a.left or a.bottom < b.top or b.bottom < a.top
}

test "a box is inside those that hold it, and clear of all others" (
  steps: List<Step>,
  is_roomy: Bool,
  has_detours: Bool,
) {
  drawn = after_steps(steps)
  Layout { page, boxes } = arranged(drawn, if is_roomy { 3 } else { 0 }, has_detours)
  for at, box in boxes {
    expect is_inside(box, Rect.at(Point { x: 0, y: 0 }, page))
    for earlier, other in boxes[..at] {
      expect if drawn.contains(earlier, at) { is_inside(box, other) } else { are_apart(box, other) }
    }
  }
}

test "neighbors leave room for the label between them" {
  boxes = arranged(build(["A", "B"], ["A retransmit B"])).boxes
  expect boxes[1].left - boxes[0].right - 1 >= "─ retransmit ─►".char_count()
}

test "an arrow that stays in its box isn't a link" {
  expect links(build(["A", "B"], ["A wait A", "A stop", "A go B"]))
    == [Link { from: 0, index: 2, to: 1, label_width: 2 }]
}

test "a wide box that's alone in its row doesn't push the row above apart" {
  boxes = arranged(build(["A", "B", "Wide/Retransmitting", "Wide/Acknowledging"])).boxes
  expect boxes[1].right < boxes[2].right
}
