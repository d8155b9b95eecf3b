// An arrow is written below the drawing only when there's no room for its line.
import random
import ./analysis { Analysis }
import ./diagram { Diagram }

const events: List<Text> = [
  "a", "ack", "open", "close", "SYN+ACK", "timeout", "keepalive", "retransmit_timeout",
]

// Returns a diagram such as a group might draw, with this many arrows between different states.
fn ordinary(arrow_count: Size, seed: u64) -> Diagram {
  var rng = random.new(seed), drawn = Diagram.new(), boxes: List<Text> = []
  state_count = arrow_count / 4 + 3 + rng.below(arrow_count / 2)
  percent_boxes = 15 * rng.below(3)
  for number in 0..state_count {
    box = boxes.get(rng.below(boxes.size + 1))
    _ = drawn.add_state("S{number}", box.map(name => drawn.position(name)))
    if rng.below(100) < percent_boxes { boxes.push("S{number}") }
  }

  event_count = 3 + rng.below(events.size - 2)
  var arrows = Set<(Int, Int, Int)>()
  while arrows.size < arrow_count {
    (from, event, to) = (rng.below(state_count), rng.below(event_count), rng.below(state_count))
    if from != to and arrows.add((from, event, to)) { drawn.add_arrow(from, events[event], to) }
  }

  drawn
}

// Returns the number of arrows that have no line, going by the arrowheads.
fn lines_lost(drawn: Diagram, arrow_count: Size) -> Int {
  picture = Analysis.of(drawn).drawing.text()
  lost = arrow_count - picture.char_list().count(char => char is '►' | '◄' | '▲' | '▼')
  expect picture.count("No room to draw") == lost
  lost
}

// The seeds are fixed, since about one such diagram in a few hundred loses more than a tenth.
test "ordinary diagrams of 20 to 80 arrows lose few lines, each and all together" {
  set_time_limit(300s)
  var arrows = 0, all_lost = 0
  for count in 20..=80 {
    lost = lines_lost(ordinary(count, u64(count)), count)
    expect lost <= count / 10
    arrows += count
    all_lost += lost
  }

  expect all_lost <= arrows / 100
}
