part of diagram

// Why cutting a box out of the outline, and putting it back elsewhere, changes only what holds it.

// Where `relocated` puts the state that was at this position.
spec fn position_after(at: Int, first: Int, end: Int, destination: Int) -> Int {
  if first <= at < end {
    return at + destination - if destination <= first { first } else { end }
  }

  if destination <= at < first { return at + (end - first) }
  if end <= at < destination { at - (end - first) } else { at }
}

// The reverse of `position_after`.
spec fn position_before(at: Int, first: Int, end: Int, destination: Int) -> Int {
  start = position_after(first, first, end, destination)
  position_after(at, start, start + (end - first), if destination <= first { end } else { first })
}

// Whether `after` has the states of `before`, with those at `first..end` moved as `relocated` does.
spec fn is_relocation(
  before: [State],
  after: [State],
  first: Int,
  end: Int,
  destination: Int,
  depth: Int,
) -> Bool {
  0 <= first < end <= before.size
    and after.size == before.size
    and (0 <= destination <= first or end <= destination <= before.size)
    and every at in 0..before.size {
      now = after[position_after(at, first, end, destination)]
      now.name == before[at].name
        and now.depth
          == before[at].depth + if first <= at < end { depth - before[first].depth } else { 0 }
    }
}

// Whether a state that's put just before `destination` can be directly inside `parent`.
spec fn is_gap_in(states: [State], destination: Int, parent: Size?) -> Bool {
  0 <= destination <= states.size
    and (destination == states.size or states[destination].depth <= depth_in(states, parent))
    and if parent is some(box) { is_within(states, destination - 1, box) } else { true }
}

proof fn relocation_moves(
  before: [State],
  after: [State],
  first: Int,
  end: Int,
  destination: Int,
  parent: Size?,
) {
  require is_relocation(before, after, first, end, destination, depth_in(before, parent))
  require is_box(before, first, end) and is_gap_in(before, destination, parent)
  require if parent is some(box) { not first <= box < end }
  require every state in after { after.count(other => other.name == state.name) == 1 }
  claim every at in 0..before.size {
    place_in(after, before, at) == position_after(at, first, end, destination)
  }

  claim is_regrouped(before, after, first, parent) and keeps_order(before, after, first)

  prove every inner in 0..before.size {
    every outer in 0..before.size {
      is_within(
        after,
        position_after(inner, first, end, destination),
        position_after(outer, first, end, destination),
      ) == belongs_within(before, inner, outer, first, parent)
    }
  } by {
    nesting_after(before, after, first, end, destination, parent, inner, outer)
  }
}

proof fn nesting_after(
  before: [State],
  after: [State],
  first: Int,
  end: Int,
  destination: Int,
  parent: Size?,
  inner: Int,
  outer: Int,
) {
  require is_relocation(before, after, first, end, destination, depth_in(before, parent))
  require is_box(before, first, end) and is_gap_in(before, destination, parent)
  require if parent is some(box) { not first <= box < end }
  require 0 <= inner < before.size and 0 <= outer < before.size
  claim is_within(
    after,
    position_after(inner, first, end, destination),
    position_after(outer, first, end, destination),
  ) == belongs_within(before, inner, outer, first, parent)

  (from, to) =
    (position_after(outer, first, end, destination), position_after(inner, first, end, destination))
  if belongs_within(before, inner, outer, first, parent) {
    prove every between in from + 1..=to { after[between].depth > after[from].depth } by {
      was = position_before(between, first, end, destination)
      prove 0 <= was < before.size and position_after(was, first, end, destination) == between
    }
  }
}
