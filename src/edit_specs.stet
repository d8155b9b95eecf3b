part of diagram

// The terms in which the claims about moves and merges are stated.

spec fn has_match(states: [State], wanted: State) -> Bool {
  any state in states { state.name == wanted.name and state.arrows == wanted.arrows }
}

// Where the state that was at this position is after an edit.
pub spec fn place_in(after: [State], before: [State], was: Int) -> Int {
  if not 0 <= was < before.size { return after.size }
  after.find_where(state => state.name == before[was].name) else after.size
}

// Whether the box at `at` and its contents are now inside `parent` and the boxes around that, in
// place of those that were around it. Otherwise each state is inside just what it was inside
// before.
pub spec fn is_regrouped(before: [State], after: [State], at: Int, parent: Size?) -> Bool {
  every inner in 0..before.size {
    every outer in 0..before.size {
      is_within(after, place_in(after, before, inner), place_in(after, before, outer))
        == belongs_within(before, inner, outer, at, parent)
    }
  }
}

pub spec fn belongs_within(
  before: [State],
  inner: Int,
  outer: Int,
  at: Int,
  parent: Size?,
) -> Bool {
  if is_within(before, inner, at) and not is_within(before, outer, at) {
    parent is some(box) and is_within(before, box, outer)
  } else {
    is_within(before, inner, outer)
  }
}

// Whether the states in the box at `at` are in the order that they were in, and so are all the
// others. The order decides which is each box's start state.
pub spec fn keeps_order(before: [State], after: [State], at: Int) -> Bool {
  every later in 0..before.size {
    every earlier in 0..later {
      if is_within(before, earlier, at) == is_within(before, later, at) {
        place_in(after, before, earlier) < place_in(after, before, later)
      }
    }
  }
}

// Whether the box at `at` now comes after all that was in `parent`.
pub spec fn comes_last(before: [State], after: [State], at: Int, parent: Size?) -> Bool {
  every other in 0..before.size {
    if not is_within(before, other, at)
        and if parent is some(box) { is_within(before, other, box) } else { true } {
      place_in(after, before, other) < place_in(after, before, at)
    }
  }
}

// Whether `after` says what `before` did, once the event `former` is called `event`.
pub spec fn says_the_same(after: Arrow, before: Arrow, former: Str, event: Str) -> Bool {
  after.target == before.target
    and after.action == before.action
    and (if before.event == former { after.event == event } else { after.event == before.event })
    and every now: Combination { after.condition.holds(now) == before.condition.holds(now) }
}

// Whether a box's arrows say just what they did, and those for any third event are untouched.
pub spec fn are_merged(before: [Arrow], after: [Arrow], former: Str, event: Str) -> Bool {
  (every was in before {
    any arrow in after { says_the_same(arrow, was, former, event) }
  })
    and (every arrow in after {
      any was in before { says_the_same(arrow, was, former, event) }
    })
    and every other: Text {
      if other != former and other != event {
        after.filter(arrow => arrow.event == other) == before.filter(arrow => arrow.event == other)
      }
    }
}

// Whether the boxes are as they were, and each has had its arrows merged.
pub spec fn is_merge(before: [State], after: [State], former: Str, event: Str) -> Bool {
  after.size == before.size and every at, state in after {
    state == State { ..before[at], arrows: state.arrows }
      and are_merged(before[at].arrows, state.arrows, former, event)
  }
}
