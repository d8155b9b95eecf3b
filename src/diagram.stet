// A protocol's states, events and arrows. The edits are in this module's parts.
//
// The states are kept as an outline: each box is followed by everything inside it, one level
// deeper. So a box can't be inside itself, and the state right after a box is its start state.
// Functions take a state's position in the outline. An edit may change positions, so whatever has
// to outlast one, such as an arrow, holds the state's name.
import ./conditions { Combination, Condition }
import ./names { clean_name, clean_optional }
import ./refusals { Refusal, max_facts }
import ./slots { Slot }

part state_edits, event_edits, arrow_edits, edit_specs, moving_proofs

// `ignored` answers an event by staying in whichever innermost state received it.
pub type Target = state(Text) | ignored

pub data Arrow {
  event: Text,
  target: Target,
  condition: Condition = conditions.always,
  action: Text? = none,
}

// An arrow's optional parts, as they're typed. One that's blank is left out.
pub data Clauses { condition: Text = "", action: Text = "" }

pub fn Arrow.clauses(self) -> Clauses {
  Clauses { condition: @condition.text(), action: @action else "" }
}

fn Arrow.is_copy_of(self, other: Arrow) -> Bool {
  @event == other.event
    and @target == other.target
    and @action == other.action
    and @condition.is_same_as(other.condition)
}

// `slot` is where it's drawn in the box around it, and `arrows` are those that leave it.
pub data State { name: Text, depth: Size, slot: Slot, arrows: List<Arrow> = [] }

pub type Diagram { pub readonly states: List<State> = [], pub readonly events: List<Text> = [] }
  // No two states or events share a name, so none has two rows or columns in the table.
  claim every state in @states { @states.count(other => other.name == state.name) == 1 }
  claim every event in @events { @events.count(other => other == event) == 1 }

  // Every arrow's event has a column in the table.
  claim every state in @states {
    every arrow in state.arrows { @events.has(arrow.event) }
  }

  // So each state's depth is the number of boxes around it.
  claim is_outline(@states)

  // Every arrow leads to a state that exists.
  claim every state in @states {
    every arrow in state.arrows { has_target(@states, arrow.target) }
  }

// Whether the states begin at depth 0, and each is at most one level deeper than the one before.
pub spec fn is_outline(states: [State]) -> Bool {
  every at in 0..states.size {
    states[at].depth <= if at == 0 { 0 } else { states[at - 1].depth + 1 }
  }
}

pub spec fn has_target(states: [State], target: Target) -> Bool {
  if target is :state(name) {
    any state in states { state.name == name }
  } else {
    true
  }
}

pub fn Diagram.new() -> Diagram { Diagram {} }

// Whether `inner` is `outer` itself, or is inside it at any depth.
pub spec fn is_within(states: [State], inner: Int, outer: Int) -> Bool {
  0 <= outer <= inner < states.size
    and every between in outer + 1..=inner { states[between].depth > states[outer].depth }
}

// Whether `first..end` is a state with everything inside it.
pub spec fn is_box(states: [State], first: Int, end: Int) -> Bool {
  is_within(states, end - 1, first)
    and (end == states.size or states[end].depth <= states[first].depth)
}

pub fn Diagram.find(self, name: Str) -> Size? { @states.find_where(state => state.name == name) }

// For a name that came from this diagram, such as an arrow's target.
pub fn Diagram.position(self, name: Str) -> Size {
  claim result < @states.size and @states[result].name == name

  @find(name) else panic("the diagram has no such state")
}

// Returns the position after the last state that's inside this one.
pub fn Diagram.end_of(self, at: Size) -> Size {
  require at < @states.size
  claim at < result <= @states.size and is_box(@states, at, result)
  claim every inner in 0..@states.size { is_within(@states, inner, at) == (at <= inner < result) }

  var end = at + 1
  while end < @states.size and @states[end].depth > @states[at].depth { end += 1 }
  end
}

pub fn Diagram.contains(self, outer: Size, inner: Size) -> Bool {
  require outer < @states.size and inner < @states.size
  claim result == is_within(@states, inner, outer)

  outer <= inner < @end_of(outer)
}

pub fn Diagram.is_innermost(self, at: Size) -> Bool {
  require at < @states.size
  claim result
    == every inner in 0..@states.size { inner == at or not is_within(@states, inner, at) }

  prove if at + 1 < @states.size {
    is_within(@states, at + 1, at) == (@states[at + 1].depth > @states[at].depth)
  }

  at + 1 == @states.size or @states[at + 1].depth <= @states[at].depth
}

// Returns the box directly around this state, or none at the top level.
pub fn Diagram.parent(self, at: Size) -> Size? {
  require at < @states.size
  claim @states[at].depth == depth_in(@states, result)
  claim if result is some(box) { box < at and is_within(@states, at, box) }

  @states[..at].find_last_where(state => state.depth < @states[at].depth)
}

// Whether `levels` are a state and the boxes around it, innermost first.
pub spec fn are_levels(levels: [Size], states: [State], at: Int) -> Bool {
  (every box in levels { is_within(states, at, box) })
    and (every box in 0..states.size {
      if is_within(states, at, box) { levels.has(box) }
    })
    and every i in 0..levels.size {
      every j in i + 1..levels.size { levels[j] < levels[i] }
    }
}

// Returns this state and the boxes around it, innermost first.
pub fn Diagram.levels(self, at: Size) -> List<Size> {
  require at < @states.size
  claim are_levels(result, @states, at)

  var levels: List<Size> = [at], depth = @states[at].depth
  for box in reverse 0..at {
    invariant every between in box..=at { depth <= @states[between].depth }
    invariant any between in box..=at { depth == @states[between].depth }
    invariant every level in levels { box <= level and is_within(@states, at, level) }

    if @states[box].depth < depth {
      levels.push(box)
      depth = @states[box].depth
    }
  }

  levels
}

// Returns the innermost state that's reached by entering this box, and each start state in turn.
pub fn Diagram.landing(self, box: Size) -> Size {
  require box < @states.size
  claim is_within(@states, result, box) and @is_innermost(result)
  claim every passed in box..result { is_within(@states, passed + 1, passed) }

  var at = box
  while not @is_innermost(at) { at += 1 }

  at
}

// Returns the states directly inside a box, or those at the top level, with the start state first.
pub fn Diagram.children(self, parent: Size?) -> List<Size> {
  (first, end) = @inside(parent)
  var children = List<Size>(), at = first
  while at < end {
    children.push(at)
    at = @end_of(at)
  }

  children
}

// Returns the range of positions inside a box, or inside the top level.
fn Diagram.inside(self, parent: Size?) -> (Size, Size) {
  if parent is some(box) { (box + 1, @end_of(box)) } else { (0, @states.size) }
}

pub spec fn depth_in(states: [State], parent: Size?) -> Int {
  if parent is some(box) and box < states.size { states[box].depth + 1 } else { 0 }
}

fn Diagram.depth_inside(self, parent: Size?) -> Size {
  if parent is some(box) { @states[box].depth + 1 } else { 0 }
}

// Returns the slot of each of `children(parent)`, with no empty column or row among them.
pub fn Diagram.slots_in(self, parent: Size?) -> List<Slot> {
  slots.packed(@children(parent).map(child => @states[child].slot))
}

// Returns the different facts that an event's arrows name.
fn Diagram.facts_for(self, event: Str) -> Set<Text> {
  var facts = Set<Text>()
  for state in @states {
    for arrow in state.arrows {
      if arrow.event == event { facts.extend(arrow.condition.facts()) }
    }
  }

  facts
}
