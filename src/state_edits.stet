part of diagram

// The edits that add, rename, remove and move states.

// Adds a state after those that are already in `parent`, and returns its position.
pub fn Diagram.add_state(edit self, typed_name: Str, parent: Size?) -> Size {
  name = clean_name(typed_name)
  if @find(name) is not none { fail Refusal.state_exists(name) }

  slot = @make_room(parent)
  (_, end) = @inside(parent)
  @states.insert(end, State { name, depth: @depth_inside(parent), slot })
  end
}

pub fn Diagram.rename_state(edit self, at: Size, typed_name: Str) {
  name = clean_name(typed_name)
  if @find(name) is some(other) and other != at { fail Refusal.state_exists(name) }

  former = Target.state(replace(edit @states[at].name, name))
  @states = @states.map(state => State {
    ..state,
    arrows: state.arrows.map(arrow => if arrow.target == former {
      Arrow { ..arrow, target: :state(name) }
    } else {
      arrow
    }),
  })
}

// Removes everything inside the state too, and every arrow that leads to what's removed.
pub fn Diagram.remove_state(edit self, at: Size) {
  end = @end_of(at)
  removed = Set.of(@states[at..end].map(state => state.name))
  @states.remove_range(at, end)
  spec kept = @states
  prove is_box(old @states, at, end)
  prove is_outline(kept)
  prove every name: Text {
    kept.count(state => state.name == name) <= (old @states).count(state => state.name == name)
  }

  prove every state in kept { (old @states).has(state) }
  prove every state in kept { kept.count(other => other.name == state.name) == 1 }
  prove every state in old @states {
    removed.has(state.name) or has_target(kept, :state(state.name))
  }

  @states = @states.map(state => State {
    ..state,
    arrows: state.arrows.filter(arrow => not (arrow.target is :state(name) and removed.has(name))),
  })

  prove every index in 0..kept.size { has_target(@states, :state(kept[index].name)) } by {
    prove @states[index].name == kept[index].name
  }

  prove every state in kept {
    every arrow in state.arrows {
      if arrow.target is :state(name) and not removed.has(name) { has_target(kept, arrow.target) }
    }
  }
}

// Moves a state, with everything inside it, to the end of `parent`. If it's already directly in
// there, it stays where it is, so that it doesn't stop being the start state.
pub fn Diagram.move_state(edit self, at: Size, parent: Size?) {
  require at < @states.size
  require if parent is some(box) { box < @states.size }
  claim fails == (parent is some(box) and is_within(old @states, box, at))
  claim if fails or parent == (old self).parent(at) { self == old self }

  // No state or arrow is lost or made up.
  claim @events == old @events and @states.size == old @states.size
  claim every before in old @states { has_match(@states, before) }

  // It takes its contents into `parent`, and nothing else changes its box or its order.
  claim if succeeds and parent != (old self).parent(at) {
    is_regrouped(old @states, @states, at, parent)
      and keeps_order(old @states, @states, at)
      and comes_last(old @states, @states, at, parent)
  }

  if parent is some(box) and @contains(at, box) { fail Refusal.inside_itself }
  if parent == @parent(at) { return }

  @states[at].slot = @make_room(parent)
  (_, destination) = @inside(parent)
  end = @end_of(at)
  @states = relocated(@states, at, end, destination, @depth_inside(parent))
  proof relocation_moves(old @states, @states, at, end, destination, parent)
}

// Makes a state the one that's entered when the box around it is, or when the protocol begins.
pub fn Diagram.make_start(edit self, at: Size) {
  require at < @states.size

  claim @events == old @events and @states.size == old @states.size
  claim every before in old @states { has_match(@states, before) }

  // It comes first in the box that it was in, and nothing else changes its box or its order.
  spec around = (old self).parent(at)
  claim place_in(@states, old @states, at) == if around is some(box) { box + 1 } else { 0 }
  claim is_regrouped(old @states, @states, at, around) and keeps_order(old @states, @states, at)

  parent = @parent(at)
  (first, _) = @inside(parent)
  end = @end_of(at)
  @states = relocated(@states, at, end, first, @states[at].depth)
  proof relocation_moves(old @states, @states, at, end, first, parent)
}

// Returns the outline with the box at `first..end` moved to just before `destination`, at `depth`.
fn relocated(
  states: [State],
  first: Size,
  end: Size,
  destination: Size,
  depth: Size,
) -> List<State> {
  require first < end <= states.size and destination <= states.size
  require destination <= first or end <= destination
  proved require is_outline(states) and is_box(states, first, end)
  proved require destination == states.size or states[destination].depth <= depth
  proved require depth <= if destination == 0 { 0 } else { states[destination - 1].depth + 1 }
  proved require if destination == end { depth <= states[first].depth }
  claim result.size == states.size and every state in states { has_match(result, state) }
  claim every name: Text {
    result.count(state => state.name == name) == states.count(state => state.name == name)
  }

  claim every after in result { has_match(states, after) }
  claim is_outline(result)
  claim is_relocation(states, result, first, end, destination, depth)
  claim every target: Target {
    if has_target(states, target) { has_target(result, target) }
  }

  shift = depth - states[first].depth
  moved = states[first..end].map(state => State { ..state, depth: state.depth + shift })
  prove every name: Text {
    moved.count(state => state.name == name)
      == states[first..end].count(state => state.name == name)
  }

  prove if destination <= first {
    states
      == states[..destination] + states[destination..first] + states[first..end] + states[end..]
  } else {
    states
      == states[..first] + states[first..end] + states[end..destination] + states[destination..]
  }

  outline = if destination <= first {
    states[..destination] + moved + states[destination..first] + states[end..]
  } else {
    states[..first] + states[end..destination] + moved + states[destination..]
  }

  prove every at in 0..states.size { has_match(outline, states[at]) } by {
    spec to = position_after(at, first, end, destination)
    prove outline[to].name == states[at].name and outline[to].arrows == states[at].arrows
  }

  outline
}

// Moves a state this many columns right and rows down, as they're drawn.
pub fn Diagram.slide(edit self, at: Size, columns: Int, rows: Int) {
  // Renumbering the slots would count as an edit.
  if columns == 0 and rows == 0 { return }

  @pack(@parent(at))
  slot = @states[at].slot
  @set_slot(at, Slot { column: slot.column + columns, row: slot.row + rows })
}

// Puts a state in this slot of its box. A state that's there already changes places with it.
pub fn Diagram.set_slot(edit self, at: Size, slot: Slot) {
  siblings = @children(@parent(at))
  if siblings.first_where(other => @states[other].slot == slot) is some(other) {
    @states[other].slot = @states[at].slot
  }

  @states[at].slot = slot
}

// Returns a free slot in this box.
fn Diagram.make_room(edit self, parent: Size?) -> Slot {
  @pack(parent)
  slots.first_free(@slots_in(parent))
}

fn Diagram.pack(edit self, parent: Size?) {
  claim @events == old @events and @states.size == old @states.size
  claim every at, state in @states { state == State { ..(old @states)[at], slot: state.slot } }

  packed = @slots_in(parent)
  for index, child in @children(parent) { @states[child].slot = packed[index] }
}
