// A protocol's states, events and arrows.
//
// The states are kept as an outline: each box is followed by everything inside it, one level
// deeper. So a box can't be inside itself, and the state right after a box is its start state.
// Functions take a state's position in the outline. An edit may change positions, so whatever has
// to outlast one, such as an arrow, holds the state's name.
import ./conditions { Combination, Condition }
import ./names { clean_name, clean_optional }
import ./refusals { Refusal, max_facts }
import ./slots { Slot }

part edit_specs, moving_proofs

// `ignored` answers an event by staying in whichever innermost state received it.
pub type Target = state(Text) | ignored

pub data Arrow {
  event: Text,
  target: Target,
  condition: Condition = conditions.always,
  action: Text? = none,
}

// An arrow's optional parts, as they're typed. One that's blank is left out.
pub data Clauses { condition: Text = "", action: Text = "" }

// An arrow that has no target yet. Only a diagram makes one, which checks its parts. Like a
// position, it's good until that diagram's next edit.
pub type Draft {
  pub readonly event: Text,
  pub readonly condition: Condition,
  pub readonly action: Text?,
}

// `slot` is where it's drawn in the box around it, and `arrows` are those that leave it.
pub data State { name: Text, depth: Size, slot: Slot, arrows: List<Arrow> = [] }

pub type Diagram { pub readonly states: List<State> = [], pub readonly events: List<Text> = [] }
  // No two states or events share a name, so none has two rows or columns in the table.
  claim every state in @states { @states.count(other => other.name == state.name) == 1 }
  claim every event in @events { @events.count(other => other == event) == 1 }

  // Every arrow's event has a column in the table.
  claim every state in @states {
    every arrow in state.arrows { @events.has(arrow.event) }
  }

  // So each state's depth is the number of boxes around it.
  claim is_outline(@states)

  // Every arrow leads to a state that exists.
  claim every state in @states {
    every arrow in state.arrows { has_target(@states, arrow.target) }
  }

// Whether the states begin at depth 0, and each is at most one level deeper than the one before.
pub spec fn is_outline(states: [State]) -> Bool {
  every at in 0..states.size {
    states[at].depth <= if at == 0 { 0 } else { states[at - 1].depth + 1 }
  }
}

pub spec fn has_target(states: [State], target: Target) -> Bool {
  if target is :state(name) {
    any state in states { state.name == name }
  } else {
    true
  }
}

pub fn Diagram.new() -> Diagram { Diagram {} }

// Whether `inner` is `outer` itself, or is inside it at any depth.
pub spec fn is_within(states: [State], inner: Int, outer: Int) -> Bool {
  0 <= outer <= inner < states.size
    and every between in outer + 1..=inner { states[between].depth > states[outer].depth }
}

pub fn Diagram.find(self, name: Str) -> Size? { @states.find_where(state => state.name == name) }

// For a name that came from this diagram, such as an arrow's target.
pub fn Diagram.position(self, name: Str) -> Size {
  claim result < @states.size and @states[result].name == name

  @find(name) else panic("the diagram has no such state")
}

// Returns the position after the last state that's inside this one.
pub fn Diagram.end_of(self, at: Size) -> Size {
  require at < @states.size
  claim at < result <= @states.size and is_box(@states, at, result)
  claim every inner in 0..@states.size { is_within(@states, inner, at) == (at <= inner < result) }

  var end = at + 1
  while end < @states.size and @states[end].depth > @states[at].depth { end += 1 }
  end
}

pub fn Diagram.contains(self, outer: Size, inner: Size) -> Bool {
  require outer < @states.size and inner < @states.size
  claim result == is_within(@states, inner, outer)

  outer <= inner < @end_of(outer)
}

pub fn Diagram.is_innermost(self, at: Size) -> Bool {
  require at < @states.size
  claim result
    == every inner in 0..@states.size { inner == at or not is_within(@states, inner, at) }

  prove if at + 1 < @states.size {
    is_within(@states, at + 1, at) == (@states[at + 1].depth > @states[at].depth)
  }

  at + 1 == @states.size or @states[at + 1].depth <= @states[at].depth
}

// Returns the box directly around this state, or none at the top level.
pub fn Diagram.parent(self, at: Size) -> Size? {
  require at < @states.size
  claim @states[at].depth == depth_in(@states, result)
  claim if result is some(box) { box < at and is_within(@states, at, box) }

  @states[..at].find_last_where(state => state.depth < @states[at].depth)
}

// Whether `levels` are a state and the boxes around it, innermost first.
pub spec fn are_levels(levels: [Size], states: [State], at: Int) -> Bool {
  (every box in levels { is_within(states, at, box) })
    and (every box in 0..states.size {
      if is_within(states, at, box) { levels.has(box) }
    })
    and every i in 0..levels.size {
      every j in i + 1..levels.size { levels[j] < levels[i] }
    }
}

// Returns this state and the boxes around it, innermost first.
pub fn Diagram.levels(self, at: Size) -> List<Size> {
  require at < @states.size
  claim are_levels(result, @states, at)

  var levels: List<Size> = [at], depth = @states[at].depth
  for box in reverse 0..at {
    invariant every between in box..=at { depth <= @states[between].depth }
    invariant any between in box..=at { depth == @states[between].depth }
    invariant every level in levels { box <= level and is_within(@states, at, level) }

    if @states[box].depth < depth {
      levels.push(box)
      depth = @states[box].depth
    }
  }

  levels
}

// Returns the innermost state that's reached by entering this box, and each start state in turn.
pub fn Diagram.landing(self, box: Size) -> Size {
  require box < @states.size
  claim is_within(@states, result, box) and @is_innermost(result)
  claim every passed in box..result { is_within(@states, passed + 1, passed) }

  var at = box
  while not @is_innermost(at) { at += 1 }

  at
}

// Returns the states directly inside a box, or those at the top level, with the start state first.
pub fn Diagram.children(self, parent: Size?) -> List<Size> {
  (first, end) = @inside(parent)
  var children = List<Size>(), at = first
  while at < end {
    children.push(at)
    at = @end_of(at)
  }

  children
}

// Returns the range of positions inside a box, or inside the top level.
fn Diagram.inside(self, parent: Size?) -> (Size, Size) {
  if parent is some(box) { (box + 1, @end_of(box)) } else { (0, @states.size) }
}

pub spec fn depth_in(states: [State], parent: Size?) -> Int {
  if parent is some(box) and box < states.size { states[box].depth + 1 } else { 0 }
}

fn Diagram.depth_inside(self, parent: Size?) -> Size {
  if parent is some(box) { @states[box].depth + 1 } else { 0 }
}

// Returns the slot of each of `children(parent)`, with no empty column or row among them.
pub fn Diagram.slots_in(self, parent: Size?) -> List<Slot> {
  slots.packed(@children(parent).map(child => @states[child].slot))
}

fn Diagram.pack(edit self, parent: Size?) {
  claim @events == old @events and @states.size == old @states.size
  claim every at, state in @states { state == State { ..(old @states)[at], slot: state.slot } }

  packed = @slots_in(parent)
  for index, child in @children(parent) { @states[child].slot = packed[index] }
}

// Returns a free slot in this box.
fn Diagram.make_room(edit self, parent: Size?) -> Slot {
  @pack(parent)
  slots.first_free(@slots_in(parent))
}

// Puts a state in this slot of its box. A state that's there already changes places with it.
pub fn Diagram.set_slot(edit self, at: Size, slot: Slot) {
  siblings = @children(@parent(at))
  if siblings.first_where(other => @states[other].slot == slot) is some(other) {
    @states[other].slot = @states[at].slot
  }

  @states[at].slot = slot
}

// Moves a state this many columns right and rows down, as they're drawn.
pub fn Diagram.slide(edit self, at: Size, columns: Int, rows: Int) {
  // Renumbering the slots would count as an edit.
  if columns == 0 and rows == 0 { return }

  @pack(@parent(at))
  slot = @states[at].slot
  @set_slot(at, Slot { column: slot.column + columns, row: slot.row + rows })
}

// Adds a state after those that are already in `parent`, and returns its position.
pub fn Diagram.add_state(edit self, typed_name: Str, parent: Size?) -> Size {
  name = clean_name(typed_name)
  if @find(name) is not none { fail Refusal.state_exists(name) }

  slot = @make_room(parent)
  (_, end) = @inside(parent)
  @states.insert(end, State { name, depth: @depth_inside(parent), slot })
  end
}

// Refuses a new name that would read like another event with a condition or an action. This is for
// prompts alone, since a file may have such an event already.
pub fn Diagram.check_event_name(self, typed_name: Str) {
  name = clean_name(typed_name)
  is_label = name.has('[') or name.has(']') or name.contains(" / ")
  if is_label and not @events.has(name) { fail Refusal.label_as_event }
}

pub fn Diagram.add_event(edit self, typed_name: Str) {
  name = clean_name(typed_name)
  if @events.has(name) { fail Refusal.event_exists(name) }

  @events.push(name)
}

pub fn Arrow.clauses(self) -> Clauses {
  Clauses { condition: @condition.text(), action: @action else "" }
}

fn Arrow.is_copy_of(self, other: Arrow) -> Bool {
  @event == other.event
    and @target == other.target
    and @action == other.action
    and @condition.is_same_as(other.condition)
}

// Returns the different facts that an event's arrows name.
fn Diagram.facts_for(self, event: Str) -> Set<Text> {
  var facts = Set<Text>()
  for state in @states {
    for arrow in state.arrows {
      if arrow.event == event { facts.extend(arrow.condition.facts()) }
    }
  }

  facts
}

// Reads what was typed for an arrow, or refuses it.
pub fn Diagram.draft_arrow(self, typed_event: Str, typed: Clauses) -> Draft {
  event = clean_name(typed_event)
  condition = conditions.parse(typed.condition)
  if not condition.is_always()
      and @facts_for(event).union(Set.of(condition.facts())).size > max_facts {
    fail Refusal.too_many_facts(event)
  }

  Draft { event, condition, action: clean_optional(typed.action) }
}

// Returns a draft that answers one of the cases in this column of the table.
pub fn Diagram.draft_for_case(self, column: Size, condition: Condition) -> Draft {
  require @facts_for(@events[column]).has_all(Set.of(condition.facts()))

  Draft { event: @events[column], condition, action: none }
}

// Adds the event too, if it's new. With no `to`, the state ignores the event. An arrow that
// competes with another is accepted, so that the table can report the mistake.
pub fn Diagram.finish_arrow(edit self, from: Size, draft: Draft, to: Size?) {
  target: Target = if to is some(at) { :state(@states[at].name) } else { :ignored }
  arrow = Arrow { event: draft.event, target, condition: draft.condition, action: draft.action }
  if @states[from].arrows.any(other => other.is_copy_of(arrow)) { fail Refusal.arrow_exists }

  @events.push_unique(arrow.event)
  @states[from].arrows.push(arrow)
}

// Drafts an arrow and finishes it, for when its target is known from the start.
pub fn Diagram.add_arrow(
  edit self,
  from: Size,
  typed_event: Str,
  to: Size?,
  typed: Clauses = Clauses {},
) {
  @finish_arrow(from, @draft_arrow(typed_event, typed), to)
}

// Changes an arrow's condition and action. It keeps its place among the box's arrows, since that
// orders the facts.
pub fn Diagram.amend_arrow(edit self, from: Size, index: Size, typed: Clauses) {
  // Its old condition doesn't count toward the limit, and it's no copy of itself.
  var others = copy self
  others.remove_arrow(from, index)

  former = @states[from].arrows[index]
  draft = others.draft_arrow(former.event, typed)
  arrow = Arrow { ..former, condition: draft.condition, action: draft.action }
  if others.states[from].arrows.any(other => other.is_copy_of(arrow)) { fail Refusal.arrow_exists }

  @states[from].arrows[index] = arrow
}

// Moves a state, with everything inside it, to the end of `parent`. If it's already directly in
// there, it stays where it is, so that it doesn't stop being the start state.
pub fn Diagram.move_state(edit self, at: Size, parent: Size?) {
  require at < @states.size
  require if parent is some(box) { box < @states.size }
  claim fails == (parent is some(box) and is_within(old @states, box, at))
  claim if fails or parent == (old self).parent(at) { self == old self }

  // No state or arrow is lost or made up.
  claim @events == old @events and @states.size == old @states.size
  claim every before in old @states { has_match(@states, before) }

  // It takes its contents into `parent`, and nothing else changes its box or its order.
  claim if succeeds and parent != (old self).parent(at) {
    is_regrouped(old @states, @states, at, parent)
      and keeps_order(old @states, @states, at)
      and comes_last(old @states, @states, at, parent)
  }

  if parent is some(box) and @contains(at, box) { fail Refusal.inside_itself }
  if parent == @parent(at) { return }

  @states[at].slot = @make_room(parent)
  (_, destination) = @inside(parent)
  end = @end_of(at)
  @states = relocated(@states, at, end, destination, @depth_inside(parent))
  proof relocation_moves(old @states, @states, at, end, destination, parent)
}

// Makes a state the one that's entered when the box around it is, or when the protocol begins.
pub fn Diagram.make_start(edit self, at: Size) {
  require at < @states.size

  claim @events == old @events and @states.size == old @states.size
  claim every before in old @states { has_match(@states, before) }

  // It comes first in the box that it was in, and nothing else changes its box or its order.
  spec around = (old self).parent(at)
  claim place_in(@states, old @states, at) == if around is some(box) { box + 1 } else { 0 }
  claim is_regrouped(old @states, @states, at, around) and keeps_order(old @states, @states, at)

  parent = @parent(at)
  (first, _) = @inside(parent)
  end = @end_of(at)
  @states = relocated(@states, at, end, first, @states[at].depth)
  proof relocation_moves(old @states, @states, at, end, first, parent)
}

// Returns the outline with the box at `first..end` moved to just before `destination`, at `depth`.
fn relocated(
  states: [State],
  first: Size,
  end: Size,
  destination: Size,
  depth: Size,
) -> List<State> {
  require first < end <= states.size and destination <= states.size
  require destination <= first or end <= destination
  proved require is_outline(states) and is_box(states, first, end)
  proved require destination == states.size or states[destination].depth <= depth
  proved require depth <= if destination == 0 { 0 } else { states[destination - 1].depth + 1 }
  proved require if destination == end { depth <= states[first].depth }
  claim result.size == states.size and every state in states { has_match(result, state) }
  claim every name: Text {
    result.count(state => state.name == name) == states.count(state => state.name == name)
  }

  claim every after in result { has_match(states, after) }
  claim is_outline(result)
  claim is_relocation(states, result, first, end, destination, depth)
  claim every target: Target {
    if has_target(states, target) { has_target(result, target) }
  }

  shift = depth - states[first].depth
  moved = states[first..end].map(state => State { ..state, depth: state.depth + shift })
  prove every name: Text {
    moved.count(state => state.name == name)
      == states[first..end].count(state => state.name == name)
  }

  prove if destination <= first {
    states
      == states[..destination] + states[destination..first] + states[first..end] + states[end..]
  } else {
    states
      == states[..first] + states[first..end] + states[end..destination] + states[destination..]
  }

  outline = if destination <= first {
    states[..destination] + moved + states[destination..first] + states[end..]
  } else {
    states[..first] + states[end..destination] + moved + states[destination..]
  }

  prove every at in 0..states.size { has_match(outline, states[at]) } by {
    spec to = position_after(at, first, end, destination)
    prove outline[to].name == states[at].name and outline[to].arrows == states[at].arrows
  }

  outline
}

// Whether `first..end` is a state with everything inside it.
pub spec fn is_box(states: [State], first: Int, end: Int) -> Bool {
  is_within(states, end - 1, first)
    and (end == states.size or states[end].depth <= states[first].depth)
}

pub fn Diagram.rename_state(edit self, at: Size, typed_name: Str) {
  name = clean_name(typed_name)
  if @find(name) is some(other) and other != at { fail Refusal.state_exists(name) }

  former = Target.state(replace(edit @states[at].name, name))
  @states = @states.map(state => State {
    ..state,
    arrows: state.arrows.map(arrow => if arrow.target == former {
      Arrow { ..arrow, target: :state(name) }
    } else {
      arrow
    }),
  })
}

pub fn Diagram.rename_event(edit self, index: Size, typed_name: Str) {
  name = clean_name(typed_name)
  if @events.has(name) and @events[index] != name { fail Refusal.event_exists(name) }

  former = replace(edit @events[index], name)
  prove every event in old @events { event == former or @events.has(event) }
  @states = @states.map(state => State {
    ..state,
    arrows: state.arrows.map(arrow => if arrow.event == former {
      Arrow { ..arrow, event: name }
    } else {
      arrow
    }),
  })
}

// Gives one event's arrows to another, and removes its column.
pub fn Diagram.merge_event(edit self, index: Size, into: Size) {
  require index < @events.size and into < @events.size and index != into
  claim fails
    == ((old self).facts_for((old @events)[into])
        .union((old self).facts_for((old @events)[index])).size
      > max_facts)
  claim if fails { self == old self }

  // Only its column goes, and nothing that an arrow said is lost or made up.
  claim if succeeds {
    @events == (old @events)[..index] + (old @events)[index + 1..]
      and is_merge(old @states, @states, (old @events)[index], (old @events)[into])
  }

  name = @events[into]
  if @facts_for(name).union(@facts_for(@events[index])).size > max_facts {
    fail Refusal.too_many_facts(name)
  }

  former = @events.remove(index)
  @states = @states.map(state => State { ..state, arrows: merged(state.arrows, former, name) })
}

// Returns a box's arrows, with those for `former` given to `event`. A box can't have two copies of
// an arrow, so the older one stands for both.
fn merged(arrows: [Arrow], former: Str, event: Str) -> List<Arrow> {
  claim are_merged(arrows, result, former, event)

  var kept = List<Arrow>()
  for done, arrow in arrows {
    // The arrows that are kept say just what those that are done did.
    invariant are_merged(arrows[..done], kept, former, event)

    renamed = if arrow.event == former { Arrow { ..arrow, event } } else { arrow }
    if renamed.event != event or not kept.any(older => older.is_copy_of(renamed)) {
      kept.push(renamed)
    }
  }

  kept
}

// Removes everything inside the state too, and every arrow that leads to what's removed.
pub fn Diagram.remove_state(edit self, at: Size) {
  end = @end_of(at)
  removed = Set.of(@states[at..end].map(state => state.name))
  @states.remove_range(at, end)
  spec kept = @states
  prove is_box(old @states, at, end)
  prove is_outline(kept)
  prove every name: Text {
    kept.count(state => state.name == name) <= (old @states).count(state => state.name == name)
  }

  prove every state in kept { (old @states).has(state) }
  prove every state in kept { kept.count(other => other.name == state.name) == 1 }
  prove every state in old @states {
    removed.has(state.name) or has_target(kept, :state(state.name))
  }

  @states = @states.map(state => State {
    ..state,
    arrows: state.arrows.filter(arrow => not (arrow.target is :state(name) and removed.has(name))),
  })

  prove every index in 0..kept.size { has_target(@states, :state(kept[index].name)) } by {
    prove @states[index].name == kept[index].name
  }

  prove every state in kept {
    every arrow in state.arrows {
      if arrow.target is :state(name) and not removed.has(name) { has_target(kept, arrow.target) }
    }
  }
}

// Removes the event's arrows too.
pub fn Diagram.remove_event(edit self, index: Size) {
  event = @events.remove(index)
  for edit state in @states { state.arrows.retain(arrow => arrow.event != event) }
}

// The event stays even if this was its last arrow, so that the table shows it as unanswered.
pub fn Diagram.remove_arrow(edit self, from: Size, index: Size) {
  _ = @states[from].arrows.remove(index)
}
