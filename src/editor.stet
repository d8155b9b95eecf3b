// The diagram that's being edited. This knows nothing about the screen.
import ./analysis { Analysis }
import ./changes { Change }
import ./diagram { Clauses, Diagram, Draft }
import ./names
import ./transitions { Table }

part merging_proofs

// States, events and arrows are given by their positions.
pub type Edit =
  | add_state(name: Text, parent: Size?)
  | rename_state(Size, name: Text)
  | move_state(Size, parent: Size?)
  | slide(Size, columns: Int, rows: Int)
  | make_start(Size)
  | remove_state(Size)
  | add_event(Text)
  | rename_event(Size, name: Text)
  | merge_event(Size, into: Size)
  | remove_event(Size)
  | finish_arrow(from: Size, Draft, to: Size?)
  | amend_arrow(from: Size, index: Size, Clauses)
  | remove_arrow(from: Size, index: Size)

// Tables are compared by name, but a new name isn't a change in what the protocol does.
fn Edit.is_renaming(self) -> Bool { self is :rename_state(_, _) | :rename_event(_, _) }

// Returns the edit that gives an event this name, which is a merge if another event has it.
pub fn Edit.naming_event(drawn: Diagram, index: Size, typed_name: Str) -> Edit {
  if drawn.events.find(names.clean_name(typed_name)) is some(into) and into != index {
    return :merge_event(index, into)
  }

  :rename_event(index, typed_name)
}

// A diagram to go back or forward to, across `step`.
data Version { diagram: Diagram, selected: Size?, step: Edit }

// The screen's state is copied for every key, so whatever is large is Frozen.
pub type Editor {
  pub readonly current: Frozen<Analysis>,
  // This is none only when there are no states.
  pub readonly selected: Size?,
  // The entries that the last edit, undo or redo changed.
  pub readonly changes: Frozen<List<Change>> = Frozen.of([]),
  past: List<Frozen<Version>> = [],
  future: List<Frozen<Version>> = [],
}

pub fn Editor.new(take drawn: Diagram) -> Editor {
  selected: Size? = if drawn.states.is_empty() { none } else { 0 }
  Editor { current: Frozen.of(Analysis.of(drawn)), selected }
}

pub fn Editor.name(self, at: Size) -> Str { @current.diagram.states[at].name }

pub fn Editor.select(edit self, at: Size) {
  require at < @current.diagram.states.size

  @selected = at
}

// Returns the diagram after an edit.
pub fn edited(take drawn: Diagram, step: Edit) -> Diagram {
  match step {
    :add_state(name, parent) => _ = drawn.add_state(name, parent)
    :rename_state(at, name) => drawn.rename_state(at, name)
    :move_state(at, parent) => drawn.move_state(at, parent)
    :slide(at, columns, rows) => drawn.slide(at, columns, rows)
    :make_start(at) => drawn.make_start(at)
    :remove_state(at) => drawn.remove_state(at)
    :add_event(name) => drawn.add_event(name)
    :rename_event(index, name) => drawn.rename_event(index, name)
    :merge_event(index, into) => drawn.merge_event(index, into)
    :remove_event(index) => drawn.remove_event(index)
    :finish_arrow(from, draft, to) => drawn.finish_arrow(from, draft, to)
    :amend_arrow(from, index, typed) => drawn.amend_arrow(from, index, typed)
    :remove_arrow(from, index) => drawn.remove_arrow(from, index)
  }

  drawn
}

// Returns the state to select once `step` has turned the current diagram into `after`.
fn Editor.selection_after(self, step: Edit, after: Diagram) -> Size? {
  match step {
    :add_state(_, _) => after.states.find_where(state => @current.diagram.find(state.name) is none)
    :move_state(at, _) | :make_start(at) => after.position(@name(at))
    :remove_state(at) => if after.states.is_empty() { none } else { max(at - 1, 0) }
    else => @selected
  }
}

// Returns the entries that moving a state would change.
pub fn Editor.preview_move(self, at: Size, parent: Size?) -> List<Change> {
  claim if succeeds {
    result == changes.between(
      Table.of(@current.diagram),
      Table.of(edited(@current.diagram, :move_state(at, parent))),
    )
  }

  changes.between(@current.grid, Table.of(edited(@current.diagram, :move_state(at, parent))))
}

// Whether the editor lists just the entries that `step` changed, on the way here from `before`.
spec fn Editor.lists_changes(self, before: Editor, step: Edit) -> Bool {
  if step is :rename_state(_, _) | :rename_event(_, _) { return @changes.value.is_empty() }
  @changes.value == changes.between(before.current.grid, @current.grid)
}

// Whether `now` has the versions of `before`, and then the diagram that was left by `step`.
spec fn remembers(
  now: [Frozen<Version>],
  before: [Frozen<Version>],
  left: Diagram,
  step: Edit,
) -> Bool {
  now.size == before.size + 1
    and now[..before.size] == before
    and now[before.size].diagram == left
    and now[before.size].step == step
}

// Returns whether the step was an edit. One that leaves the diagram as it was isn't.
pub fn Editor.apply(edit self, step: Edit) -> Bool {
  claim succeeds == (edited(old @current.diagram, step) returns _)
  claim if succeeds { @current.diagram == edited(old @current.diagram, step) }
  claim if succeeds { result == (@current.diagram != old @current.diagram) }

  // Whatever makes no edit leaves the last one's changes, and what can be undone and redone.
  claim if fails or @current.diagram == old @current.diagram { identical(self, old self) }

  // The next undo comes back across an edit, and there's nothing to redo.
  claim if @current.diagram != old @current.diagram {
    @lists_changes(old self, step)
      and remembers(@past, old @past, old @current.diagram, step)
      and @future.is_empty()
  }

  // A drop changes just what its preview said that it would.
  claim if succeeds and step is :move_state(at, parent) {
    if (old self).preview_move(at, parent) returns preview {
      if @current.diagram == old @current.diagram {
        preview.is_empty()
      } else {
        @changes.value == preview
      }
    }
  }

  drawn = edited(@current.diagram, step)
  if drawn == @current.diagram { return false }

  selected = @selection_after(step, drawn)
  @past.push(@go_to(Version { diagram: drawn, selected, step }))
  @future.clear()
  true
}

// Returns false if there's nothing to undo.
pub fn Editor.undo(edit self) -> Bool {
  claim result == not (old @past).is_empty()
  claim if (old @past).last() is some(back) {
    @current.diagram == back.diagram
      and @lists_changes(old self, back.step)
      and @past == (old @past)[..(old @past).size - 1]
      and remembers(@future, old @future, old @current.diagram, back.step)
  } else {
    identical(self, old self)
  }

  version = @past.pop() else return false
  @future.push(@go_to(version.value))
  true
}

// Returns false if there's nothing to redo.
pub fn Editor.redo(edit self) -> Bool {
  claim result == not (old @future).is_empty()
  claim if (old @future).last() is some(next) {
    @current.diagram == next.diagram
      and @lists_changes(old self, next.step)
      and @future == (old @future)[..(old @future).size - 1]
      and remembers(@past, old @past, old @current.diagram, next.step)
  } else {
    identical(self, old self)
  }

  version = @future.pop() else return false
  @past.push(@go_to(version.value))
  true
}

// Returns the version that was left.
fn Editor.go_to(edit self, version: Version) -> Frozen<Version> {
  left = Version { diagram: @current.diagram, selected: @selected, step: version.step }
  next = Analysis.of(version.diagram)
  @changes = Frozen.of(
    if version.step.is_renaming() { [] } else { changes.between(@current.grid, next.grid) }
  )
  @current = Frozen.of(next)
  @selected = version.selected
  Frozen.of(left)
}
