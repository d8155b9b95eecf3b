// Compares the diagram, its table, its problems and the editor's changes with a plain model of the
// spec, which keeps a parent for each state and shares no code with them.
import ./changes { Change }
import ./diagram { Diagram, Target }
import ./editor { Editor }
import ./entries { Answer, Entry, Outcome }
import ./problems { Problems }
import ./samples { Step, take_step }
import ./transitions { Table }

data ModelArrow { from: Text, event: Text, to: Text? }

// `order` ranks the states, and the first in each box is its start. "" is the top level.
data Model {
  order: List<Text> = [],
  parents: Map<Text, Text> = Map(),
  events: List<Text> = [],
  arrows: List<ModelArrow> = [],
}

fn Model.children(self, box: Str) -> List<Text> { @order.filter(state => @parents[state] == box) }

fn Model.is_in(self, state: Str, box: Str) -> Bool {
  state == box or (state != "" and @is_in(@parents[state], box))
}

fn Model.leaves(self, box: Str) -> List<Text> {
  inside = @children(box)
  if inside.is_empty() and box != "" { [box] } else { inside.flat_map(child => @leaves(child)) }
}

fn Model.own(self, state: Str, event: Str) -> List<ModelArrow> {
  @arrows.filter(arrow => arrow.from == state and arrow.event == event)
}

fn Model.entry(self, state: Str, event: Str) -> Answer {
  if state == "" { return :unanswered }
  outcomes = @own(state, event).map(arrow => Outcome {
    target: if arrow.to is some(box) { Target.state(@leaves(box)[0]) } else { Target.ignored },
  })

  match outcomes.size {
    0 => @entry(@parents[state], event)
    1 => :answered(state, outcomes[0])
    else => :competing(state, outcomes)
  }
}

fn Model.leads(self, from: Str, to: Str) -> Bool {
  @events.any(event => match @entry(from, event) {
    :unanswered => false
    :answered(_, only) => only.target == :state(to)
    :competing(_, rivals) => rivals.any(rival => rival.target == :state(to))
  })
}

fn Model.unreachable(self) -> Set<Text> {
  leaves = @leaves("")
  var reached = copy leaves.first_items(1)
  for _ in leaves {
    reached = leaves.filter(to => reached.any(from => from == to or @leads(from, to)))
  }

  Set.of(@order.filter(box => not reached.any(leaf => @is_in(leaf, box))))
}

fn Model.has_box(self, box: Str) -> Bool { box == "" or @order.has(box) }

fn Model.take_step(edit self, step: Step) {
  match step {
    :add(state, box) => {
      parent = box?.name else ""
      if @order.has(state.name) or not @has_box(parent) { return }
      @order.push(state.name)
      @parents[state.name] = parent
    }
    :move(state, box) => {
      parent = box?.name else ""
      if not @order.has(state.name) or not @has_box(parent) { return }
      if @is_in(parent, state.name) or @parents[state.name] == parent { return }
      @order = @order.filter(other => other != state.name) + [state.name]
      @parents[state.name] = parent
    }
    :make_start(state) => if @order.has(state.name) {
      @order.retain(other => other != state.name)
      @order.insert(0, state.name)
    }
    :connect(from, event, to) => {
      arrow = ModelArrow { from: from.name, event: event.name, to: to?.name }
      if not @order.has(from.name) or not @has_box(to?.name else "") { return }
      @events.push_unique(event.name)
      @arrows.push_unique(arrow)
    }
    :slide(_, _, _) => {}
    :remove(state) => {
      gone = @order.filter(other => @is_in(other, state.name))
      @order.retain(other => not gone.has(other))
      @arrows.retain(arrow => not gone.has(arrow.from) and not gone.has(arrow.to else ""))
    }
    :rename(state, to) => if not @order.has(to.name) { @rename_state(state.name, to.name) }
    :disconnect(from, event) => if @own(from.name, event.name).last() is some(last) {
      @arrows = @arrows.filter(arrow => arrow != last)
    }
    :add_event(event) => @events.push_unique(event.name)
    :rename_event(event, to) => if not @events.has(to.name) {
      @events = @events.map(each => renamed(each, event.name, to.name))
      for edit arrow in @arrows { arrow.event = renamed(arrow.event, event.name, to.name) }
    }
    :remove_event(event) => {
      @events.retain(other => other != event.name)
      @arrows.retain(arrow => arrow.event != event.name)
    }
  }
}

fn renamed(name: Str, from: Str, to: Str) -> Text {
  if name == from { to } else { name }
}

fn Model.rename_state(edit self, from: Str, to: Str) {
  @parents = Map.of(@order, state => (renamed(state, from, to), renamed(@parents[state], from, to)))
  @order = @order.map(state => renamed(state, from, to))
  for edit arrow in @arrows {
    arrow.from = renamed(arrow.from, from, to)
    arrow.to = arrow.to.map(state => renamed(state, from, to))
  }
}

// Returns each state in this box at any depth, with its own depth and its arrows.
fn Model.outline(self, box: Str = "", depth: Int = 0) -> List<(Text, Int, List<ModelArrow>)> {
  var lines = List<(Text, Int, List<ModelArrow>)>()
  for child in @children(box) {
    lines.push((child, depth, @arrows.filter(arrow => arrow.from == child)))
    lines.append(@outline(child, depth + 1))
  }

  lines
}

fn arrows_of(state: diagram.State) -> List<ModelArrow> {
  state.arrows.map(arrow => ModelArrow {
    from: state.name,
    event: arrow.event,
    to: if arrow.target is :state(name) { name } else { none },
  })
}

fn expect_agreement(drawn: Diagram, grid: Table, found: Problems, model: Model) {
  // The table doesn't show an arrow that's overridden, or which box an arrow points at.
  expect drawn.states.map(state => (state.name, Int(state.depth), arrows_of(state)))
    == model.outline()

  expect grid.rows.map(row => row.state) == model.leaves("") and grid.events == model.events
  var unanswered = List<(Text, Text)>(), competing = Set<(Text, Text)>()
  for row in grid.rows {
    expect row.entries == model.events.map(event => samples.whole(model.entry(row.state, event)))
    for event in model.events {
      if model.entry(row.state, event) is :unanswered { unanswered.push((row.state, event)) }
    }
  }

  for arrow in model.arrows {
    if model.own(arrow.from, arrow.event).size > 1 { competing.add((arrow.from, arrow.event)) }
  }

  expect found.unanswered.map(gap => (gap.state, gap.event)) == unanswered
  expect Set.of(found.competing.map(spot => (spot.state, spot.event))) == competing
  expect found.unreachable == model.unreachable()
}

test "any edits give the table and the problems that the model does" (steps: List<Step>) {
  var drawn = Diagram.new(), model = Model {}
  for step in samples.first_steps + steps {
    take_step(edit drawn, step)
    model.take_step(step)
    grid = Table.of(drawn)
    expect_agreement(drawn, grid, Problems.of(drawn, grid), model)
  }
}

fn Model.cell(self, state: Str, event: Str) -> Entry? {
  if @leaves("").has(state) and @events.has(event) {
    samples.whole(@entry(state, event))
  } else {
    none
  }
}

// `step` leads from one model to the other, in either direction.
fn expect_changes(listed: [Change], before: Model, after: Model, step: Step) {
  if step is :rename(_, _) | :rename_event(_, _) {
    expect listed.is_empty()
    return
  }

  var expected = List<Change>()
  for state in samples.StateName.all {
    for event in samples.EventName.all {
      (was, now) = (before.cell(state.name, event.name), after.cell(state.name, event.name))
      if was != now {
        expected.push(Change { state: state.name, event: event.name, before: was, after: now })
      }
    }
  }

  expect listed.size == expected.size and expected.all(change => listed.has(change))
}

// `step` led here from the version before. The model has no slots, so `diagram` is kept to check
// that undo and redo restore those too.
data Version { model: Model, diagram: Diagram, step: Step }

// An editor, beside every version that it can undo or redo to. `at` is the current one.
data Session { editor: Editor, versions: List<Version>, at: Size = 0 }

fn Session.new() -> Session {
  var model = Model {}
  for step in samples.first_steps { model.take_step(step) }
  drawn = samples.after_steps([])
  first = Version { model, diagram: drawn, step: samples.first_steps[0] }
  Session { editor: Editor.new(drawn), versions: [first] }
}

fn Session.expect_current(self) {
  current = @editor.current
  expect current.diagram == @versions[@at].diagram
  expect_agreement(current.diagram, current.grid, current.problems, @versions[@at].model)
}

fn Session.take_step(edit self, step: Step) {
  before = copy @versions[@at]
  var after = copy before.model
  after.take_step(step)
  is_same = after.outline() == before.model.outline() and after.events == before.model.events

  {
    wanted = samples.edit_for(before.diagram, step) else return
    if wanted is :move_state(at, parent) {
      expect_changes(@editor.preview_move(at, parent), before.model, after, step)
    }

    @editor.apply(wanted)
  } catch _ {
    expect is_same
    return @expect_current()
  }

  expect_changes(@editor.changes.value, before.model, after, step)
  drawn = copy @editor.current.diagram
  if not is_same or (step is :slide(_, _, _) and drawn != before.diagram) {
    @at += 1
    @versions = @versions[..@at] + [Version { model: after, diagram: drawn, step }]
  }

  @expect_current()
}

fn Session.undo(edit self) {
  expect @editor.undo() == (@at > 0)
  if @at > 0 {
    left = copy @versions[@at]
    @at -= 1
    expect_changes(@editor.changes.value, left.model, @versions[@at].model, left.step)
  }

  @expect_current()
}

fn Session.redo(edit self) {
  expect @editor.redo() == (@at + 1 < @versions.size)
  if @versions.get(@at + 1) is some(next) {
    expect_changes(@editor.changes.value, @versions[@at].model, next.model, next.step)
    @at += 1
  }

  @expect_current()
}

type Few = Int where 0 <= it <= 3
type Steps = List<Step> where it.size <= 6
data Round { steps: Steps, undos: Few, redos: Few }
type Rounds = List<Round> where it.size <= 8

test "any edits, undos and redos give the diagram and the changes that the model does" (
  rounds: Rounds,
) {
  var session = Session.new()
  for round in rounds {
    for step in round.steps { session.take_step(step) }
    for _ in 0..round.undos { session.undo() }
    for _ in 0..round.redos { session.redo() }
  }
}

test "every move of one state previews and lists the changes that the model does" {
  var session = Session.new()
  box: samples.StateName? = each(none, :a, :b, :c, :d, :e)
  session.take_step(:move(each(samples.StateName.all), box))
  session.undo()
  session.redo()
}
