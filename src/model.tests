// Compares the diagram, its table, its problems and the editor's changes with a plain model of the
// spec, which keeps a parent for each state and shares no code with them.
import ./changes { Change }
import ./conditions { Condition }
import ./diagram { Diagram, Target }
import ./editor { Editor }
import ./entries { Answer, Entry, Outcome }
import ./file_format
import ./generated { Extras, StateName, Step, take_step }
import ./problems { Problems }
import ./slow_checks { all_combinations }
import ./transitions { Table }

// Each fact, and whether it has to be true.
type Terms = List<(Text, Bool)>
type Cases = List<(Terms, Answer)>

data ModelArrow { from: Text, event: Text, to: Text?, terms: Terms = [], action: Text? = none }

fn meets(true_facts: [Text], terms: [(Text, Bool)]) -> Bool {
  terms.all(((fact, is_true)) => true_facts.has(fact) == is_true)
}

fn ModelArrow.is_like(self, other: ModelArrow) -> Bool {
  ModelArrow { ..self, terms: @terms.sorted() }
    == ModelArrow { ..other, terms: other.terms.sorted() }
}

// `order` ranks the states, and the first in each box is its start. "" is the top level.
data Model {
  order: List<Text> = [],
  parents: Map<Text, Text> = Map(),
  events: List<Text> = [],
  arrows: List<ModelArrow> = [],
}

fn Model.children(self, box: Str) -> List<Text> { @order.filter(state => @parents[state] == box) }

fn Model.is_in(self, state: Str, box: Str) -> Bool {
  state == box or (state != "" and @is_in(@parents[state], box))
}

fn Model.leaves(self, box: Str) -> List<Text> {
  inside = @children(box)
  if inside.is_empty() and box != "" { [box] } else { inside.flat_map(child => @leaves(child)) }
}

fn Model.own(self, state: Str, event: Str) -> List<ModelArrow> {
  @arrows.filter(arrow => arrow.from == state and arrow.event == event)
}

fn Model.applying(self, state: Str, event: Str, true_facts: [Text]) -> List<ModelArrow> {
  @own(state, event).filter(arrow => meets(true_facts, arrow.terms))
}

fn Model.answer(self, state: Str, event: Str, true_facts: [Text]) -> Answer {
  if state == "" { return :unanswered }
  outcomes = @applying(state, event, true_facts).map(arrow => Outcome {
    target: if arrow.to is some(box) { Target.state(@leaves(box)[0]) } else { Target.ignored },
    action: arrow.action,
  })

  match outcomes.size {
    0 => @answer(@parents[state], event, true_facts)
    1 => :answered(state, outcomes[0])
    else => :competing(state, outcomes)
  }
}

fn Model.answers(self, state: Str, event: Str) -> List<Answer> {
  all_combinations().map(true_facts => @answer(state, event, true_facts))
}

// A fact is listed again for each arrow that names it.
fn Model.facts(self, state: Str, event: Str) -> List<Text> {
  if state == "" { return [] }
  own = @own(state, event).flat_map(arrow => arrow.terms.map(((fact, _)) => fact))
  own + @facts(@parents[state], event)
}

// Returns the cases of the part of an entry in which `given` holds.
fn Model.cases(self, state: Str, event: Str, given: Terms = []) -> Cases {
  within = all_combinations().filter(true_facts => meets(true_facts, given))
  for fact in @facts(state, event) {
    if given.any(((known, _)) => known == fact) { continue }
    depends = within.any(
      true_facts => @answer(state, event, true_facts) != @answer(state, event, true_facts + [fact])
    )
    if depends {
      return @cases(state, event, given + [(fact, true)])
        + @cases(state, event, given + [(fact, false)])
    }
  }

  [(given, @answer(state, event, within[0]))]
}

// Returns each state that some answer leads to.
fn Model.next_states(self, from: Str) -> List<Target> {
  @events.flat_map(event => @answers(from, event)).flat_map(answer => match answer {
    :unanswered => List<Target>()
    :answered(_, only) => [only.target]
    :competing(_, rivals) => rivals.map(rival => rival.target)
  })
}

fn Model.unreachable(self) -> Set<Text> {
  leaves = @leaves("")
  next = Map.of(leaves, from => (from, @next_states(from)))
  var reached = copy leaves.first_items(1)
  for _ in leaves {
    reached = leaves.filter(to => reached.any(from => from == to or next[from].has(:state(to))))
  }

  Set.of(@order.filter(box => not reached.any(leaf => @is_in(leaf, box))))
}

fn Model.has_box(self, box: Str) -> Bool { box == "" or @order.has(box) }

fn Model.take_step(edit self, step: Step) {
  match step {
    :add(state, box) => {
      parent = box?.name else ""
      if @order.has(state.name) or not @has_box(parent) { return }
      @order.push(state.name)
      @parents[state.name] = parent
    }
    :move(state, box) => {
      parent = box?.name else ""
      if not @order.has(state.name) or not @has_box(parent) { return }
      if @is_in(parent, state.name) or @parents[state.name] == parent { return }
      @order = @order.filter(other => other != state.name) + [state.name]
      @parents[state.name] = parent
    }
    :make_start(state) => if @order.has(state.name) {
      @order.retain(other => other != state.name)
      @order.insert(0, state.name)
    }
    :connect(from, event, to) =>
      @connect(ModelArrow { from: from.name, event: event.name, to: to?.name })
    :connect_if(from, event, to, extras) => @connect(ModelArrow {
      from: from.name,
      event: event.name,
      to: to?.name,
      terms: extras.condition(),
      action: extras.action?.name,
    })
    :slide(_, _, _) => {}
    :remove(state) => {
      gone = @order.filter(other => @is_in(other, state.name))
      @order.retain(other => not gone.has(other))
      @arrows.retain(arrow => not gone.has(arrow.from) and not gone.has(arrow.to else ""))
    }
    :rename(state, to) => if not @order.has(to.name) { @rename_state(state.name, to.name) }
    :disconnect(from, event) => if @own(from.name, event.name).last() is some(last) {
      @arrows = @arrows.filter(arrow => arrow != last)
    }
    :amend_oldest(from, event, extras) => if @own(from.name, event.name).first() is some(oldest) {
      amended = ModelArrow { ..oldest, terms: extras.condition(), action: extras.action?.name }
      if @arrows.any(other => other != oldest and other.is_like(amended)) { return }
      @arrows = @arrows.map(arrow => if arrow == oldest { amended } else { arrow })
    }
    :add_event(event) => @events.push_unique(event.name)
    :rename_event(event, to) => if event != to { @rename_event(event.name, to.name) }
    :remove_event(event) => {
      @events.retain(other => other != event.name)
      @arrows.retain(arrow => arrow.event != event.name)
    }
  }
}

fn Model.connect(edit self, arrow: ModelArrow) {
  if not @order.has(arrow.from) or not @has_box(arrow.to else "") { return }
  @events.push_unique(arrow.event)
  if not @arrows.any(other => other.is_like(arrow)) { @arrows.push(arrow) }
}

fn renamed(name: Str, from: Str, to: Str) -> Text {
  if name == from { to } else { name }
}

fn Model.rename_state(edit self, from: Str, to: Str) {
  @parents = Map.of(@order, state => (renamed(state, from, to), renamed(@parents[state], from, to)))
  @order = @order.map(state => renamed(state, from, to))
  for edit arrow in @arrows {
    arrow.from = renamed(arrow.from, from, to)
    arrow.to = arrow.to.map(state => renamed(state, from, to))
  }
}

// There are too few facts here for a merge to be refused.
fn Model.rename_event(edit self, from: Str, to: Str) {
  if @events.has(to) { @events.retain(other => other != from) }
  @events = @events.map(each => renamed(each, from, to))

  // Each arrow is drawn again, oldest first, which leaves out any copy.
  for arrow in replace(edit @arrows, []) {
    @connect(ModelArrow { ..arrow, event: renamed(arrow.event, from, to) })
  }
}

// Returns each state in this box at any depth, with its own depth and its arrows.
fn Model.outline(self, box: Str = "", depth: Int = 0) -> List<(Text, Int, List<ModelArrow>)> {
  var lines = List<(Text, Int, List<ModelArrow>)>()
  for child in @children(box) {
    lines.push((child, depth, @arrows.filter(arrow => arrow.from == child)))
    lines.append(@outline(child, depth + 1))
  }

  lines
}

fn terms_of(condition: Condition) -> Terms {
  condition.terms.map(term => (term.fact, term.is_true))
}

fn cases_of(entry: Entry) -> Cases {
  entry.cases.map(case => (terms_of(case.condition), case.answer))
}

fn arrows_of(state: diagram.State) -> List<ModelArrow> {
  state.arrows.map(arrow => ModelArrow {
    from: state.name,
    event: arrow.event,
    to: if arrow.target is :state(name) { name } else { none },
    terms: terms_of(arrow.condition),
    action: arrow.action,
  })
}

fn expect_agreement(drawn: Diagram, grid: Table, found: Problems, model: Model) {
  // The table doesn't show an arrow that's overridden, or which box an arrow points at.
  expect drawn.states.map(state => (state.name, Int(state.depth), arrows_of(state)))
    == model.outline()

  expect grid.rows.map(row => row.state) == model.leaves("") and grid.events == model.events
  var unanswered = List<(Text, Text, List<Terms>)>(), competing = Set<(Text, Text)>()
  for row in grid.rows {
    expected = model.events.map(event => model.cases(row.state, event))
    expect row.entries.map(cases_of) == expected
    for column, event in model.events {
      gaps =
        expected[column].filter(((_, answer)) => answer is :unanswered).map(((terms, _)) => terms)
      if not gaps.is_empty() { unanswered.push((row.state, event, gaps)) }
    }
  }

  for state in drawn.states {
    for index, arrow in arrows_of(state) {
      competes = all_combinations().any(
        true_facts => meets(true_facts, arrow.terms)
          and model.applying(arrow.from, arrow.event, true_facts).size > 1
      )
      expect problems.rivals(state, arrow.event).has(index) == competes
      if competes { competing.add((arrow.from, arrow.event)) }
    }
  }

  expect found.unanswered.map(gap => (gap.state, gap.event, gap.conditions.map(terms_of)))
    == unanswered
  expect Set.of(found.competing.map(spot => (spot.state, spot.event))) == competing
  expect found.unreachable == model.unreachable()
}

test "any edits give the table and the problems that the model does" (steps: List<Step>) {
  var drawn = Diagram.new(), model = Model {}
  for step in generated.first_steps + steps {
    take_step(edit drawn, step)
    model.take_step(step)
    grid = Table.of(drawn)
    expect_agreement(drawn, grid, Problems.of(drawn, grid), model)
  }
}

fn Model.cell(self, state: Str, event: Str) -> Cases? {
  if @leaves("").has(state) and @events.has(event) { @cases(state, event) } else { none }
}

// `step` leads from one model to the other, in either direction.
fn expect_changes(listed: [Change], before: Model, after: Model, step: Step) {
  is_merge = before.events.size != after.events.size
  if step is :rename(_, _) | :rename_event(_, _) and not is_merge {
    expect listed.is_empty()
    return
  }

  var expected = List<(Text, Text, Cases?, Cases?)>()
  for state in generated.StateName.all {
    for event in generated.EventName.all {
      (was, now) = (before.cell(state.name, event.name), after.cell(state.name, event.name))
      has_changed = if was is none or now is none {
        was != now
      } else {
        before.answers(state.name, event.name) != after.answers(state.name, event.name)
      }

      if has_changed { expected.push((state.name, event.name, was, now)) }
    }
  }

  shown = listed.map(
    change => (change.state, change.event, change.before.map(cases_of), change.after.map(cases_of))
  )
  expect shown.size == expected.size and expected.all(change => shown.has(change))
}

// `step` led here from the version before. The model has no slots, so `diagram` is kept to check
// that undo and redo restore those too.
data Version { model: Model, diagram: Diagram, step: Step }

// An editor, beside every version that it can undo or redo to. `at` is the current one.
data Session { editor: Editor, versions: List<Version>, at: Size = 0 }

fn Session.new() -> Session {
  var model = Model {}
  for step in generated.first_steps { model.take_step(step) }
  drawn = generated.after_steps([])
  first = Version { model, diagram: drawn, step: generated.first_steps[0] }
  Session { editor: Editor.new(drawn), versions: [first] }
}

fn Session.expect_current(self) {
  current = @editor.current
  expect current.diagram == @versions[@at].diagram
  expect_agreement(current.diagram, current.grid, current.problems, @versions[@at].model)
}

fn Session.take_step(edit self, step: Step) {
  (before, listed) = (copy @versions[@at], copy @editor.changes.value)
  var after = copy before.model
  after.take_step(step)
  is_same = after.outline() == before.model.outline() and after.events == before.model.events

  {
    wanted = generated.edit_for(before.diagram, step) else return
    if wanted is :move_state(at, parent) {
      expect_changes(@editor.preview_move(at, parent), before.model, after, step)
    }

    is_edit = @editor.apply(wanted)
    expect is_edit == (@editor.current.diagram != before.diagram)
  } catch _ {
    expect is_same and @editor.changes.value == listed
    return @expect_current()
  }

  drawn = copy @editor.current.diagram
  is_slide = step is :slide(_, columns, rows) and (columns, rows) != (0, 0)
  if not is_same or (is_slide and drawn != before.diagram) {
    expect_changes(@editor.changes.value, before.model, after, step)
    @at += 1
    @versions = @versions[..@at] + [Version { model: after, diagram: drawn, step }]
  } else {
    expect @editor.changes.value == listed
  }

  @expect_current()
}

fn Session.undo(edit self) {
  expect @editor.undo() == (@at > 0)
  if @at > 0 {
    left = copy @versions[@at]
    @at -= 1
    expect_changes(@editor.changes.value, left.model, @versions[@at].model, left.step)
  }

  @expect_current()
}

fn Session.redo(edit self) {
  expect @editor.redo() == (@at + 1 < @versions.size)
  if @versions.get(@at + 1) is some(next) {
    expect_changes(@editor.changes.value, @versions[@at].model, next.model, next.step)
    @at += 1
  }

  @expect_current()
}

type Few = Int where 0 <= it <= 3
type Steps = List<Step> where it.size <= 6
data Round { steps: Steps, undos: Few, redos: Few }
type Rounds = List<Round> where it.size <= 8

test "any edits, undos and redos give the diagram and the changes that the model does" (
  rounds: Rounds,
) {
  var session = Session.new()
  for round in rounds {
    for step in round.steps { session.take_step(step) }
    for _ in 0..round.undos { session.undo() }
    for _ in 0..round.redos { session.redo() }
  }
}

test "every move of one state previews and lists the changes that the model does" {
  var session = Session.new()
  box: generated.StateName? = each(none, :a, :b, :c, :d, :e)
  session.take_step(:move(each(generated.StateName.all), box))
  session.undo()
  session.redo()
}

// These are all for one event, so that their conditions often meet.
type Arrows = List<(StateName, StateName?, Extras)> where it.size <= 10

test "arrows with conditions give the cases that the model does, and a drag or c lists what it changed" (
  arrows: Arrows,
  dragged: StateName,
  box: StateName?,
  amended: Extras,
) {
  var session = Session.new()
  session.take_step(:remove_event(:go))
  for (from, to, extras) in arrows { session.take_step(:connect_if(from, :go, to, extras)) }
  session.take_step(:move(dragged, box))
  if arrows.first() is some((from, _, extras)) {
    // Reordering a condition splits its entries another way, with the same answers.
    reordered = Extras { ..extras, terms: extras.terms.reversed() }
    for wanted in [reordered, amended] { session.take_step(:amend_oldest(from, :go, wanted)) }
  }

  session.undo()
}

// These leave two boxes and have two targets, so that a merge often makes copies and rivals.
type Leaving = List<(Bool, generated.EventName, Bool, Extras)> where it.size <= 10

test "a merge, its undo and its redo do what the model does, and its file opens" (arrows: Leaving) {
  var session = Session.new()
  for (is_outer, event, is_ignored, extras) in arrows {
    to: StateName? = if is_ignored { none } else { :d }
    session.take_step(:connect_if(if is_outer { :a } else { :b }, event, to, extras))
  }

  session.take_step(each(Step.rename_event(:go, :stop), Step.rename_event(:stop, :go)))
  merged = copy session.editor.current.diagram
  expect file_format.decode(file_format.encode(merged)) == merged
  session.undo()
  session.redo()
}
