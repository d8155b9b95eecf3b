// All that the screen remembers between keys.
import ./changes { Change }
import ./conditions
import ./diagram { Diagram, Draft }
import ./editor { Edit, Editor }
import ./geometry { Direction, Extent, Point, Rect }
import ./navigation
import ./notices { Notice }
import ./prompts { Prompt, Purpose, form_for }
import ./scrolling { Place }

pub table Page | title: Str | key: Char {
  drawing      | "Drawing"  | '1'
  entries      | "Table"    | '2'
  problems     | "Problems" | '3'
  changes      | "Changes"  | '4'
}

// What would happen if the state were dropped here.
pub type Preview = over_itself | refused(Text) | changes(Frozen<List<Change>>)

// `over` is the box that the state would go into, or none for the top level.
pub data Drag { state: Size, over: Size?, preview: Preview }

// The state on which the mouse button went down, and where the pointer is now in the window.
pub data Grab { state: Size, pointer: Point }

// What an arrow is being chosen for.
pub table Errand | title: Str | key: Char {
  remove         | "Remove"   | 'x'
  change         | "Change"   | 'c'
}

pub type Mode =
  | browsing
  | naming(Prompt)
  | aiming(from: Size, draft: Draft, to: Size)
  | dragging(Drag)
  | choosing_arrow(Errand, from: Size, Place)
  | reading_cases(cursor: Point)
  | reading_help

pub type App {
  pub readonly editor: Editor,
  pub title: Text,
  // Why the latest edits aren't in the file, if saving them has failed.
  pub save_problem: Text? = none,
  pub page: Page = :drawing,
  pub readonly mode: Mode = :browsing,
  // This is shown until the next key, or a click on the drawing.
  pub notice: Notice? = none,
  // After an edit, the panel lists the entries that changed, until the cursor moves.
  pub panel_changes: Frozen<List<Change>>? = none,
  // The top left of the part of the drawing that's shown, which follows the cursor until the user
  // scrolls.
  pub origin: Point = Point { x: 0, y: 0 },
  pub follows_cursor: Bool = true,
  // This is set for as long as the mouse button is held.
  pub grabbed: Grab? = none,
  // The first column and row of the table that are shown, and the column of its cursor.
  pub table_origin: Point = Point { x: 0, y: 0 },
  pub table_column: Size = 0,
  pub list_place: Place = Place {},
}
  // A preview is worked out once for each box that the state is over, but it's never out of date.
  claim if @mode is :dragging(drag) {
    match drag.preview {
      :over_itself => drag.over == drag.state
      :refused(_) => not (@editor.preview_move(drag.state, drag.over) returns _)
      :changes(listed) => listed.value == @editor.preview_move(drag.state, drag.over)
    }
  }

pub fn App.new(take drawn: Diagram, title: Str) -> App { App { editor: Editor.new(drawn), title } }

pub fn App.say(edit self, take text: Text) { @notice = :message(text) }

// A drag is begun by `drag_over`, which works out its preview.
pub fn App.set_mode(edit self, take mode: Mode) {
  proved require mode is not :dragging(_)

  @mode = mode
}

// Returns the box that the keys move from.
pub fn App.cursor(self) -> Size? {
  match @mode {
    :aiming(_, _, to) => to
    :dragging(drag) => drag.over
    else => @editor.selected
  }
}

pub fn App.point_at(edit self, at: Size) {
  @follows_cursor = true
  @panel_changes = none
  match @mode {
    :aiming(from, draft, _) => @mode = :aiming(from, draft, at)
    :dragging(drag) => @drag_over(drag.state, at)
    else => @editor.select(at)
  }
}

// An arrow's target is always chosen on the drawing, even if the arrow was begun in the table.
pub fn App.shown_page(self) -> Page {
  if @mode is :aiming(_, _, _) { :drawing } else { @page }
}

pub fn App.turn_to(edit self, page: Page) {
  @page = page
  @list_place = Place {}
  @panel_changes = none
}

// Returns the cursor's column and row in the table, or none if the table has no entries. If an
// outer box is selected, the row is that of its start state.
pub fn App.table_cursor(self) -> Point? {
  grid = @editor.current.grid
  if grid.events.is_empty() { return none }
  state = @editor.name(@editor.current.diagram.landing(try @editor.selected))
  row = grid.rows.find_where(each => each.state == state) else panic("an innermost state has a row")

  // The column may have gone, with its event.
  Point { x: min(@table_column, grid.events.size - 1), y: row }
}

// Stops at the edges of the table.
pub fn App.point_at_cell(edit self, cell: Point) {
  current = copy @editor.current
  row = current.grid.rows[cell.y.clamp(0, current.grid.rows.size - 1)]
  @table_column = cell.x.clamp(0, current.grid.events.size - 1)
  @point_at(current.diagram.position(row.state))
}

// Shows an entry in the table if it has one, and otherwise the state in the drawing.
pub fn App.go_to(edit self, state: Str, event: Text?) {
  current = copy @editor.current
  at = current.diagram.find(state) else {
    @say("{state} has been deleted.")
    return
  }

  @point_at(at)
  @page = :drawing
  if current.diagram.is_innermost(at)
      and current.grid.events.find_where(each => each == event) is some(column) {
    @table_column = column
    @page = :entries
  }
}

// Returns the place in the drawing that's shown at this place in the window.
pub fn App.place_at(self, pointer: Point) -> Point {
  Point { x: @origin.x + pointer.x, y: @origin.y + pointer.y }
}

pub fn App.box_under(self, pointer: Point) -> Size? {
  navigation.box_at(@editor.current.drawing.boxes, @place_at(pointer))
}

// Drags the state that the mouse holds, if any, over the box that's under the pointer.
pub fn App.follow_pointer(edit self) {
  if @grabbed is some(grab) and @mode is :browsing | :dragging(_) {
    @drag_over(grab.state, @box_under(grab.pointer))
  }
}

// The window can go one row past the drawing, since the scroll hint is written over its last row.
pub fn App.move_window(edit self, origin: Point, window: Extent) {
  page = @editor.current.drawing.page
  @origin = navigation.on_page(origin, window, Rect { ..page, bottom: page.bottom + 1 })
}

pub fn App.scroll(edit self, direction: Direction, cells: Int, window: Extent) {
  @move_window(@origin.toward(direction, cells), window)
  @follows_cursor = false
  @follow_pointer()
}

fn App.try_edit(edit self, step: Edit) {
  before = copy @editor.current
  is_edit = @editor.apply(step)
  @mode = :browsing

  // If that made no edit, the editor's changes are those of an earlier one.
  changed = if is_edit { copy @editor.changes } else { Frozen.of(List<Change>()) }
  @finish_step(changed, is_drop: step is :move_state(_, _))
  if notices.after_edit(step, before.value, @editor.current.value) is some(text) { @say(text) }
}

// Puts the entries that a step, an undo or a redo changed in the panel. After a drop, it's worth
// saying even that there are none.
fn App.finish_step(edit self, changed: Frozen<List<Change>>, is_drop: Bool = false) {
  @grabbed = none
  @follows_cursor = true
  @panel_changes = if is_drop or not changed.value.is_empty() { changed } else { none }
}

// If the edit is refused, the mode stays, so that the user can choose again.
pub fn App.perform(edit self, step: Edit) {
  claim if editor.edited(old @editor.current.diagram, step) returns after {
    @editor.current.diagram == after and @mode is :browsing
  }

  claim if @editor.current.diagram == old @editor.current.diagram {
    @editor.changes.value == old @editor.changes.value
  } else if step is :move_state(at, parent) {
    if (old @editor).preview_move(at, parent) returns preview { @editor.changes.value == preview }
  }

  // After a move, the panel has the changes that its preview had, even if there are none.
  claim if step is :move_state(at, parent) {
    if (old @editor).preview_move(at, parent) returns preview {
      @panel_changes is some(shown) and shown.value == preview
    }
  }

  @try_edit(step) catch refusal { @say(refusal.message()) }
}

pub fn App.undo(edit self) {
  @mode = :browsing
  if @editor.undo() { @finish_step(@editor.changes) } else { @say("Nothing to undo.") }
}

pub fn App.redo(edit self) {
  @mode = :browsing
  if @editor.redo() { @finish_step(@editor.changes) } else { @say("Nothing to redo.") }
}

pub fn App.ask(edit self, purpose: Purpose, typed: Str = "") {
  @mode = :naming(Prompt { purpose, typed })
}

pub fn App.ask_for_clauses(edit self, from: Size, index: Size) {
  clauses = @editor.current.diagram.states[from].arrows[index].clauses()
  @mode = :naming(Prompt { purpose: :arrow_clauses(from, index), typed: "", clauses })
}

fn App.name_event(edit self, index: Size, typed_name: Str) {
  step = Edit.naming_event(@editor.current.diagram, index, typed_name)
  @try_edit(step)
  if step is :merge_event(_, into) {
    @table_column = if into > index { into - 1 } else { into }
  }
}

// Whatever is refused stays in the prompt, to be corrected.
pub fn App.answer(edit self, prompt: Prompt) {
  (name, current) = (prompt.typed, copy @editor.current)
  {
    conditions.check_brackets(prompt.clauses.condition)
    if form_for(prompt.purpose).is_event_name { current.diagram.check_event_name(name) }
    match prompt.purpose {
      :new_state(parent) => @try_edit(:add_state(name, parent))
      :state_name(at) => @try_edit(:rename_state(at, name))
      :new_event => {
        @try_edit(:add_event(name))
        @table_column = @editor.current.grid.events.size - 1
      }
      :event_name(index) => @name_event(index, name)
      :arrow_event(from) => {
        @mode = :aiming(from, current.diagram.draft_arrow(name, prompt.clauses), from)
      }
      :ignored_event(from) => {
        @try_edit(:finish_arrow(from, current.diagram.draft_arrow(name, prompt.clauses), none))
      }
      :arrow_clauses(from, index) => @try_edit(:amend_arrow(from, index, prompt.clauses))
    }
  } catch refusal {
    @mode = :naming(Prompt { ..prompt, problem: refusal.message() })
  }
}

pub fn App.cancel(edit self) {
  @mode = :browsing
  @grabbed = none
  @follows_cursor = true
}

pub fn App.drag_over(edit self, state: Size, over: Size?) {
  claim @mode is :dragging(drag) and drag.state == state and drag.over == over

  if @mode is :dragging(drag) and drag.state == state and drag.over == over { return }

  preview: Preview = if over == state {
    :over_itself
  } else {
    Preview.changes(Frozen.of(@editor.preview_move(state, over))) catch refusal {
      :refused(refusal.message())
    }
  }

  @mode = :dragging(Drag { state, over, preview })
}

pub fn App.drop(edit self) {
  // If the drag showed changes, the drop makes that move, and lists the same ones.
  claim if old @mode is :dragging(drag) and drag.preview is :changes(listed) {
    if (old @editor).preview_move(drag.state, drag.over) returns _ {
      @editor.current.diagram
          == editor.edited(old @editor.current.diagram, :move_state(drag.state, drag.over))
        and @panel_changes is some(shown)
        and shown.value == listed.value
        and if @editor.current.diagram == old @editor.current.diagram {
          listed.value.is_empty() and @editor.changes.value == old @editor.changes.value
        } else {
          @editor.changes.value == listed.value
        }
    }
  }

  :dragging(drag) = copy @mode else panic("only a state that's being dragged is dropped")
  if drag.preview is :over_itself {
    @cancel()
  } else {
    @perform(:move_state(drag.state, drag.over))
  }
}
