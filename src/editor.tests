import ./samples { link }

test "an edit says which entries it changed, and so does undoing it" {
  var editor = Editor.new(link())
  expect editor.apply(:move_state(4, 1))
  expect editor.changes.value.map(change => (change.state, change.event)) == [("Lost", "close")]
  moved = editor.changes.value[0]
  expect editor.undo() and editor.current.diagram == link()
  expect editor.changes.value == [Change { ..moved, before: moved.after, after: moved.before }]
}

test "undo and redo go through every edit, and a new edit ends the redos" {
  var editor = Editor.new(link())
  expect editor.apply(:remove_state(1))
  expect editor.apply(:add_event("reset"))
  last = editor.current.diagram
  expect editor.undo() and editor.undo() and not editor.undo() and editor.current.diagram == link()
  expect editor.redo() and editor.redo() and not editor.redo() and editor.current.diagram == last
  expect editor.undo()
  expect editor.apply(:add_event("abort"))
  expect not editor.redo()
}

test "an edit that's refused or does nothing isn't a step to undo" {
  var editor = Editor.new(link())
  expect editor.apply(:move_state(1, 2)) fails :inside_itself
  expect not editor.apply(:move_state(2, 1))
  expect not editor.undo() and editor.current.diagram == link()
}

test "renaming changes no entry" {
  var editor = Editor.new(link())
  expect editor.apply(each(Edit.rename_state(1, "Up"), Edit.rename_event(1, "shut")))
  expect editor.changes.value.is_empty() and editor.undo() and editor.changes.value.is_empty()
}

test "the selection stays with a state that moves, and off one that's removed" {
  var editor = Editor.new(link())
  expect editor.apply(:move_state(0, 4))
  expect editor.selected == editor.current.diagram.find("Closed")
  expect editor.apply(:remove_state(3))
  expect editor.selected == 2
  expect editor.apply(:remove_state(0))
  expect editor.selected is none
}
