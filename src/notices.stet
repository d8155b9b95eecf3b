// What the screen's last line says after a step, in place of the keys.
import ./analysis { Analysis }
import ./editor { Edit }

// The warning is a case of its own, since a `w` replaces the export for as long as it's shown.
pub type Notice = message(Text) | export_warning(file_name: Text)

pub fn Notice.text(self) -> Text {
  match self {
    :message(text) => text
    :export_warning(name) => "{name} may have been edited; press w again to replace it."
  }
}

// Returns what the panel's list of entries wouldn't tell the user, if there's anything.
pub fn after_edit(step: Edit, before: Analysis, after: Analysis) -> Text? {
  (states, events) = (before.diagram.states, before.diagram.events)
  match step {
    :move_state(_, _) | :make_start(_) => new_start(before, after)
    :remove_state(at) =>
      "Deleted {states[at].name}; u undoes that. {new_start(before, after) else ""}"
    :remove_event(index) => "Deleted the event {events[index]} and its arrows; u undoes that."
    :merge_event(index, into) => "Merged {events[index]} into {events[into]}; u undoes that."
    else => none
  }
}

// The table's first row is the state in which the protocol begins.
fn new_start(before: Analysis, after: Analysis) -> Text? {
  start = try after.grid.rows.first()?.state
  if before.grid.rows.first()?.state == start { return none }
  "The protocol now starts in {start}."
}
