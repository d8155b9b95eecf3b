// The diagram that's being edited. This knows nothing about the screen.
import ./analysis { Analysis }
import ./diagram { Diagram }

// The screen's state is copied for every key, so whatever is large is Frozen.
// `selected` is none only when there are no states.
pub type Editor { pub readonly current: Frozen<Analysis>, pub readonly selected: Size? }

pub fn Editor.new(take drawn: Diagram) -> Editor {
  selected: Size? = if drawn.states.is_empty() { none } else { 0 }
  Editor { current: Frozen.of(Analysis.of(drawn)), selected }
}

pub fn Editor.name(self, at: Size) -> Str { @current.diagram.states[at].name }

pub fn Editor.select(edit self, at: Size) {
  require at < @current.diagram.states.size

  @selected = at
}
