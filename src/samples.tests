// Diagrams for the other tests.
import ./diagram { Diagram }

// Builds a diagram from paths such as "Open/Idle", and arrows such as "Idle send Busy". An arrow
// with no target, such as "Idle ping", ignores its event.
pub fn build(paths: [Str], arrows: [Str] = []) -> Diagram {
  var built = Diagram.new()
  for path in paths {
    var parent: Size? = none
    for name in path.split('/') { parent = built.find(name) else built.add_state(name, parent) }
  }

  for arrow in arrows {
    words = arrow.words().list()
    built.add_arrow(built.position(words[0]), words[1], words.get(2).map(to => built.position(to)))
  }

  built
}

// Returns each state's path, in the outline's order.
pub fn paths(shown: Diagram) -> List<Text> {
  var found = List<Text>()
  for at, state in shown.states {
    found.push(if shown.parent(at) is some(box) { "{found[box]}/{state.name}" } else { state.name })
  }

  found
}

// Idle has no answer to "done", Busy overrides Open's "close", and nothing leads to Lost.
pub fn link() -> Diagram {
  build(
    ["Closed", "Open/Idle", "Open/Busy", "Lost"],
    ["Closed open Open", "Open close Closed", "Idle send Busy", "Busy done Idle", "Busy close"],
  )
}
