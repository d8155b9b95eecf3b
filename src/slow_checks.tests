// Plain, slow answers that tests compare the program's with. They mustn't call the code they check.
import ./diagram { Arrow, State }

// Returns the true facts of each combination that generated steps can tell apart.
pub fn all_combinations() -> List<List<Text>> {
  ["x y z", "x y", "x z", "x", "y z", "y", "z", ""].map(
    facts => facts.words().map(fact => Text(fact))
  )
}

pub fn holds(arrow: Arrow, true_facts: [Text]) -> Bool {
  arrow.condition.terms.all(term => true_facts.has(term.fact) == term.is_true)
}

pub fn has_rival(state: State, arrow: Arrow) -> Bool {
  state.arrows.any(
    other => other.event == arrow.event
      and other != arrow
      and all_combinations().any(facts => holds(arrow, facts) and holds(other, facts))
  )
}

// Returns an arrow's label, without any mark.
pub fn plain_label(arrow: Arrow) -> Text {
  condition = if arrow.condition.terms.is_empty() { "" } else { " [{arrow.condition.text()}]" }
  arrow.event + condition + if arrow.action is some(action) { " / {action}" } else { "" }
}
