part of diagram

// The edits that add, change and remove arrows.

// An arrow that has no target yet. Only a diagram makes one, which checks its parts. Like a
// position, it's good until that diagram's next edit.
pub type Draft {
  pub readonly event: Text,
  pub readonly condition: Condition,
  pub readonly action: Text?,
}

// Reads what was typed for an arrow, or refuses it.
pub fn Diagram.draft_arrow(self, typed_event: Str, typed: Clauses) -> Draft {
  event = clean_name(typed_event)
  condition = conditions.parse(typed.condition)
  if not condition.is_always()
      and @facts_for(event).union(Set.of(condition.facts())).size > max_facts {
    fail Refusal.too_many_facts(event)
  }

  Draft { event, condition, action: clean_optional(typed.action) }
}

// Returns a draft that answers one of the cases in this column of the table.
pub fn Diagram.draft_for_case(self, column: Size, condition: Condition) -> Draft {
  require @facts_for(@events[column]).has_all(Set.of(condition.facts()))

  Draft { event: @events[column], condition, action: none }
}

// Adds the event too, if it's new. With no `to`, the state ignores the event. An arrow that
// competes with another is accepted, so that the table can report the mistake.
pub fn Diagram.finish_arrow(edit self, from: Size, draft: Draft, to: Size?) {
  target: Target = if to is some(at) { :state(@states[at].name) } else { :ignored }
  arrow = Arrow { event: draft.event, target, condition: draft.condition, action: draft.action }
  if @states[from].arrows.any(other => other.is_copy_of(arrow)) { fail Refusal.arrow_exists }

  @events.push_unique(arrow.event)
  @states[from].arrows.push(arrow)
}

// Drafts an arrow and finishes it, for when its target is known from the start.
pub fn Diagram.add_arrow(
  edit self,
  from: Size,
  typed_event: Str,
  to: Size?,
  typed: Clauses = Clauses {},
) {
  @finish_arrow(from, @draft_arrow(typed_event, typed), to)
}

// Changes an arrow's condition and action. It keeps its place among the box's arrows, since that
// orders the facts.
pub fn Diagram.amend_arrow(edit self, from: Size, index: Size, typed: Clauses) {
  // Its old condition doesn't count toward the limit, and it's no copy of itself.
  var others = copy self
  others.remove_arrow(from, index)

  former = @states[from].arrows[index]
  draft = others.draft_arrow(former.event, typed)
  arrow = Arrow { ..former, condition: draft.condition, action: draft.action }
  if others.states[from].arrows.any(other => other.is_copy_of(arrow)) { fail Refusal.arrow_exists }

  @states[from].arrows[index] = arrow
}

// The event stays even if this was its last arrow, so that the table shows it as unanswered.
pub fn Diagram.remove_arrow(edit self, from: Size, index: Size) {
  _ = @states[from].arrows.remove(index)
}
