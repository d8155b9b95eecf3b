// The words for arrows, entries and changes, which the drawing, the pages and the export share.
// Whatever the screen shows by a color is also written, so that it survives in plain text.
import unicode
import ./changes { Change }
import ./conditions { Condition }
import ./diagram { State, Target }
import ./entries { Answer, Case, Entry, Outcome }
import ./problems { is_competing }

// What a piece of text is, which decides its color.
pub type Role = border | name | arrow | competing | unanswered | unreachable

pub data Phrase { text: Text, role: Role }

pub fn Phrase.width(self) -> Int { unicode.display_width(@text) }

// This isn't ASCII, since protocols begin their events' names with signs such as ! and ?.
pub const competing_mark = "✗"

pub const legend = "● start state   ?2 two unanswered events   {competing_mark} competing arrow"

pub fn bracketed(condition: Condition) -> Text { "[{condition.text()}]" }

pub fn with_condition(event: Str, condition: Condition) -> Text {
  if condition.is_always() { event } else { "{event} {bracketed(condition)}" }
}

// Puts a result after its condition, for where the event is named already.
pub fn under(condition: Condition, text: Str) -> Text {
  if condition.is_always() { text } else { "{bracketed(condition)} {text}" }
}

pub fn with_action(text: Str, action: Text?) -> Text {
  if action is some(done) { "{text} / {done}" } else { text }
}

pub fn label_text(event: Str, condition: Condition, action: Text?) -> Text {
  with_action(with_condition(event, condition), action)
}

pub fn label(state: State, index: Size) -> Phrase {
  arrow = state.arrows[index]
  text = label_text(arrow.event, arrow.condition, arrow.action)
  if is_competing(state, index) {
    return Phrase { text: "{competing_mark}{text}", role: :competing }
  }

  Phrase { text, role: :arrow }
}

pub fn target_text(target: Target) -> Text {
  match target {
    :state(name) => "→ {name}"
    :ignored => "ignored"
  }
}

pub fn arrow_phrase(state: State, index: Size) -> Phrase {
  Phrase { text, role } = label(state, index)
  Phrase { text: "{text} {target_text(state.arrows[index].target)}", role }
}

fn outcome_text(outcome: Outcome) -> Text {
  with_action(target_text(outcome.target), outcome.action)
}

pub fn answer_phrase(answer: Answer) -> Phrase {
  match answer {
    :unanswered => Phrase { text: "? unanswered", role: :unanswered }
    :answered(_, only) => Phrase { text: outcome_text(only), role: :arrow }
    :competing(_, rivals) => Phrase {
      text: "{competing_mark} " + rivals.map(outcome_text).join(" or "),
      role: :competing,
    }
  }
}

// Says which box an answer comes from, unless it's the state's own.
fn answer_in(state: Str, answer: Answer) -> Phrase {
  phrase = answer_phrase(answer)
  if answer.source() is some(box) and box != state {
    return Phrase { ..phrase, text: "{phrase.text} (from {box})" }
  }

  phrase
}

pub fn case_in(state: Str, case: Case) -> Phrase {
  Phrase { text, role } = answer_in(state, case.answer)
  Phrase { text: under(case.condition, text), role }
}

// Returns the role of the most serious.
fn role_of(cases: [Case]) -> Role {
  if cases.any(case => case.answer is :competing(_, _)) { return :competing }
  if cases.any(case => case.answer is :unanswered) { :unanswered } else { :arrow }
}

// An entry that's split is summed up, with a mark for each kind of problem that it has.
pub fn entry_in(state: Str, entry: Entry) -> Phrase {
  if entry.cases is [only] { return answer_in(state, only.answer) }

  role = role_of(entry.cases)
  competing = if role is :competing { "{competing_mark} " } else { "" }
  unanswered = if entry.gaps().is_empty() { "" } else { "? " }
  Phrase { text: "{competing}{unanswered}{entry.cases.size} cases", role }
}

pub fn entry_count(count: Size) -> Text { count.with_noun("entry", "entries") }

pub fn change_phrase(change: Change) -> Phrase {
  (before, after) = (
    side_of(change.state, change.before, change.after),
    side_of(change.state, change.after, change.before),
  )
  Phrase {
    text: "{change.state} on {change.event}: {after.text}, was {before.text}",
    role: after.role,
  }
}

// Leaves out the cases that the other side has too.
fn side_of(state: Str, side: Entry?, other: Entry?) -> Phrase {
  entry = side else return Phrase { text: "not in the table", role: :arrow }
  kept = if other is some(theirs) { Set.of(theirs.cases) } else { Set<Case>() }
  cases = entry.cases.filter(case => not kept.has(case))
  Phrase { text: cases.map(case => case_in(state, case).text).join("; "), role: role_of(cases) }
}
