// When an arrow applies: yes-or-no facts joined by `and`, each with or without `not`.
import ./names { clean_name, clean_optional }
import ./refusals { Refusal }

pub data Term { fact: Text, is_true: Bool }

// A condition with no terms always holds.
pub type Condition { pub readonly terms: List<Term> = [] }
  // So every condition can hold.
  claim @terms.all_distinct(term => term.fact)

// Every fact that isn't listed is false.
pub spec data Combination { true_facts: List<Text> }

pub const always = Condition {}

pub fn Condition.is_always(self) -> Bool { @terms.is_empty() }

pub fn Condition.facts(self) -> List<Text> { @terms.map(term => term.fact) }

pub fn Condition.names(self, fact: Str) -> Bool { @terms.any(term => term.fact == fact) }

pub spec fn Condition.holds(self, now: Combination) -> Bool {
  every term in @terms { now.true_facts.has(term.fact) == term.is_true }
}

pub fn Condition.is_met(self, true_facts: [Text]) -> Bool {
  claim result == @holds(Combination { true_facts })

  @terms.all(term => true_facts.has(term.fact) == term.is_true)
}

spec fn Condition.true_facts(self) -> [Text] {
  claim every fact: Text { result.has(fact) == @terms.has(Term { fact, is_true: true }) }

  @terms.filter(term => term.is_true).map(term => term.fact)
}

pub fn Condition.can_hold_with(self, other: Condition) -> Bool {
  claim result == any now: Combination { @holds(now) and other.holds(now) }

  // If any combination meets both, this one does.
  spec both = Combination { true_facts: @true_facts() + other.true_facts() }
  prove (@holds(both) and other.holds(both)) == every term in @terms {
    every theirs in other.terms { theirs.is_true == term.is_true or theirs.fact != term.fact }
  }

  @terms.all(
    term => other.terms.all(theirs => theirs.is_true == term.is_true or theirs.fact != term.fact)
  )
}

// Whether the two have the same terms, in any order.
pub fn Condition.is_same_as(self, other: Condition) -> Bool {
  claim if result {
    every now: Combination { @holds(now) == other.holds(now) }
  }

  prove if @terms.size == other.terms.size and @terms.all(term => other.terms.has(term)) {
    every term in other.terms { @terms.has(term) }
  } by {
    pigeonhole(@terms, term => term, other.terms)
  }

  @terms.size == other.terms.size and @terms.all(term => other.terms.has(term))
}

// Returns this condition with one more term.
pub fn Condition.and_also(take self, fact: Str, is_true: Bool) -> Condition {
  proved require not @names(fact)
  claim every now: Combination {
    result.holds(now) == ((old self).holds(now) and now.true_facts.has(fact) == is_true)
  }

  Condition { terms: @terms + [Term { fact, is_true }] }
}

// `parse` reads this back.
pub fn Condition.text(self) -> Text {
  @terms.map(term => if term.is_true { term.fact } else { "not {term.fact}" }).join(" and ")
}

pub fn parse(typed: Str) -> Condition {
  var condition = always
  for text in term_texts(typed) {
    Term { fact, is_true } = parse_term(text.trim())
    if condition.names(fact) { fail Refusal.bad_condition(:repeated_fact(fact)) }
    condition = condition.and_also(fact, is_true)
  }

  condition
}

// Refuses what looks like a group, such as `not (x and y)`. This is for prompts, and isn't part of
// `parse`, since a file may already have such facts.
pub fn check_brackets(typed: Str) {
  if not term_texts(typed).all(text => has_paired_brackets(text)) {
    fail Refusal.bad_condition(:grouping)
  }
}

fn has_paired_brackets(text: Str) -> Bool {
  var open = 0
  for byte in text.bytes {
    if byte == '(' { open += 1 }
    if byte == ')' { open -= 1 }
    if open < 0 { return false }
  }

  open == 0
}

// Returns what's between each "and" and the next.
fn term_texts(typed: Str) -> List<Text> {
  cleaned = clean_optional(typed) else return []
  cleaned.split(' ').list().split_where(word => word == "and").map(words => words.join(" "))
}

fn parse_term(text: Str) -> Term {
  (first, rest) = text.cut(' ')
  if first == "not" {
    return Term { fact: parse_fact(rest else ""), is_true: false }
  }

  Term { fact: parse_fact(text), is_true: true }
}

fn parse_fact(text: Str) -> Text {
  if text.is_empty() { fail Refusal.bad_condition(:missing_fact) }

  fact = clean_name(text)
  if fact.has('[') or fact.has(']') { fail Refusal.bad_condition(:bracket) }
  for word in fact.words() {
    if ["and", "or", "not", "else"].any(reserved => word.equals_no_case_ascii(reserved)) {
      fail Refusal.bad_condition(:reserved_word(word))
    }
  }

  fact
}
