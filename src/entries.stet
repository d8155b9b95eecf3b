// What one event does in one state, for each combination of facts.
import ./conditions { Combination, Condition }
import ./diagram { Target }

// What one arrow does. Its Target names an innermost state.
pub data Outcome { target: Target, action: Text? = none }

// `source` is the box whose arrows decide it.
pub type Answer =
  | unanswered
  | answered(source: Text, Outcome)
  | competing(source: Text, List<Outcome>)

pub fn Answer.source(self) -> Str? {
  match self {
    :unanswered => none
    :answered(source, _) | :competing(source, _) => source
  }
}

pub data Case { condition: Condition, answer: Answer }

pub type Entry { pub readonly cases: List<Case> }
  // For every combination of facts, exactly one case applies.
  claim every now: Combination { @cases.count(case => case.condition.holds(now)) == 1 }

// Returns the answer of the case that applies.
pub spec fn Entry.answer(self, now: Combination) -> Answer {
  claim every case in @cases {
    if case.condition.holds(now) { case.answer == result }
  }

  claim any case in @cases { case.condition.holds(now) and case.answer == result }

  @cases.first_where(case => case.condition.holds(now))?.answer else :unanswered
}

// An entry that isn't split.
pub fn Entry.whole(take answer: Answer) -> Entry {
  claim every case in result.cases { case.answer == old answer }

  Entry { cases: [Case { condition: conditions.always, answer }] }
}

// Returns the condition of each case that's unanswered.
pub fn Entry.gaps(self) -> List<Condition> {
  claim every now: Combination {
    (any gap in result { gap.holds(now) }) == (@answer(now) is :unanswered)
  }

  @cases.filter(case => case.answer is :unanswered).map(case => case.condition)
}

// The number of combinations of this many facts.
pub spec fn span(count: Int) -> Int {
  decreases max(count, 0)
  claim result >= 1

  if count <= 0 { 1 } else { 2 * span(count - 1) }
}

// Where a combination comes among all those of `facts[from..]`, with yes before no.
pub spec fn rank(facts: [Text], from: Int, now: Combination) -> Int {
  decreases max(facts.size - from, 0)
  claim 0 <= result < span(facts.size - from)

  if not 0 <= from < facts.size { return 0 }
  skipped = if now.true_facts.has(facts[from]) { 0 } else { span(facts.size - from - 1) }
  skipped + rank(facts, from + 1, now)
}

// Returns the facts that are true in each combination of these, with yes before no.
pub fn combinations(facts: [Text]) -> List<List<Text>> {
  claim result.size == span(facts.size)
  claim every now: Combination {
    every fact in facts {
      result[rank(facts, 0, now)].has(fact) == now.true_facts.has(fact)
    }
  }

  var found: List<List<Text>> = [[]]
  for at in reverse 0..facts.size {
    invariant found.size == span(facts.size - at)
    invariant every now: Combination {
      every fact: Text {
        found[rank(facts, at, now)].has(fact)
          == (now.true_facts.has(fact) and any done in at..facts.size { facts[done] == fact })
      }
    }

    found = found.map(rest => rest + [facts[at]]) + found
  }

  found
}

// A case that may be split further. Its answers, for each combination of the facts that are left,
// begin at `first`.
data Part { condition: Condition, first: Size }

// `answers` has one for each of `combinations(facts)`. This splits on the first fact that the
// answer depends on, yes before no, and splits each half likewise.
pub fn Entry.of(facts: [Text], answers: [Answer]) -> Entry {
  proved require facts.all_distinct(fact => fact) and answers.size == span(facts.size)
  claim every now: Combination { result.answer(now) == answers[rank(facts, 0, now)] }
  claim every case in result.cases { answers.has(case.answer) }

  var parts: List<Part> = [Part { condition: conditions.always, first: 0 }], size = answers.size
  for at, fact in facts {
    invariant size == span(facts.size - at)
    invariant every part in parts { part.first + size <= answers.size }
    invariant every part in parts {
      every later in at..facts.size { not part.condition.names(facts[later]) }
    }

    // Each combination is in one part, and finds its own answer there.
    invariant every now: Combination { parts.count(part => part.condition.holds(now)) == 1 }
    invariant every now: Combination {
      every part in parts {
        if part.condition.holds(now) {
          answers[part.first + rank(facts, at, now)] == answers[rank(facts, 0, now)]
        }
      }
    }

    size /= 2
    parts = halved(parts, fact, size, answers)
  }

  Entry {
    cases: parts.map(part => Case { condition: part.condition, answer: answers[part.first] }),
  }
}

// Splits each part whose answers depend on the fact. A part has `size` answers for yes, and then as
// many for no.
fn halved(parts: [Part], fact: Str, size: Size, answers: [Answer]) -> List<Part> {
  proved require every part in parts {
    part.first + 2 * size <= answers.size and not part.condition.names(fact)
  }

  claim every now: Combination {
    result.count(half => half.condition.holds(now))
      == parts.count(part => part.condition.holds(now))
  }

  claim every half in result {
    any part in parts { is_half_of(half, part, fact, size, answers) }
  }

  var halves = List<Part>()
  for part in parts {
    (yes, no) = (part.first, part.first + size)
    if answers[yes..no] == answers[no..no + size] {
      halves.push(part)
    } else {
      halves.push(Part { condition: part.condition.and_also(fact, true), first: yes })
      halves.push(Part { condition: part.condition.and_also(fact, false), first: no })
    }
  }

  halves
}

// Whether `half` gives the answers that `part` does, wherever it applies.
spec fn is_half_of(half: Part, part: Part, fact: Str, size: Int, answers: [Answer]) -> Bool {
  half.first <= part.first + size
    and part.first + 2 * size <= answers.size
    and (every term in half.condition.terms {
      term.fact == fact or part.condition.names(term.fact)
    })
    and every now: Combination {
      if half.condition.holds(now) {
        from = if now.true_facts.has(fact) { part.first } else { part.first + size }
        part.condition.holds(now)
          and every offset in 0..size { answers[half.first + offset] == answers[from + offset] }
      }
    }
}

// Two entries can agree though they're split differently, as when their facts are in another order.
pub fn Entry.agrees_with(self, other: Entry) -> Bool {
  claim result == every now: Combination { @answer(now) == other.answer(now) }

  if self == other { return true }
  for at, ours in @cases {
    invariant every now: Combination {
      every done in 0..at {
        if @cases[done].condition.holds(now) { @cases[done].answer == other.answer(now) }
      }
    }

    for theirs in other.cases {
      if ours.condition.can_hold_with(theirs.condition) and ours.answer != theirs.answer {
        return false
      }
    }
  }

  true
}
