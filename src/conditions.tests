import ./refusals { Mistake }

fn terms_of(typed: Str) -> List<(Text, Bool)> {
  parse(typed).terms.map(term => (term.fact, term.is_true))
}

test "a condition is facts joined by and, each with or without not" {
  expect terms_of("passive and not FIN sent") == [("passive", true), ("FIN sent", false)]
  expect terms_of("android and notify") == [("android", true), ("notify", true)]
  expect terms_of("not-ready and and/or") == [("not-ready", true), ("and/or", true)]
  expect terms_of("x and not X") == [("x", true), ("X", false)]
  expect parse(each("", "  ", "\u{a0}")).is_always()
}

test "facts are cleaned as names are" {
  expect parse("  not  Cafe\u{301}\u{a0}a\u{200b}nd   y ").text() == "not Caf\u{e9} and y"
  expect parse(each("x\ny", "x and \u{301}y", "\u{200b}")) fails :bad_name
}

test "any other condition is refused, with the reason" {
  (typed, mistake) = each(
    ("x or y", Mistake.reserved_word("or")),
    ("else", Mistake.reserved_word("else")),
    ("NOT x", Mistake.reserved_word("NOT")),
    ("x And y", Mistake.reserved_word("And")),
    ("not not x", Mistake.reserved_word("not")),
    ("x not y", Mistake.reserved_word("not")),
    ("x and", Mistake.missing_fact),
    ("and x", Mistake.missing_fact),
    ("and", Mistake.missing_fact),
    ("x and and y", Mistake.missing_fact),
    ("x and not", Mistake.missing_fact),
    ("[x]", Mistake.bracket),
    ("x]", Mistake.bracket),
    ("x and x", Mistake.repeated_fact("x")),
    ("x and not x", Mistake.repeated_fact("x")),
    ("x and y and x\u{200b}", Mistake.repeated_fact("x")),
  )
  expect parse(typed) fails :bad_condition(mistake)
}

test "a fact's round brackets have to pair up, in that order and within that fact" {
  check_brackets(each("", "x", "(x)", "not (x) and (y)", "f(g(x), h()) > 0 and not-ready"))
  expect check_brackets(
    each("(x", "x)", ")(", "((x)", "(x))", "x and f(y", "(x\u{a0}and y)", "(x and y) and (x and z)")
  ) fails :bad_condition(:grouping)
}

test "two conditions can hold together unless they disagree about a fact" {
  condition = parse("x and not y")
  expect condition.can_hold_with(parse(each("", "x", "z", "not y and not z")))
  expect not condition.can_hold_with(parse(each("not x", "z and y")))
}

test "the order of its terms doesn't make a new condition" {
  condition = parse("x and not y")
  expect condition.is_same_as(parse("not y and x"))
  expect not condition.is_same_as(parse(each("", "x", "x and y", "x and not y and z")))
}

table Piece | text: Str {
  letter    | "e"
  other     | "x"
  space     | " "
  no_break  | "\u{a0}"
  joining   | " and "
  negating  | "not "
  accent    | "\u{301}"
  skin_tone | "\u{1f3fb}"
  joiner    | "\u{200d}"
  prefix    | "\u{600}"
}

type Pieces = List<Piece> where it.size <= 10

test "a condition's text reads back, with its terms in any order" (pieces: Pieces) {
  condition = parse(pieces.map(piece => piece.text).join("")) catch _ { return }
  expect parse(condition.text()) == condition

  flipped = Condition {
    terms: condition.terms.reversed().map(term => Term { ..term, is_true: not term.is_true }),
  }

  expect parse(flipped.text()) == flipped
}
