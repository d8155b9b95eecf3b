// Each digit of `numbers` stands for an answer, and they're in the order of `combinations`.
fn entry_of(facts: Str, numbers: Str) -> Entry {
  Entry.of(
    facts.words().map(word => Text(word)),
    numbers.char_list().map(digit => Answer.answered("{digit}", Outcome { target: :ignored })),
  )
}

fn lines(entry: Entry) -> List<Text> {
  entry.cases.map(case => "{case.condition.text()}: {case.answer.source() else "?"}")
}

test "combinations come with yes before no" {
  expect combinations(["x", "y"]).map(true_facts => true_facts.sorted().join(""))
    == ["xy", "x", "y", ""]
  expect combinations([]) == [[]]
}

test "an entry is split only on the facts that its answer depends on" {
  expect lines(entry_of("", "1")) == [": 1"] and lines(entry_of("x y", "1111")) == [": 1"]
  expect lines(entry_of("x y", "1212")) == ["y: 1", "not y: 2"]
  expect lines(entry_of("x y", "1211")) == ["x and y: 1", "x and not y: 2", "not x: 1"]
}

test "each half is split on its own first fact" {
  expect lines(entry_of("x y z", "12123344"))
    == ["x and z: 1", "x and not z: 2", "not x and y: 3", "not x and not y: 4"]
}

test "entries differ only if some combination gets another answer" {
  entry = entry_of("x y", "1222")
  expect entry.agrees_with(each(entry, entry_of("y x", "1222"), entry_of("z y x", "12221222")))
  expect not entry.agrees_with(
    each(entry_of("y x", "1232"), entry_of("x z", "1222"), entry_of("", "2"))
  )
}
