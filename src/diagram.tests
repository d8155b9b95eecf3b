import ./samples { build, link, paths }

test "a new state goes last in its box" {
  nested = build(["A/B/C", "D", "A/E", "A/B/F"])
  expect paths(nested) == ["A", "A/B", "A/B/C", "A/B/F", "A/E", "D"]
  expect nested.children(none) == [0, 5] and nested.children(0) == [1, 4]
  expect nested.contains(0, 3) and not nested.contains(1, 4) and not nested.contains(3, 0)
  expect nested.is_innermost(2) and nested.is_innermost(5) and not nested.is_innermost(1)
}

test "a name is used once, however it's spelled" {
  var named = build(["Box/Caf\u{e9}"])
  expect named.add_state(" Cafe\u{301} ", none) fails :state_exists("Caf\u{e9}")
  named.add_event("go")
  expect named.add_event("go ") fails :event_exists("go")
}

test "a name has to be visible text on one line" {
  expect clean_name(
    each("", "  ", "a\nb", "a\tb", "\x1b[2J", "\u{200b}", "\u{301}a", "a\u{202e}b")
  ) fails :bad_name
  expect clean_name(" SYN, ACK ") == "SYN, ACK" and clean_name("待機") == "待機"
}

test "an arrow adds its event, and may compete with another but not repeat it" {
  var edited = link()
  expect edited.events == ["open", "close", "send", "done"]
  expect edited.add_arrow(0, "open", 1) fails :arrow_exists
  expect edited == link()
  edited.add_arrow(0, "open", 4)
  expect edited.states[0].arrows.map(arrow => arrow.target) == [:state("Open"), :state("Lost")]
}
