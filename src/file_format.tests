import ./samples { Step, after_steps, build, paths }

fn file(states: Str, arrows: Str = "") -> Text {
  `{"events":[],"states":[` + states + `],"arrows":[` + arrows + "]}"
}

const state_a = `{"name":"A","column":0,"row":0}`

test "a saved diagram opens as it was left" (steps: List<Step>) {
  drawn = after_steps(steps)
  expect decode(encode(drawn)) == drawn
}

test "any name that's accepted reads back" (typed: Text) {
  var drawn = Diagram.new()
  _ = drawn.add_state(typed, none) catch _ { return }
  drawn.add_arrow(0, typed, 0)
  drawn.add_arrow(0, typed, 0, Clauses { action: typed })
  expect decode(encode(drawn)) == drawn
}

test "a file that was written by hand is read" {
  drawn = decode(
    file(
      state_a
        + `,{"name":"C","column":0,"row":0},{"name":"B","inside":"A","column":9223372036854775807,"row":0}`,
      `{"from":"A","event":"go","to":"C"},{"from":"B","event":"go"}`,
    )
  )
  expect paths(drawn) == ["A", "A/B", "C"] and drawn.events == ["go"]
  expect drawn.states[0].slot != drawn.states[2].slot
  expect drawn.states[1].arrows[0].target is :ignored
}

test "a file that isn't a whole diagram is refused" {
  expect decode(each("", "shopping list", "\{}", encode(build(["A"]))[..30])) fails Unreadable {
    ..,
  }

  expect decode(file(state_a, `{"from":"A","event":"go","too":"A"}`)) fails Unreadable { .. }
}

test "a file that breaks a rule is refused, with the reason" {
  expect decode(file("{state_a},{state_a}")) fails Unreadable {
    reason: "There's already a state named A.",
  }

  expect decode(file(state_a, `{"from":"A","event":"go","to":"B"}`)) fails Unreadable {
    reason: "The state B is used before it's listed.",
  }

  expect decode(file(`{"name":"A","inside":"A","column":0,"row":0}`)) fails Unreadable {
    reason: "The state A is used before it's listed.",
  }
}
