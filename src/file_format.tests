import ./generated { Step, after_steps }
import ./readback { paths }
import ./samples { build }

fn file(states: Str, arrows: Str = "") -> Text {
  `{"events":[],"states":[` + states + `],"arrows":[` + arrows + "]}"
}

const state_a = `{"name":"A","column":0,"row":0}`

test "a saved diagram opens as it was left" (steps: List<Step>) {
  drawn = after_steps(steps)
  expect decode(encode(drawn)) == drawn
}

test "any name that's accepted reads back" (typed: Text) {
  var drawn = Diagram.new()
  _ = drawn.add_state(typed, none) catch _ { return }
  drawn.add_arrow(0, typed, 0)
  drawn.add_arrow(0, typed, 0, Clauses { action: typed })
  expect decode(encode(drawn)) == drawn
}

test "a file that was written by hand is read" {
  drawn = decode(
    file(
      state_a
        + `,{"name":"C","column":0,"row":0},{"name":"B","inside":"A","column":9223372036854775807,"row":0}`,
      `{"from":"A","event":"go","to":"C"},{"from":"B","event":"go"}`,
    )
  )
  expect paths(drawn) == ["A", "A/B", "C"] and drawn.events == ["go"]
  expect drawn.states[0].slot != drawn.states[2].slot
  expect drawn.states[1].arrows[0].target is :ignored
}

test "a file that isn't a whole diagram is refused" {
  expect decode(each("", "shopping list", "\{}", encode(build(["A"]))[..30])) fails Unreadable {
    ..,
  }

  expect decode(file(state_a, `{"from":"A","event":"go","too":"A"}`)) fails Unreadable { .. }
}

test "a file that breaks a rule is refused, with the reason" {
  expect decode(file("{state_a},{state_a}")) fails Unreadable {
    reason: "There's already a state named A.",
  }

  expect decode(file(state_a, `{"from":"A","event":"go","to":"B"}`)) fails Unreadable {
    reason: "The state B is used before it's listed.",
  }

  expect decode(file(`{"name":"A","inside":"A","column":0,"row":0}`)) fails Unreadable {
    reason: "The state A is used before it's listed.",
  }
}

fn arrow_json(event: Str, condition: Str) -> Text {
  `{"from":"A","to":"A","event":"` + event + `","condition":"` + condition + `"}`
}

test "conditions and actions are saved as texts, and only where there are any" {
  saved = encode(samples.opening())
  expect saved.contains(`"condition": "passive"`) and saved.contains(`"action": "send SYN+ACK"`)
  expect saved.count("condition") == 1 and saved.count("action") == 1
  expect decode(saved) == samples.opening()
}

test "a file with a text that isn't a condition is refused" {
  typed = each("x or y", "else", "NOT x", "not not x", "x and", "[x]", "x and x", "x and not x")
  expect decode(file(state_a, arrow_json("go", typed))) fails Unreadable { .. }
}

test "a file opens with a fact whose round brackets don't pair up" {
  drawn = decode(file(state_a, arrow_json("go", "not (x and y)")))
  expect readback.table_lines(drawn, "A |") == [
    "A | go [(x] | ? unanswered",
    "A | go [not (x and y)] | → A | A",
    "A | go [not (x and not y)] | ? unanswered",
  ]
  expect decode(encode(drawn)) == drawn
}

test "a file with a copy of an arrow, or a ninth fact for one event, is refused" {
  copies = arrow_json("go", "x and y") + "," + arrow_json("go", "y and x")
  expect decode(file(state_a, copies)) fails Unreadable { reason: "That arrow is already there." }

  eight = List.filled_by(8, at => arrow_json("go", "f{at + 1}")).join(",")
  expect decode(file(state_a, eight + "," + arrow_json("stop", "f9"))).events == ["go", "stop"]
  expect decode(file(state_a, eight + "," + arrow_json("go", "f9"))) fails Unreadable {
    reason: "The arrows for go can name at most 8 different facts.",
  }
}

test "an event's name is only a name, whatever it looks like" {
  drawn = decode(file(state_a, `{"from":"A","event":"SYN/ACK [old]"}`))
  expect drawn.states[0].arrows == [diagram.Arrow { event: "SYN/ACK [old]", target: :ignored }]
  expect readback.table_lines(drawn, "A |") == ["A | SYN/ACK [old] | ignored | A"]
}
