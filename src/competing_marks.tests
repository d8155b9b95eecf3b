// The mark ✗ is on just the arrows that compete, even beside names that begin with punctuation.
import ./diagram { Diagram }
import ./driver { Driver, escape }
import ./generated { Sign, Step }
import ./readback { export_of }
import ./samples { build }
import ./slow_checks
import ./wording

fn handshake(more: [Str] = []) -> Text {
  arrows = ["Idle !req Wait", "Wait ?ack Done", "Wait req Idle", "Wait req Done", "Done !req"]
  export_of(build(["Idle", "Wait", "Done"], arrows + more))
}

test "an event named !req doesn't read as a competing arrow" {
  printed = handshake()
  expect printed.count(" !req ─") == 1 and printed.count(" ✗req ") == 2
  expect printed.contains("│ !req: ignored") and not printed.contains("✗!req")
  expect printed.contains("\nWait   req    ✗ → Idle or → Done  Wait\n")
  expect printed.contains("✗ competing arrow\n")
  expect printed.contains("PROBLEMS\n\nWait has competing arrows for req: → Idle or → Done\n")
}

test "an event named !req is marked where it does compete" {
  printed = handshake(["Done !req Idle"])
  expect printed.count(" ✗!req ") == 1 and printed.contains("│ ✗!req: ignored")
  expect printed.count(" !req ─") == 1
}

// Returns, for each of an innermost state's entries, the number of cases in which arrows compete.
fn clashes_in(drawn: Diagram, at: Size) -> List<Size> {
  drawn.events.map(event => readback.entry_at(drawn, at, event).cases.count(case => {
    facts = case.condition.terms.filter(term => term.is_true).map(term => term.fact)
    counts = drawn.levels(at).map(
      box => drawn.states[box].arrows.count(
        arrow => arrow.event == event and slow_checks.holds(arrow, facts)
      )
    )
    (counts.first_where(count => count > 0) else 0) > 1
  }))
}

type FewSteps = List<Step> where it.size <= 12

test "the tables, the panel and the list of arrows mark just what competes" (
  steps: FewSteps,
  sign: Sign,
) {
  drawn = generated.with_signs(generated.after_steps([Step.connect(:a, :go, :e)] + steps), sign)
  var screen = Driver.new(drawn, (400, 60)), all_clashes = 0, cells = 0
  for at, state in drawn.states {
    rivals = state.arrows.count(arrow => slow_checks.has_rival(state, arrow))
    clashes: List<Size> = if drawn.is_innermost(at) { clashes_in(drawn, at) } else { [] }
    in_panel = if drawn.is_innermost(at) { clashes.sum() } else { rivals }
    all_clashes += clashes.sum()
    cells += clashes.count(count => count > 0)
    expect screen.frame.text().lines()[49..].join("").count("✗") == in_panel

    // The list shows ten arrows. It opens over the drawing, whose labels name no target.
    if not state.arrows.is_empty() {
      screen.press("x")
      for arrow in state.arrows.first_items(10) {
        listed = "✗{slow_checks.plain_label(arrow)} {wording.target_text(arrow.target)} "
        expect screen.shows(listed) == slow_checks.has_rival(state, arrow)
      }

      screen.press(escape)
    }

    screen.press("\t")
  }

  screen.press("2")
  expect screen.frame.text().lines()[..49].join("").count("✗ ") == cells
  (_, below_drawing) = export_of(drawn).cut_text("\nTABLE\n")
  expect below_drawing?.count("✗") == all_clashes
}
