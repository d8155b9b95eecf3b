// The list of problems with its totals, and the plain text that's exported.
import unicode
import ./analysis { Analysis }
import ./conditions
import ./diagram { Arrow }
import ./problems { Gap, Problems }
import ./wording { Phrase, Role, answer_phrase, target_text, under, with_action, with_condition }

// A problem, and the state that it's in.
pub data Finding { state: Text, event: Text?, phrase: Phrase }

fn rival_text(arrow: Arrow) -> Text {
  under(arrow.condition, with_action(target_text(arrow.target), arrow.action))
}

fn gap_text(gap: Gap) -> Text {
  text = "{gap.state} doesn't answer {gap.event}"
  if gap.conditions == [conditions.always] { return text }
  "{text} " + gap.conditions.map(wording.bracketed).join(" or ")
}

// The most serious come first.
pub fn findings(analyzed: Analysis) -> List<Finding> {
  drawn = analyzed.diagram
  var found = List<Finding>()
  for spot in analyzed.problems.competing {
    box = drawn.states[drawn.position(spot.state)]
    rivals =
      problems.rivals(box, spot.event).map(index => rival_text(box.arrows[index])).join(" or ")
    text = "{spot.state} has competing arrows for {spot.event}: {rivals}"
    found.push(Finding {
      state: spot.state,
      event: spot.event,
      phrase: Phrase { text, role: :competing },
    })
  }

  for state in analyzed.problems.unreachable {
    found.push(Finding {
      state,
      event: none,
      phrase: Phrase { text: "{state} is unreachable", role: :unreachable },
    })
  }

  for gap in analyzed.problems.unanswered {
    found.push(Finding {
      state: gap.state,
      event: gap.event,
      phrase: Phrase { text: gap_text(gap), role: :unanswered },
    })
  }

  found
}

// Returns a count for each kind of problem that there is.
pub fn totals(found: Problems) -> List<Phrase> {
  counts = [
    (found.competing.size, Role.competing),
    (found.unreachable.size, Role.unreachable),
    (found.unanswered.size, Role.unanswered),
  ]
  counts.filter_map(((count, role)) => if count > 0 {
    Phrase { text: "{count} {role.name}", role }
  } else {
    none
  })
}

// Each case has a line, so that the table stays narrow and two versions are easy to compare.
fn table_text(analyzed: Analysis) -> Text {
  var lines: List<List<Text>> = [["State", "Event", "Result", "Arrow from"]]
  for row in analyzed.grid.rows {
    for column, entry in row.entries {
      for case in entry.cases {
        event = with_condition(analyzed.grid.events[column], case.condition)
        source: List<Text> = if case.answer.source() is some(box) { [box] } else { [] }
        cells: List<Text> = [row.state, event, answer_phrase(case.answer).text]
        lines.push(cells + source)
      }
    }
  }

  unicode.format_table(lines, [])
}

pub fn export(analyzed: Analysis) -> Text {
  listed = findings(analyzed).map(finding => finding.phrase.text)
  sections: List<Text> = [
    "DRAWING",
    analyzed.drawing.text(),
    wording.legend,
    "TABLE",
    table_text(analyzed),
    "PROBLEMS",
    if listed.is_empty() { "None" } else { listed.join("\n") },
  ]
  sections.map(section => section.trim_end()).join("\n\n") + "\n"
}

// Whether a file looks like one that `export` wrote, for any diagram.
pub fn is_export(contents: [u8]) -> Bool {
  contents.starts_with("DRAWING\n\n") and contents.contains("\n\nPROBLEMS\n\n")
}
