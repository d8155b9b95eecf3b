// What the program makes of a diagram, in forms that are easy for a test to compare.
import ./analysis { Analysis }
import ./diagram { Diagram }
import ./entries { Entry }
import ./report
import ./transitions { Table }

// Returns each state's path, in the outline's order.
pub fn paths(shown: Diagram) -> List<Text> {
  var found = List<Text>()
  for at, state in shown.states {
    found.push(if shown.parent(at) is some(box) { "{found[box]}/{state.name}" } else { state.name })
  }

  found
}

pub fn entry_at(drawn: Diagram, at: Size, event: Str) -> Entry {
  Table.of(drawn).get(drawn.states[at].name, event) else panic("the table has no such entry")
}

pub fn export_of(drawn: Diagram) -> Text { report.export(Analysis.of(drawn)) }

// Returns the lines of the export's table that begin with `start`, with " | " between the columns.
pub fn table_lines(drawn: Diagram, start: Str) -> List<Text> {
  (_, rest) = export_of(drawn).cut_text("\nTABLE\n")
  (grid, _) = (rest else panic("an export has a table")).cut_text("\nPROBLEMS\n")
  grid.lines()
    .map(
      line => line.split_text("  ").map(cell => cell.trim()).filter(cell => cell != "").join(" | ")
    )
    .filter(line => line.starts_with(start))
}
