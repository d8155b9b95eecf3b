// A diagram with all that's worked out from it.
import ./diagram { Diagram }
import ./drawing { Drawing }
import ./problems { Problems }
import ./transitions { Table, is_table_of }

pub type Analysis {
  pub readonly diagram: Diagram,
  pub readonly grid: Table,
  pub readonly problems: Problems,
  pub readonly drawing: Drawing,
}
  // None of these can be out of date, or belong to another diagram.
  claim @grid == Table.of(@diagram) and is_table_of(@diagram, @grid)
  claim identical(@problems, Problems.of(@diagram, @grid))
  claim @drawing == Drawing.of(@diagram, @problems)

pub fn Analysis.of(take drawn: Diagram) -> Analysis {
  claim result.diagram == old drawn

  grid = Table.of(drawn)
  found = Problems.of(drawn, grid)
  Analysis { drawing: Drawing.of(drawn, found), diagram: drawn, grid, problems: found }
}
