// A diagram with all that's worked out from it.
import ./diagram { Diagram }
import ./drawing { Drawing }
import ./problems { Problems }
import ./transitions { Table }

// The fields are set only together, so none can be out of date.
pub type Analysis {
  pub readonly diagram: Diagram,
  pub readonly grid: Table,
  pub readonly problems: Problems,
  pub readonly drawing: Drawing,
}

pub fn Analysis.of(take drawn: Diagram) -> Analysis {
  grid = Table.of(drawn)
  found = Problems.of(drawn, grid)
  Analysis { drawing: Drawing.of(drawn, found), diagram: drawn, grid, problems: found }
}
