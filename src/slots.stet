// The states directly inside a box sit in a grid, each in a slot of its own. Only the order of the
// columns and rows matters, since one that's empty takes no room.

pub data Slot { column: Int, row: Int }

// Renumbers the columns and the rows from 0, leaving out the empty ones.
pub fn packed(slots: [Slot]) -> List<Slot> {
  claim result.size == slots.size

  columns = in_use(slots.map(slot => slot.column))
  rows = in_use(slots.map(slot => slot.row))
  slots.map(slot => Slot {
    column: columns.partition_point(column => column < slot.column),
    row: rows.partition_point(row => row < slot.row),
  })
}

fn in_use(take numbers: List<Int>) -> List<Int> {
  numbers.sort()
  numbers.dedup()
  numbers
}

// Fills the grid a row at a time, and keeps it about square as it grows.
pub fn first_free(taken: [Slot]) -> Slot {
  claim not taken.has(result)

  columns = max(2, (taken.size + 1).isqrt())
  used = Set.of(taken)
  var index = 0
  loop {
    slot = Slot { column: index % columns, row: index / columns }
    if not used.has(slot) { return slot }
    index += 1
  }
}

test "packing keeps the order of columns and rows" {
  expect packed([
    Slot { column: 7, row: -1 },
    Slot { column: 2, row: -1 },
    Slot { column: 7, row: 9 },
  ]) == [Slot { column: 1, row: 0 }, Slot { column: 0, row: 0 }, Slot { column: 1, row: 1 }]
}
