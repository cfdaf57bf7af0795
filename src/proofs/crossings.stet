// The lemmas behind the claims about stored crossing times.
part of crossings

// This many rows of the grid have been stored, and this many cells of the next.
spec fn is_copied_to(
  ground: Grid<F32>,
  layout: Layout,
  stored: [Vector],
  rows: Int,
  columns: Int,
) -> Bool {
  every x in 0..layout.strips * lanes {
    every y in -lanes..layout.levels * lanes {
      is_done = y < rows or (y == rows and x < columns)
      identical(
        stored_at(layout, stored, x, y),
        if is_done { value_at(ground, x, y) } else { F32.infinity() },
      )
    }
  }
}

proof fn stores_one_cell(
  layout: Layout,
  before: [Vector],
  after: [Vector],
  column: Int,
  row: Int,
  time: F32,
) {
  spec at = diagonal_of(layout, column, row)

  require 0 <= column < layout.strips * lanes, 0 <= at < before.size, after.size == before.size
  require every index in 0..before.size { index == at or identical(after[index], before[index]) }
  require every k in 0..lanes {
    identical(after[at][k], if k == column % lanes { time } else { before[at][k] })
  }

  claim every x in 0..layout.strips * lanes {
    every y in -lanes..layout.levels * lanes {
      identical(
        stored_at(layout, after, x, y),
        if x == column and y == row { time } else { stored_at(layout, before, x, y) },
      )
    }
  } by {
    blocks.indexes_differ(
      layout,
      x / lanes,
      (y + x % lanes).floor_div(lanes),
      column / lanes,
      (row + column % lanes).floor_div(lanes),
    )
  }
}
