// The plain sweeps follow the model, a cell at a time.
part of plain_sweep

spec fn fits(model: Model, times: Grid<F32>) -> Bool {
  times.width == model.ground.width and times.height == model.ground.height
}

spec fn are_times_after(model: Model, n: Int, times: Grid<F32>) -> Bool {
  fits(model, times) and every y in 0..times.height {
    every x in 0..times.width { identical(value_at(times, x, y), model.time(n, x, y)) }
  }
}

// The sweep after n others has done this many rows, and this many cells of the next.
spec fn is_swept_to(model: Model, n: Int, times: Grid<F32>, rows: Int, columns: Int) -> Bool {
  fits(model, times) and every y in 0..times.height {
    every x in 0..times.width {
      row = if southward(n) == 1 { y } else { times.height - 1 - y }
      column = if eastward(n) == 1 { x } else { times.width - 1 - x }
      is_done = row < rows or (row == rows and column < columns)
      identical(
        value_at(times, x, y),
        if is_done { model.time(n + 1, x, y) } else { model.time(n, x, y) },
      )
    }
  }
}

// Only this cell may differ, and it has this time.
spec fn is_set(before: Grid<F32>, after: Grid<F32>, cell: Cell, time: F32) -> Bool {
  after.width == before.width
    and after.height == before.height
    and before.has(cell)
    and every index in 0..before.values.size {
      identical(
        after.values.get(index),
        if index == cell.y * before.width + cell.x { time } else { before.values[index] },
      )
    }
}

proof fn sets_one_cell(before: Grid<F32>, after: Grid<F32>, cell: Cell, time: F32) {
  require is_set(before, after, cell, time)
  claim every y in 0..before.height {
    every x in 0..before.width {
      identical(
        value_at(after, x, y),
        if x == cell.x and y == cell.y { time } else { value_at(before, x, y) },
      )
    }
  }
}

proof fn starts_right(model: Model, unreached: Grid<F32>, times: Grid<F32>) {
  spec is_passable = value_at(model.ground, model.source.x, model.source.y).is_finite()

  require fits(model, unreached), every time in unreached.values { identical(time, F32.infinity()) }
  require is_set(unreached, times, model.source, if is_passable { 0.0 } else { F32.infinity() })

  claim are_times_after(model, 0, times)
}

proof fn one_more_cell(
  model: Model,
  n: Int,
  before: Grid<F32>,
  after: Grid<F32>,
  row: Int,
  column: Int,
  cell: Cell,
  time: F32,
) {
  spec x = cell.x
  spec y = cell.y
  spec across = min(value_at(before, x - 1, y), value_at(before, x + 1, y))
  spec down = min(value_at(before, x, y - 1), value_at(before, x, y + 1))

  require n >= 0, is_swept_to(model, n, before, row, column), is_set(before, after, cell, time)
  require row == if southward(n) == 1 { y } else { before.height - 1 - y }
  require column == if eastward(n) == 1 { x } else { before.width - 1 - x }
  require identical(
    time,
    relaxed(value_at(before, x, y), across, down, value_at(model.ground, x, y)),
  )

  claim is_swept_to(model, n, after, row, column + 1)

  (east, south) = (eastward(n), southward(n))
  prove identical(value_at(before, x - east, y), model.time(n + 1, x - east, y))
  prove identical(value_at(before, x + east, y), model.time(n, x + east, y))
  prove identical(value_at(before, x, y - south), model.time(n + 1, x, y - south))
  prove identical(value_at(before, x, y + south), model.time(n, x, y + south))
  sets_one_cell(before, after, cell, time)
}

proof fn ends_right(model: Model, n: Int, times: Grid<F32>) {
  require model.is_final(n, F32.infinity()), are_times_after(model, n, times)
  claim every y in 0..times.height {
    every x in 0..times.width { model.ends_with(x, y, value_at(times, x, y), F32.infinity()) }
  } by {
    sweep_model.has_a_time(model, n, x, y)
  }
}
