import ./grid

// Level ground that takes a second a cell, with a cliff wherever it's wanted.
fn solver_with(is_cliff: fn(Cell) -> Bool) -> Solver {
  Solver(grid.filled_by(200, 200, cell => if is_cliff(cell) { F32.infinity() } else { 1.0 }))
}

const leg = [Cell { x: 95, y: 100 }, Cell { x: 105, y: 100 }]

test "the sweeps for a short leg stop soon after its end" {
  times = times_from(solver_with(_ => false), leg, 0)
  expect times.at(leg[1]) == 10.0 and times.horizon < 15.0
}

test "they go on as far as it takes to get around a wall" {
  length = each(8, 25, 90)
  times = times_from(solver_with(cell => cell.x == 100 and (cell.y - 100).abs() < length), leg, 0)
  expect F32(2 * length) < times.at(leg[1]) < times.horizon < F32(3 * length + 3)
}

test "it's a fenced control's own sweeps that show it to be cut off" {
  solver = solver_with(cell => max((cell.x - 105).abs(), (cell.y - 100).abs()) == 3)
  expect times_from(solver, leg, 0).horizon < 30.0
  expect times_from(solver, leg, 1).rules_out(leg[0])
}
