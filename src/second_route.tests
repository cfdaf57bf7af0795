import ./elevations { Elevation }
import ./sweep { Solver }
import ./terrain { Ground }

// The second route from west to east along row 30 of a level map, whose forest takes 1 s a cell.
fn second_on(ground: fn(Cell) -> Ground) -> Alternative? {
  terrain = Terrain {
    cell_size: 3.0,
    ground: grid.filled_by(81, 61, ground),
    elevations: elevations.filled_by(81, 61, _ => Elevation(0.0)),
  }

  solver = Solver(terrain.crossing_times())
  (from, to) = (Cell { x: 0, y: 30 }, Cell { x: 80, y: 30 })
  (outward, inward) = (solver.arrival_times(from), solver.arrival_times(to))
  ends = Ends { from, to, outward, inward, slowest: solver.crossings.slowest }
  find(terrain, ends, route.trace_route(terrain, outward, from, to))
}

// A wall across the middle of the leg, which reaches this many rows to each side of it.
fn wall(cell: Cell, north: Int, south: Int) -> Ground {
  if cell.x == 40 and 30 - north <= cell.y <= 30 + south { :cliff } else { :forest }
}

test "even ground offers no choice" { expect second_on(_ => :forest) is none }

test "the two ways around a wall are a choice, and the loss is their difference" {
  found = second_on(cell => wall(cell, 9, 14)) else panic("no second route")
  expect found.route.cells.has(Cell { x: 40, y: 45 })
  expect found.loss.is_near(2.0 * (F64(40).hypot(15.0) - F64(40).hypot(10.0)), 1.0)
  expect found.route.points.size == found.route.cells.size + 1
}

test "two equal ways are a choice with no loss" {
  expect second_on(cell => wall(cell, 12, 12))?.loss == 0.0
}

test "the two sides of a boulder are no choice" {
  expect second_on(cell => wall(cell, 1, 1)) is none
}

test "a way that's much slower is no choice" { expect second_on(cell => wall(cell, 2, 29)) is none }

test "a path that loops around is a choice, beside the straight way through the forest" {
  found = second_on(cell => {
    if cell.y == 15 or (cell.x is 0 | 80 and 15 <= cell.y <= 30) { :path } else { :forest }
  }) else panic("no second route")

  // The path is the quicker, since a runner can cut its corners.
  expect found.route.cells.all(cell => cell.y == 30)
}

test "a dead end is no choice" {
  x = each(16, 28, 39, 40, 41)
  expect second_on(cell => if cell.y == 30 or cell.x == x { :field } else { :water }) is none
}
