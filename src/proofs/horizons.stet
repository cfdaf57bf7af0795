// A route only looks at times that are earlier than its end's, so the later ones can be left out.
part of route

// If sweeps that stop at a horizon have the right times within it, and reach a control, then its
// time and its route are just those that sweeps of the whole map give.
pub proof fn horizon_changes_no_route(terrain: Terrain, near: Times, whole: Times, to: Cell) {
  require near.is_part_of(whole), terrain.is_passable(to), near.at(to).is_finite()
  claim identical(near.at(to), whole.at(to))
  claim if trace_route(terrain, near, near.source, to) returns first
      and trace_route(terrain, whole, whole.source, to) returns second {
    identical(first, second)
  } by {
    first = trace_route(terrain, near, near.source, to)
    second = trace_route(terrain, whole, whole.source, to)
    same_routes(terrain, near, whole, first, second, to)
  }
}

proof fn same_routes(
  terrain: Terrain,
  near: Times,
  whole: Times,
  first: Route,
  second: Route,
  to: Cell,
) {
  require near.is_part_of(whole), near.time_at(to.x, to.y) < near.horizon
  require first.joins(terrain, near.source, to), first.descends(terrain, near)
  require second.joins(terrain, near.source, to), second.descends(terrain, whole)
  claim identical(first, second)

  prove every n in 0..min(first.cells.size, second.cells.size) {
    agree(near, first, second, n)
  } by {
    same_ending(terrain, near, whole, first, second, n)
  }

  prove agree(near, first, second, min(first.cells.size, second.cells.size) - 1)
  prove first.cells.size == second.cells.size
  prove every i in 0..first.cells.size { first.cells[i] == second.cells[i] } by {
    prove agree(near, first, second, first.cells.size - 1 - i)
  }

  prove every i in 1..first.points.size { identical(first.points[i], second.points[i]) } by {
    prove agree(near, first, second, first.cells.size - i)
  }
}

// Two routes are in the same place n steps before their ends, and that's within the horizon.
spec fn agree(near: Times, first: Route, second: Route, n: Int) -> Bool {
  cell = first.cells.get(first.cells.size - 1 - n) else return false
  second.cells.get(second.cells.size - 1 - n) == cell
    and identical(first.points.get(first.cells.size - n), second.points.get(second.cells.size - n))
    and near.time_at(cell.x, cell.y) < near.horizon
}

proof fn same_ending(
  terrain: Terrain,
  near: Times,
  whole: Times,
  first: Route,
  second: Route,
  n: Int,
) {
  require near.is_part_of(whole), first.descends(terrain, near), second.descends(terrain, whole)
  require 0 <= n < min(first.cells.size, second.cells.size), agree(near, first, second, 0)
  claim agree(near, first, second, n)

  if n > 0 {
    same_ending(terrain, near, whole, first, second, n - 1)
    (i, j) = (first.cells.size - n, second.cells.size - n)
    (cell, point) = (first.cells[i], first.points[i + 1])
    prove is_step(terrain, near, cell, point, first.cells[i - 1], first.points[i])
    prove is_step(terrain, whole, cell, point, second.cells[j - 1], second.points[j])
    same_step(terrain, near, whole, cell, point)
  }
}

proof fn same_step(terrain: Terrain, near: Times, whole: Times, cell: Cell, point: Point) {
  require near.is_part_of(whole), near.time_at(cell.x, cell.y) < near.horizon
  claim if step_back(terrain, near, cell, point) returns first
      and step_back(terrain, whole, cell, point) returns second {
    identical(first, second)
  } by {
    unfold step_back
    prove every into: Cell {
      identical(drop_at(terrain, near, cell, into), drop_at(terrain, whole, cell, into))
    }
  }
}
