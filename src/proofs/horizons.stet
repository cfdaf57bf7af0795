// A route only looks at times that are earlier than its end's, so the later ones can be left out.
part of route

// On the map, `near` is the same as `whole` as far as its own horizon.
pub spec fn is_part_of(terrain: Terrain, near: Times, whole: Times) -> Bool {
  near.source == whole.source and every cell: Cell {
    time = whole.known_at(cell.x, cell.y)
    if terrain.ground.has(cell) {
      identical(
        near.known_at(cell.x, cell.y),
        if time < near.horizon { time } else { F32.infinity() },
      )
    }
  }
}

// If sweeps that stop at a horizon have the right times within it, and reach a control, then its
// route is just the one that sweeps of the whole map give.
pub proof fn horizon_changes_no_route(
  terrain: Terrain,
  near: Times,
  whole: Times,
  first: Route,
  second: Route,
  to: Cell,
) {
  require is_part_of(terrain, near, whole), near.time_at(to.x, to.y) < near.horizon
  require first.joins(terrain, near.source, to), first.descends(terrain, near)
  require second.joins(terrain, near.source, to), second.descends(terrain, whole)
  claim identical(first, second)

  prove every n in 0..min(first.cells.size, second.cells.size) {
    agree(terrain, near, first, second, n)
  } by {
    same_ending(terrain, near, whole, first, second, n)
  }

  prove agree(terrain, near, first, second, min(first.cells.size, second.cells.size) - 1)
  prove first.cells.size == second.cells.size
}

// Two routes are in the same place n steps before their ends, and that's within the horizon.
spec fn agree(terrain: Terrain, near: Times, first: Route, second: Route, n: Int) -> Bool {
  cell = first.cells.get(first.cells.size - 1 - n) else return false
  second.cells.get(second.cells.size - 1 - n) == cell
    and identical(first.points.get(first.cells.size - n), second.points.get(second.cells.size - n))
    and terrain.ground.has(cell)
    and near.time_at(cell.x, cell.y) < near.horizon
}

proof fn same_ending(
  terrain: Terrain,
  near: Times,
  whole: Times,
  first: Route,
  second: Route,
  n: Int,
) {
  require is_part_of(terrain, near, whole),
    first.descends(terrain, near),
    second.descends(terrain, whole)
  require every cell in first.cells { is_open(terrain, cell) }
  require 0 <= n < min(first.cells.size, second.cells.size), agree(terrain, near, first, second, 0)
  claim agree(terrain, near, first, second, n)

  if n > 0 {
    same_ending(terrain, near, whole, first, second, n - 1)
    (i, j) = (first.cells.size - n, second.cells.size - n)
    (cell, point) = (first.cells[i], first.points[i + 1])
    prove is_step(terrain, near, cell, point, first.cells[i - 1], first.points[i])
    prove is_step(terrain, whole, cell, point, second.cells[j - 1], second.points[j])
    same_step(terrain, near, whole, cell, point)
  }
}

proof fn same_step(terrain: Terrain, near: Times, whole: Times, cell: Cell, point: Point) {
  require is_part_of(terrain, near, whole),
    terrain.ground.has(cell),
    near.time_at(cell.x, cell.y) < near.horizon
  claim if step_back(terrain, near, cell, point) returns first
      and step_back(terrain, whole, cell, point) returns second {
    identical(first, second)
  } by {
    unfold step_back
    prove every into: Cell {
      identical(drop_at(terrain, near, cell, into), drop_at(terrain, whole, cell, into))
    }
  }
}
