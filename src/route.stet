// Traces a route back down the arrival times, from where it ends to where they start.
//
// In each cell the route runs straight against the times' gradient until it meets a side, and then
// it enters the cell behind that side. So it can take any bearing, and yet each piece of it lies in
// one passable cell.
part proofs/horizons

import ./grid { Cell }
import ./terrain { Terrain }
import ./times { Times }

// A place on the map, in cell widths from its northwest corner.
pub data Point { x: F64, y: F64 }

pub fn center_of(cell: Cell) -> Point { Point { x: F64(cell.x) + 0.5, y: F64(cell.y) + 0.5 } }

// A cell's edges count as part of it.
pub spec fn Point.is_in(self, cell: Cell) -> Bool {
  opaque
  F64(cell.x) <= @x <= F64(cell.x) + 1.0 and F64(cell.y) <= @y <= F64(cell.y) + 1.0
}

pub fn Point.distance_to(self, other: Point) -> F64 { (other.x - @x).hypot(other.y - @y) }

// The route crosses `cells[i]` in a straight line from `points[i]` to `points[i + 1]`.
pub data Route { cells: List<Cell>, points: List<Point> }

// In cell widths.
pub fn Route.length(self) -> F64 {
  var total = 0.0
  for i in 1..@points.size { total += @length_in(i - 1) }
  total
}

// The length of the piece that crosses `cells[i]`.
pub fn Route.length_in(self, i: Int) -> F64 { @points[i].distance_to(@points[i + 1]) }

// Its line runs from the middle of one cell to the middle of the other. Each straight piece has
// both of its ends in one cell of a walk, and so never leaves that cell.
pub spec fn Route.joins(self, terrain: Terrain, from: Cell, to: Cell) -> Bool {
  is_walk(terrain, @cells, from, to)
    and @points.size == @cells.size + 1
    and identical(@points[0], center_of(from))
    and identical(@points[@cells.size], center_of(to))
    and every i in 0..@cells.size {
      @points[i].is_in(@cells[i]) and @points[i + 1].is_in(@cells[i])
    }
}

// Whether these cells lead from `from` to `to` over passable ground. Each has to share a whole side
// with the last, so they can't jump a gap or slip between two obstacles that touch at a corner.
pub spec fn is_walk(terrain: Terrain, cells: [Cell], from: Cell, to: Cell) -> Bool {
  cells.size > 0
    and cells[0] == from
    and cells[cells.size - 1] == to
    and every cell in cells { is_open(terrain, cell) }
    and every i in 1..cells.size { share_a_side(cells[i - 1], cells[i]) }
}

pub spec fn is_open(terrain: Terrain, cell: Cell) -> Bool {
  terrain.ground.has(cell)
    and terrain.ground.at(cell) is not :water | :cliff
    and not terrain.is_closed_at(cell.x, cell.y)
}

pub spec fn share_a_side(a: Cell, b: Cell) -> Bool {
  (a.x == b.x and (a.y - b.y == 1 or b.y - a.y == 1))
    or (a.y == b.y and (a.x - b.x == 1 or b.x - a.x == 1))
}

// Each of its steps is the one that these times lead to.
pub spec fn Route.descends(self, terrain: Terrain, times: Times) -> Bool {
  @points.size == @cells.size + 1 and every i in 1..@cells.size {
    is_step(terrain, times, @cells[i], @points[i + 1], @cells[i - 1], @points[i])
  }
}

spec fn is_step(
  terrain: Terrain,
  times: Times,
  cell: Cell,
  start: Point,
  into: Cell,
  end: Point,
) -> Bool {
  opaque
  cell != times.source
    and step_back(terrain, times, cell, start) returns _
    and identical(step_back(terrain, times, cell, start), (into, end))
}

pub fn trace_route(terrain: Terrain, times: Times, from: Cell, to: Cell) -> Route {
  require terrain.is_passable(to), times.at(to).is_finite()
  proved require times.source == from
  claim result.joins(terrain, from, to)
  claim result.descends(terrain, times)

  proof center_is_inside(to)
  proof center_is_inside(from)
  var cell = to, point = center_of(to)
  var cells: List<Cell> = [cell], points: List<Point> = [point]
  while cell != from {
    invariant is_walk(terrain, cells, to, cell)
    invariant points.size == cells.size and identical(points[0], center_of(to))
    invariant identical(points[cells.size - 1], point)
    invariant every i in 0..cells.size { points[i].is_in(cells[i]) }
    invariant every i in 1..cells.size { points[i].is_in(cells[i - 1]) }
    invariant every i in 1..cells.size {
      is_step(terrain, times, cells[i - 1], points[i - 1], cells[i], points[i])
    }

    (cell, point) = step_back(terrain, times, cell, point)
    cells.push(cell)
    points.push(point)
  }

  points.push(center_of(from))
  Route { cells: cells.reversed(), points: points.reversed() }
}

proof fn center_is_inside(cell: Cell) { claim center_of(cell).is_in(cell) }

// The straight line between two cells, or none if it isn't passable. Where it goes exactly through
// a corner, it takes the cell that's in the next column.
pub fn straight(terrain: Terrain, from: Cell, to: Cell) -> Route? {
  claim if result is some(line) { line.joins(terrain, from, to) }

  if not terrain.is_passable(from) { return none }

  proof center_is_inside(from)
  proof center_is_inside(to)
  (start, east, south) = (center_of(from), to.x - from.x, to.y - from.y)
  var cell = from, cells: List<Cell> = [from], points: List<Point> = [start]
  while cell != to {
    invariant is_walk(terrain, cells, from, cell)
    invariant points.size == cells.size and identical(points[0], start)
    invariant every i in 0..cells.size { points[i].is_in(cells[i]) }
    invariant every i in 1..cells.size { points[i].is_in(cells[i - 1]) }

    // The shares of the line at which it leaves this column and this row.
    across = (F64((cell.x - from.x).abs()) + 0.5) / F64(east.abs())
    down = (F64((cell.y - from.y).abs()) + 0.5) / F64(south.abs())
    next = if across <= down {
      cell.moved(if east > 0 { 1 } else { -1 }, 0)
    } else {
      cell.moved(0, if south > 0 { 1 } else { -1 })
    }

    if not terrain.is_passable(next) { return none }

    share = min(across, down)
    x = snap(start.x + share * F64(east), cell.x, next.x)
    y = snap(start.y + share * F64(south), cell.y, next.y)
    points.push(Point { x, y })
    cells.push(next)
    cell = next
  }

  points.push(center_of(to))
  Route { cells, points }
}

// Runs along `first`, and then backward along `second`, which ends in the same cell.
pub fn meet(terrain: Terrain, first: Route, second: Route) -> Route {
  spec size = first.cells.size
  proved require size > 0, first.joins(terrain, first.cells[0], first.cells[size - 1])
  proved require second.cells.size > 0,
    second.joins(terrain, second.cells[0], first.cells[size - 1])
  claim result.joins(terrain, first.cells[0], second.cells[0])

  cells = first.cells + second.cells.reversed()[1..]
  points = first.points[..first.points.size - 1] + second.points.reversed()[1..]
  spec last = size + second.cells.size - 2

  prove every i in size - 1..last + 1 {
    cells[i] == second.cells[last - i] and identical(points[i + 1], second.points[last - i])
  }

  prove is_walk(terrain, cells, first.cells[0], second.cells[0])
  Route { cells, points }
}

// Follows the gradient from `point` to a side of `cell`. Returns the cell behind that side, which
// was reached earlier, and where the route meets it.
fn step_back(terrain: Terrain, times: Times, cell: Cell, point: Point) -> (Cell, Point) {
  claim is_open(terrain, result.0) and share_a_side(result.0, cell)
  claim result.1.is_in(cell) and result.1.is_in(result.0)
  claim times.known_at(result.0.x, result.0.y) < times.known_at(cell.x, cell.y)

  [west, east, north, south] = cell.neighbors()
  across = descent(
    side(terrain, times, cell, west),
    side(terrain, times, cell, east),
    point.x - F64(cell.x),
  )
  down = descent(
    side(terrain, times, cell, north),
    side(terrain, times, cell, south),
    point.y - F64(cell.y),
  )
  exit = match (across, down) {
    (some(a), some(b)) => if a.until_side <= b.until_side { a } else { b }
    (some(only), none) | (none, some(only)) => only
    (none, none) => panic("each cell but the source has an earlier neighbor")
  }

  x = point.x + exit.until_side * (across?.velocity else 0.0)
  y = point.y + exit.until_side * (down?.velocity else 0.0)
  (exit.into, Point { x: snap(x, cell.x, exit.into.x), y: snap(y, cell.y, exit.into.y) })
}

// In cell widths. This is more than any rounding, and too little to hide a wrong step.
const hair = 1e-4

// Takes the rounding off a coordinate that should be in both of two columns, or of two rows.
fn snap(coordinate: F64, first: Int, second: Int) -> F64 {
  claim F64(first) <= result <= F64(first) + 1.0 and F64(second) <= result <= F64(second) + 1.0

  (low, high) = (max(F64(first), F64(second)), min(F64(first) + 1.0, F64(second) + 1.0))
  if not (low - hair <= coordinate <= high + hair and low <= high) {
    panic("a step ends on its cell's side")
  }

  coordinate.clamp(low, high)
}

// One of a cell's neighbors, and how much earlier it was reached. That's 0 if it's no way back.
data Side { into: Cell, drop: F64 }

spec fn drop_at(terrain: Terrain, times: Times, cell: Cell, into: Cell) -> F64 {
  (here, there) = (times.known_at(cell.x, cell.y), times.known_at(into.x, into.y))
  if is_open(terrain, into) and there < here { F64(here) - F64(there) } else { 0.0 }
}

fn side(terrain: Terrain, times: Times, cell: Cell, into: Cell) -> Side {
  claim identical(result, Side { into, drop: drop_at(terrain, times, cell, into) })

  if not terrain.is_passable(into) { return Side { into, drop: 0.0 } }
  (here, there) = (times.at(cell), times.at(into))
  Side { into, drop: if there < here { F64(here) - F64(there) } else { 0.0 } }
}

// The route's motion along one axis. It meets the side of `into` once it has moved by `velocity`
// times `until_side`.
data Descent { into: Cell, velocity: F64, until_side: F64 }

// `offset` is how far the route is across the cell, from 0 beside `lower` to 1 beside `upper`.
// Returns none if neither of those neighbors was reached before the cell.
fn descent(lower: Side, upper: Side, offset: F64) -> Descent? {
  if upper.drop > 0.0 and upper.drop > lower.drop {
    Descent { into: upper.into, velocity: upper.drop, until_side: (1.0 - offset) / upper.drop }
  } else if lower.drop > 0.0 {
    Descent { into: lower.into, velocity: -lower.drop, until_side: offset / lower.drop }
  } else {
    none
  }
}
