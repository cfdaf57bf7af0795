// Thins a route down to a few of its cells, for a runner to follow straight from one to the next.
part proofs/route_points

import ./beeline
import ./grid { Cell, squared_distance }
import ./route { is_walk }
import ./terrain { Terrain }

// How far a route's cell may be from its piece, in cell widths.
const tolerance = 2

// The list has both of the route's ends, even if they're the same cell.
pub fn along(terrain: Terrain, cells: [Cell]) -> List<Cell> {
  require not cells.is_empty()
  claim result.size >= 2, result[0] == cells[0], result[result.size - 1] == cells[cells.size - 1]
  claim every point in result { cells.has(point) }
  claim every cell in cells {
    any i in 1..result.size { is_near(result[i - 1], result[i], cell) }
  }

  claim if is_walk(terrain, cells, cells[0], cells[cells.size - 1]) {
    every i in 1..result.size { beeline.is_clear(terrain, result[i - 1], result[i]) }
  }

  kept = kept_indexes(terrain, cells)
  points = kept.map(index => cells[index])
  prove every index in 0..cells.size {
    any i in 1..points.size { is_near(points[i - 1], points[i], cells[index]) }
  } by {
    end = piece_over(kept, index, kept.size - 1)
    prove is_near(points[end - 1], points[end], cells[index])
  }

  points
}

// The place that's `part / whole` of the way along a piece.
spec data Place { part: Int, whole: Int }

// Some place on the piece is within two cell widths of the cell.
spec fn is_near(a: Cell, b: Cell, cell: Cell) -> Bool {
  opaque
  (across, down, x, y) = (b.x - a.x, b.y - a.y, cell.x - a.x, cell.y - a.y)
  any place: Place { is_near_place(across, down, x, y, place) }
}

// The piece runs from 0 0 to `across` `down`, and the cell is at `x` `y`.
spec fn is_near_place(across: Int, down: Int, x: Int, y: Int, place: Place) -> Bool {
  opaque
  (part, whole) = (place.part, place.whole)
  (east, south) = (whole * x - part * across, whole * y - part * down)
  0 <= part <= whole and whole > 0 and east * east + south * south <= 4 * whole * whole
}

spec fn will_do(terrain: Terrain, cells: [Cell], start: Int, end: Int) -> Bool {
  opaque
  0 <= start <= end < cells.size
    and (every i in start..end + 1 { is_near(cells[start], cells[end], cells[i]) })
    and if is_walk(terrain, cells, cells[0], cells[cells.size - 1]) {
      beeline.is_clear(terrain, cells[start], cells[end])
    }
}

// This doesn't recurse, since a winding route may be split once for each of its bends.
fn kept_indexes(terrain: Terrain, cells: [Cell]) -> List<Int> {
  proved require not cells.is_empty()
  claim result.size >= 2, result[0] == 0, result[result.size - 1] == cells.size - 1
  claim every i in 1..result.size { will_do(terrain, cells, result[i - 1], result[i]) }

  var kept: List<Int> = [0]
  var waiting: List<Int> = [cells.size - 1]  // The ends of the pieces to come, with the next last.
  while waiting.pop() is some(end) {
    invariant every index in waiting { kept[kept.size - 1] <= index < cells.size }
    invariant every i in 0..waiting.size {
      every j in 0..i { waiting[i] <= waiting[j] }
    }

    invariant if waiting.is_empty() {
      kept.size >= 2 and kept[kept.size - 1] == cells.size - 1
    } else {
      waiting[0] == cells.size - 1
    }

    if split_at(terrain, cells, kept[kept.size - 1], end) is some(middle) {
      waiting.push(end)
      waiting.push(middle)
    } else {
      kept.push(end)
    }
  }

  kept
}

// Where to split the piece between two of the cells, or none if it will do.
fn split_at(terrain: Terrain, cells: [Cell], start: Int, end: Int) -> Int? {
  proved require 0 <= start <= end < cells.size
  claim if result is some(middle) {
    start < middle < end
  } else {
    will_do(terrain, cells, start, end)
  }

  proof ends_are_near(cells[start], cells[end])
  prove if end - start < 2 and is_walk(terrain, cells, cells[0], cells[cells.size - 1]) {
    beeline.is_clear(terrain, cells[start], cells[end])
  } by {
    beeline.a_step_is_clear(terrain, cells[start], cells[end])
  }

  if end - start < 2 { return none }

  (a, b) = (cells[start], cells[end])
  var farthest = start + 1, most = i128(0)
  for index in start + 1..end {
    invariant if most <= 4 * exact_scale(a, b) {
      every i in start + 1..index { is_near(a, b, cells[i]) }
    }

    gap = scaled_gap(a, b, cells[index])
    if gap > most { (farthest, most) = (index, gap) }
  }

  // A piece that's near enough could still cut across a pond or a barrier that the route goes
  // round.
  is_close = most <= tolerance * tolerance * i128(scale(a, b))
  if is_close and beeline.is_passable(terrain, a, b) { none } else { farthest }
}

// The square of a cell's distance from the piece that joins `a` and `b`, times the piece's scale.
// That's a whole number, so a tie or a distance of just two cells isn't left to rounding.
fn scaled_gap(a: Cell, b: Cell, cell: Cell) -> i128 {
  claim if result <= 4 * exact_scale(a, b) { is_near(a, b, cell) }

  proof small_gap_is_near(a, b, cell)
  (across, down, east, south) = (b.x - a.x, b.y - a.y, cell.x - a.x, cell.y - a.y)
  (ahead, aside) = (across * east + down * south, across * south - down * east)
  if ahead <= 0 {
    i128(squared_distance(a, cell)) * scale(a, b)
  } else if ahead >= scale(a, b) {
    i128(squared_distance(b, cell)) * scale(a, b)
  } else {
    i128(aside) * aside
  }
}

fn scale(a: Cell, b: Cell) -> Int { max(squared_distance(a, b), 1) }
