// Thins a route down to a few of its cells, for a runner to follow straight from one to the next.
import ./beeline
import ./grid { Cell, squared_distance }
import ./terrain { Terrain }

// How far a route's cell may be from its piece, in cell widths.
const tolerance = 2

// The list has both of the route's ends, even if they're the same cell.
pub fn along(terrain: Terrain, cells: [Cell]) -> List<Cell> {
  require not cells.is_empty()

  kept_indexes(terrain, cells).map(index => cells[index])
}

// This doesn't recurse, since a winding route may be split once for each of its bends.
fn kept_indexes(terrain: Terrain, cells: [Cell]) -> List<Int> {
  var kept: List<Int> = [0]
  var waiting: List<Int> = [cells.size - 1]  // The ends of the pieces to come, with the next last.
  while waiting.pop() is some(end) {
    if split_at(terrain, cells, kept[kept.size - 1], end) is some(middle) {
      waiting.push(end)
      waiting.push(middle)
    } else {
      kept.push(end)
    }
  }

  kept
}

// Where to split the piece between two of the cells, or none if it will do.
fn split_at(terrain: Terrain, cells: [Cell], start: Int, end: Int) -> Int? {
  if end - start < 2 { return none }

  (a, b) = (cells[start], cells[end])
  var farthest = start + 1, most = i128(0)
  for index in start + 1..end {
    gap = scaled_gap(a, b, cells[index])
    if gap > most { (farthest, most) = (index, gap) }
  }

  // A piece that's near enough could still cut across a pond or a barrier that the route goes
  // round.
  is_near = most <= tolerance * tolerance * i128(scale(a, b))
  if is_near and beeline.is_passable(terrain, a, b) { none } else { farthest }
}

// The square of a cell's distance from the piece that joins `a` and `b`, times the piece's scale.
// That's a whole number, so a tie or a distance of just two cells isn't left to rounding.
fn scaled_gap(a: Cell, b: Cell, cell: Cell) -> i128 {
  (across, down, east, south) = (b.x - a.x, b.y - a.y, cell.x - a.x, cell.y - a.y)
  (ahead, aside) = (across * east + down * south, across * south - down * east)
  if ahead <= 0 {
    i128(squared_distance(a, cell)) * scale(a, b)
  } else if ahead >= scale(a, b) {
    i128(squared_distance(b, cell)) * scale(a, b)
  } else {
    i128(aside) * aside
  }
}

fn scale(a: Cell, b: Cell) -> Int { max(squared_distance(a, b), 1) }
