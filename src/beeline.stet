// Whether a runner can go straight from one cell's middle to another's.
import ./grid { Cell }
import ./line_segment { Segment }
import ./terrain { Terrain }

// Like a route, it may touch an impassable cell's corner, but can't slip between two.
pub fn is_passable(terrain: Terrain, a: Cell, b: Cell) -> Bool {
  segment = Segment.between(a, b)
  for y in segment.top.y..segment.bottom.y + 1 {
    (first, last) = segment.columns_in(y, false)
    for x in first..last + 1 {
      if not terrain.is_passable(Cell { x, y }) { return false }
    }

    if segment.corner_below(y) is some(x) and is_pinched(terrain, x, y) { return false }
  }

  true
}

// Whether two impassable cells face each other across a cell's southeast corner.
fn is_pinched(terrain: Terrain, x: Int, y: Int) -> Bool {
  is_blocked(terrain, x, y) and is_blocked(terrain, x + 1, y + 1)
    or is_blocked(terrain, x + 1, y) and is_blocked(terrain, x, y + 1)
}

fn is_blocked(terrain: Terrain, x: Int, y: Int) -> Bool { not terrain.is_passable(Cell { x, y }) }
