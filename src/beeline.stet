// Whether a runner can go straight from one cell's middle to another's.
import ./grid { Cell }
import ./line_segment { Segment, meets, meets_corner }
import ./route { is_open }
import ./terrain { Terrain }

// Like a route, it may touch an impassable cell's corner, but can't slip between two.
pub spec fn is_clear(terrain: Terrain, a: Cell, b: Cell) -> Bool {
  opaque
  every y: Int {
    every x: Int { is_clear_at(terrain, a, b, x, y) }
  }
}

spec fn is_clear_at(terrain: Terrain, a: Cell, b: Cell, x: Int, y: Int) -> Bool {
  (if meets(a, b, x, y, false) { is_open_at(terrain, x, y) })
    and if meets_corner(a, b, x, y) {
      (is_open_at(terrain, x, y) or is_open_at(terrain, x + 1, y + 1))
        and (is_open_at(terrain, x + 1, y) or is_open_at(terrain, x, y + 1))
    }
}

spec fn is_open_at(terrain: Terrain, x: Int, y: Int) -> Bool {
  terrain.kind_at(x, y) is not :water | :cliff and not terrain.is_closed_at(x, y)
}

pub fn is_passable(terrain: Terrain, a: Cell, b: Cell) -> Bool {
  claim result == is_clear(terrain, a, b)

  segment = Segment.between(a, b)
  for y in segment.top.y..segment.bottom.y + 1 {
    invariant every row: Int {
      every x: Int {
        if row < y { is_clear_at(terrain, segment.top, segment.bottom, x, row) }
      }
    }

    (first, last) = segment.columns_in(y, false)
    for x in first..last + 1 {
      invariant every column in first..x { is_open_at(terrain, column, y) }

      if not terrain.is_passable(Cell { x, y }) { return false }
    }

    if segment.corner_below(y) is some(x) and is_pinched(terrain, x, y) { return false }
  }

  true
}

// Whether two impassable cells face each other across a cell's southeast corner.
fn is_pinched(terrain: Terrain, x: Int, y: Int) -> Bool {
  is_blocked(terrain, x, y) and is_blocked(terrain, x + 1, y + 1)
    or is_blocked(terrain, x + 1, y) and is_blocked(terrain, x, y + 1)
}

fn is_blocked(terrain: Terrain, x: Int, y: Int) -> Bool { not terrain.is_passable(Cell { x, y }) }

pub proof fn a_step_is_clear(terrain: Terrain, a: Cell, b: Cell) {
  require is_open(terrain, a), is_open(terrain, b), a == b or route.share_a_side(a, b)
  claim is_clear(terrain, a, b)

  prove is_open_at(terrain, a.x, a.y) and is_open_at(terrain, b.x, b.y)
}
