// Lists a route's points the slow and obvious way, by recursion and with fractions.
import ./grid { Cell }
import ./plain_beeline
import ./terrain { Terrain }

pub fn along(terrain: Terrain, cells: [Cell]) -> List<Cell> {
  (a, b) = (cells[0], cells[cells.size - 1])
  if cells.size <= 2 { return [a, b] }

  gaps = cells[1..cells.size - 1].map(cell => squared_gap(a, b, cell))
  if gaps.all(gap => gap.is_within_two_cells()) and plain_beeline.is_passable(terrain, a, b) {
    return [a, b]
  }

  farthest = gaps.find_where(gap => not gaps.any(other => other.exceeds(gap))) else panic("no gaps")
  along(terrain, cells[..farthest + 2]) + along(terrain, cells[farthest + 1..])[1..]
}

data Fraction { over: Int, under: Int }

fn Fraction.exceeds(self, other: Fraction) -> Bool { @over * other.under > other.over * @under }

fn Fraction.is_within_two_cells(self) -> Bool { @over <= 4 * @under }

// The piece's nearest place to the cell is `part / whole` of the way along it.
fn squared_gap(a: Cell, b: Cell, cell: Cell) -> Fraction {
  (across, down) = (b.x - a.x, b.y - a.y)
  whole = if a == b { 1 } else { across * across + down * down }
  part = (across * (cell.x - a.x) + down * (cell.y - a.y)).clamp(0, whole)
  (east, south) = (whole * (cell.x - a.x) - part * across, whole * (cell.y - a.y) - part * down)
  Fraction { over: east * east + south * south, under: whole * whole }
}
