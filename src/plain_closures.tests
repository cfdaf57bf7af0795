// Decides whether a cell is closed the slow and obvious way, from the cell's own corners.
import ./closures { Closure }
import ./grid { Cell }

pub fn is_closed(closures: [Closure], cell: Cell) -> Bool {
  var is_shut = false
  for closure in closures {
    lines = lines_of(closure)
    if closure.kind is :passage {
      if lines.any(((a, b)) => contact(a, b, cell) is not :apart) { return false }
    } else if lines.any(((a, b)) => contact(a, b, cell) is :through) {
      is_shut = true
    } else if closure.kind is :area and is_inside(lines, cell) {
      is_shut = true
    }
  }

  is_shut
}

pub fn lines_of(closure: Closure) -> List<(Cell, Cell)> {
  points = closure.points
  var lines = List.filled_by(points.size - 1, i => (points[i], points[i + 1]))
  if closure.kind is :area { lines.push((points[points.size - 1], points[0])) }
  lines
}

type Contact = apart | corner | through

// A line passes through a cell if it has some of the cell's corners on each side.
fn contact(a: Cell, b: Cell, cell: Cell) -> Contact {
  if cell == a { return :through }
  if not (min(a.x, b.x) <= cell.x <= max(a.x, b.x) and min(a.y, b.y) <= cell.y <= max(a.y, b.y)) {
    return :apart
  }

  sides = [(-1, -1), (1, -1), (-1, 1), (1, 1)].map(((east, south)) => {
    (x, y) = (2 * (cell.x - a.x) + east, 2 * (cell.y - a.y) + south)
    ((b.x - a.x) * y - (b.y - a.y) * x).sign()
  })

  if sides.has(1) and sides.has(-1) { :through } else if sides.has(0) { :corner } else { :apart }
}

// Counts the lines that are due south of the cell's middle.
fn is_inside(lines: [(Cell, Cell)], cell: Cell) -> Bool {
  crossed = lines.count(((a, b)) => {
    (west, east) = if a.x < b.x { (a, b) } else { (b, a) }
    west.x < cell.x <= east.x
      and (east.y - west.y) * (cell.x - west.x) > (cell.y - west.y) * (east.x - west.x)
  })

  crossed % 2 == 1
}
