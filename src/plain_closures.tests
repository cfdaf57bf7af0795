// Decides whether a cell is closed the slow and obvious way, from the cell's own corners.
import ./closures { Closure }
import ./grid { Cell }

pub fn is_closed(closures: [Closure], cell: Cell) -> Bool {
  is_in_area = closures.any(closure => closure.kind is :area and is_inside(lines_of(closure), cell))
  (is_in_area or is_on_line(closures, cell)) and not is_in_passage(closures, cell)
}

pub fn is_on_line(closures: [Closure], cell: Cell) -> Bool {
  closures.any(closure => {
    closure.kind is not :passage
      and lines_of(closure).any(((a, b)) => contact(a, b, cell) is :through)
  })
}

pub fn is_in_passage(closures: [Closure], cell: Cell) -> Bool {
  closures.any(closure => {
    closure.kind is :passage
      and lines_of(closure).any(((a, b)) => contact(a, b, cell) is not :apart)
  })
}

pub fn lines_of(closure: Closure) -> List<(Cell, Cell)> {
  points = closure.points
  var lines = List.filled_by(points.size - 1, i => (points[i], points[i + 1]))
  if closure.kind is :area { lines.push((points[points.size - 1], points[0])) }
  lines
}

pub type Contact = apart | corner | through

// A line passes through a cell if it has some of the cell's corners on each side.
pub fn contact(a: Cell, b: Cell, cell: Cell) -> Contact {
  if cell == a { return :through }
  if not (min(a.x, b.x) <= cell.x <= max(a.x, b.x) and min(a.y, b.y) <= cell.y <= max(a.y, b.y)) {
    return :apart
  }

  sides = [(-1, -1), (1, -1), (-1, 1), (1, 1)].map(((east, south)) => {
    (x, y) = (2 * (cell.x - a.x) + east, 2 * (cell.y - a.y) + south)
    ((b.x - a.x) * y - (b.y - a.y) * x).sign()
  })

  if sides.has(1) and sides.has(-1) { :through } else if sides.has(0) { :corner } else { :apart }
}

// Counts the lines that are due south of the cell's middle.
fn is_inside(lines: [(Cell, Cell)], cell: Cell) -> Bool {
  crossed = lines.count(((a, b)) => {
    (west, east) = if a.x < b.x { (a, b) } else { (b, a) }
    west.x < cell.x <= east.x
      and (east.y - west.y) * (cell.x - west.x) > (cell.y - west.y) * (east.x - west.x)
  })

  crossed % 2 == 1
}
