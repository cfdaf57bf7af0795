// A straight line between the middles of two cells, and the cells that it passes through.
import ./grid { Cell }

// The straight line from `a` to `b` passes through a cell, or else may just touch a corner. The
// corners are half a cell each way from the middle, which changes `aside` by up to `corner`.
pub spec fn meets(a: Cell, b: Cell, x: Int, y: Int, with_corners: Bool) -> Bool {
  opaque
  aside = 2 * ((b.y - a.y) * (x - a.x) - (b.x - a.x) * (y - a.y)).abs()
  corner = (b.x - a.x).abs() + (b.y - a.y).abs()
  min(a.x, b.x) <= x <= max(a.x, b.x)
    and min(a.y, b.y) <= y <= max(a.y, b.y)
    and (a == b or aside < corner or (with_corners and aside == corner))
}

// The straight line from `a` to `b` passes exactly through a cell's southeast corner.
pub spec fn meets_corner(a: Cell, b: Cell, x: Int, y: Int) -> Bool {
  opaque
  min(a.y, b.y) <= y < max(a.y, b.y)
    and (b.y - a.y) * (2 * (x - a.x) + 1) == (b.x - a.x) * (2 * (y - a.y) + 1)
}

pub data Segment { top: Cell, bottom: Cell } where top.y <= bottom.y

pub fn Segment.between(a: Cell, b: Cell) -> Segment {
  if a.y <= b.y { Segment { top: a, bottom: b } } else { Segment { top: b, bottom: a } }
}

// The first and last cell that it passes through in one of its rows.
pub inline fn Segment.columns_in(self, y: Int, with_corners: Bool) -> (Int, Int) {
  proved require @top.y <= y <= @bottom.y
  claim every x: Int {
    (result.0 <= x <= result.1) == meets(@top, @bottom, x, y, with_corners)
  }

  (west, east) = (min(@top.x, @bottom.x), max(@top.x, @bottom.x))
  (across, down) = (@bottom.x - @top.x, @bottom.y - @top.y)
  if down == 0 { return (west, east) }

  // In these units a cell is 2 * down wide. The line just touches a corner of a cell whose middle
  // is `across.abs() + down` to one side of it.
  middle = 2 * across * (y - @top.y)
  reach = across.abs() + down - if with_corners { 0 } else { 1 }
  first = @top.x + (middle - reach).ceil_div(2 * down)
  last = @top.x + (middle + reach).floor_div(2 * down)
  prove every x: Int {
    (first <= x <= last) == (middle - reach <= 2 * down * (x - @top.x) <= middle + reach)
  } by {
    divides_both_ends(middle - reach, middle + reach, 2 * down, x - @top.x)
  }

  (max(first, west), min(last, east))
}

// The cells that it passes through, in order from its top to its bottom.
pub fn Segment.cells(self) -> List<Cell> {
  var cells = List<Cell>()
  for y in @top.y..@bottom.y + 1 {
    (first, last) = @columns_in(y, false)
    for i in 0..=last - first {
      cells.push(Cell { x: if @top.x <= @bottom.x { first + i } else { last - i }, y })
    }
  }

  cells
}

// The column of the cell whose southeast corner it leaves a row by, if it leaves by a corner.
pub fn Segment.corner_below(self, y: Int) -> Int? {
  claim every x: Int { (result == x) == meets_corner(@top, @bottom, x, y) }

  if not (@top.y <= y < @bottom.y) { return none }

  // In these units a cell is 2 * down wide, and the top cell's east side is at 0.
  (across, down) = (@bottom.x - @top.x, @bottom.y - @top.y)
  exit = across * (2 * (y - @top.y) + 1) - down
  prove every x: Int {
    meets_corner(@top, @bottom, x, y) == (exit == 2 * down * (x - @top.x))
  }

  if exit.floor_mod(2 * down) == 0 { @top.x + exit.floor_div(2 * down) } else { none }
}

proof fn divides_both_ends(low: Int, high: Int, step: Int, n: Int) {
  require step > 0
  claim (low.ceil_div(step) <= n) == (low <= step * n)
  claim (n <= high.floor_div(step)) == (step * n <= high)
}

pub spec fn Segment.joins(self, a: Cell, b: Cell) -> Bool {
  (@top == a and @bottom == b) or (@top == b and @bottom == a)
}
