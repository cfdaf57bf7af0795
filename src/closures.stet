// Works out which cells a course's barriers, areas and passages leave closed.
//
// Every point is the middle of a cell, so whole numbers decide each case exactly.
import ./cell_set { CellSet }
import ./grid { Cell }

pub table Kind | min_points: Int {
  barrier      | 2
  area         | 3
  passage      | 2
}

pub data Closure { kind: Kind, points: List<Cell> } where points.size >= kind.min_points

// The closures have to be on a map of this size.
pub fn closed_cells(closures: [Closure], width: Size, height: Size) -> CellSet {
  var closed = line_cells(closures, width, height)
  for closure in closures {
    if closure.kind is :area { add_inside(edit closed, closure.segments()) }
  }

  closed.without(passage_cells(closures, width, height))
}

// The cells that barriers and outlines pass through.
pub fn line_cells(closures: [Closure], width: Size, height: Size) -> CellSet {
  var cells = CellSet(width, height)
  for closure in closures {
    if closure.kind is not :passage { add_line(edit cells, closure, with_corners: false) }
  }

  cells
}

// The cells that passages pass through, or touch at a corner.
pub fn passage_cells(closures: [Closure], width: Size, height: Size) -> CellSet {
  var cells = CellSet(width, height)
  for closure in closures {
    if closure.kind is :passage { add_line(edit cells, closure, with_corners: true) }
  }

  cells
}

// A straight piece of a closure's line.
data Segment { top: Cell, bottom: Cell } where top.y <= bottom.y

fn Closure.segments(self) -> List<Segment> {
  count = if @kind is :area { @points.size } else { @points.size - 1 }
  List.filled_by(count, i => {
    (a, b) = (@points[i], @points[(i + 1) % @points.size])
    if a.y <= b.y { Segment { top: a, bottom: b } } else { Segment { top: b, bottom: a } }
  })
}

fn add_line(edit cells: CellSet, closure: Closure, with_corners: Bool) {
  for segment in closure.segments() {
    for y in segment.top.y..=segment.bottom.y {
      (first, last) = segment.columns_in(y, with_corners)
      cells.add_run(y, first, last)
    }
  }
}

// The first and last cell that it passes through in one of its rows.
inline fn Segment.columns_in(self, y: Int, with_corners: Bool) -> (Int, Int) {
  (west, east) = (min(@top.x, @bottom.x), max(@top.x, @bottom.x))
  (across, down) = (@bottom.x - @top.x, @bottom.y - @top.y)
  if down == 0 { return (west, east) }

  // In these units a cell is 2 * down wide. The line just touches a corner of a cell whose middle
  // is `across.abs() + down` to one side of it.
  middle = 2 * across * (y - @top.y)
  reach = across.abs() + down - if with_corners { 0 } else { 1 }
  first = @top.x + (middle - reach).ceil_div(2 * down)
  last = @top.x + (middle + reach).floor_div(2 * down)
  (max(first, west), min(last, east))
}

// Adds the cells whose middles are inside an outline, and some of those that are on it.
fn add_inside(edit cells: CellSet, outline: [Segment]) {
  top = outline.map(segment => segment.top.y).min() else panic("an area has sides")
  bottom = outline.map(segment => segment.bottom.y).max() else panic("an area has sides")

  // The last column at or before each place where the outline crosses a row's middle.
  var columns = List<Int>()
  for y in top..bottom {
    columns.clear()
    for side in outline {
      // A side leaves out its last row, so that a corner counts once if the outline goes on past
      // it.
      if side.top.y <= y < side.bottom.y {
        (across, down) = (side.bottom.x - side.top.x, side.bottom.y - side.top.y)
        columns.push(side.top.x + (across * (y - side.top.y)).floor_div(down))
      }
    }

    columns.sort()
    for pair in columns.chunks(2) { cells.add_run(y, pair[0] + 1, pair[1]) }
  }
}
