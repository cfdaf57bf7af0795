// Works out which cells a course's barriers, areas and passages leave closed.
//
// Every point is the middle of a cell, so whole numbers decide each case exactly.
part proofs/closures

import ./cell_set { CellSet }
import ./grid { Cell }

pub table Kind | min_points: Int {
  barrier      | 2
  area         | 3
  passage      | 2
}

pub data Closure { kind: Kind, points: List<Cell> } where points.size >= kind.min_points

// The straight line from `a` to `b` passes through a cell, or else may just touch a corner. The
// corners are half a cell each way from the middle, which changes `aside` by up to `corner`.
spec fn meets(a: Cell, b: Cell, x: Int, y: Int, with_corners: Bool) -> Bool {
  opaque
  aside = 2 * ((b.y - a.y) * (x - a.x) - (b.x - a.x) * (y - a.y)).abs()
  corner = (b.x - a.x).abs() + (b.y - a.y).abs()
  min(a.x, b.x) <= x <= max(a.x, b.x)
    and min(a.y, b.y) <= y <= max(a.y, b.y)
    and (a == b or aside < corner or (with_corners and aside == corner))
}

// An area's line goes back to its first point, and only a passage's counts corners.
spec fn Closure.covers(self, x: Int, y: Int) -> Bool {
  opaque
  (any i in 1..@points.size { meets(@points[i - 1], @points[i], x, y, @kind is :passage) })
    or (@kind is :area and meets(@points[@points.size - 1], @points[0], x, y, false))
}

spec fn is_on_line(closures: [Closure], x: Int, y: Int) -> Bool {
  any closure in closures { closure.kind is not :passage and closure.covers(x, y) }
}

spec fn is_in_passage(closures: [Closure], x: Int, y: Int) -> Bool {
  any closure in closures { closure.kind is :passage and closure.covers(x, y) }
}

// The closures have to be on a map of this size.
pub fn closed_cells(closures: [Closure], width: Size, height: Size) -> CellSet {
  // A passage always wins, and there's no other gap in a barrier or an outline.
  claim every y in 0..height {
    every x in 0..width {
      if is_in_passage(closures, x, y) {
        not result.has_at(x, y)
      } else if is_on_line(closures, x, y) {
        result.has_at(x, y)
      }
    }
  }

  var closed = line_cells(closures, width, height)
  for closure in closures {
    invariant every y in 0..height {
      every x in 0..width {
        if is_on_line(closures, x, y) { closed.has_at(x, y) }
      }
    }

    if closure.kind is :area { add_inside(edit closed, closure.segments()) }
  }

  closed.without(passage_cells(closures, width, height))
}

// The cells that barriers and outlines pass through.
pub fn line_cells(closures: [Closure], width: Size, height: Size) -> CellSet {
  claim result.width == width, result.height == height
  claim every y in 0..height {
    every x in 0..width { result.has_at(x, y) == is_on_line(closures, x, y) }
  }

  var cells = CellSet(width, height)
  for closure in closures {
    if closure.kind is not :passage { add_line(edit cells, closure) }
  }

  cells
}

// The cells that passages pass through, or touch at a corner.
pub fn passage_cells(closures: [Closure], width: Size, height: Size) -> CellSet {
  claim result.width == width, result.height == height
  claim every y in 0..height {
    every x in 0..width { result.has_at(x, y) == is_in_passage(closures, x, y) }
  }

  var cells = CellSet(width, height)
  for closure in closures {
    if closure.kind is :passage { add_line(edit cells, closure) }
  }

  cells
}

// A straight piece of a closure's line.
data Segment { top: Cell, bottom: Cell } where top.y <= bottom.y

fn Closure.segments(self) -> List<Segment> {
  claim @is_split_into(result)

  count = if @kind is :area { @points.size } else { @points.size - 1 }
  List.filled_by(count, i => {
    (a, b) = (@points[i], @points[(i + 1) % @points.size])
    if a.y <= b.y { Segment { top: a, bottom: b } } else { Segment { top: b, bottom: a } }
  })
}

fn add_line(edit cells: CellSet, closure: Closure) {
  claim cells.width == old cells.width, cells.height == old cells.height
  claim every y in 0..cells.height {
    every x in 0..cells.width {
      cells.has_at(x, y) == ((old cells).has_at(x, y) or closure.covers(x, y))
    }
  }

  (segments, with_corners) = (closure.segments(), closure.kind is :passage)
  for done, segment in segments {
    invariant every y in 0..cells.height {
      every x in 0..cells.width {
        cells.has_at(x, y)
          == ((old cells).has_at(x, y) or any i in 0..done {
            meets(segments[i].top, segments[i].bottom, x, y, with_corners)
          })
      }
    }

    add_segment(edit cells, segment, with_corners)
  }

  prove every y in 0..cells.height {
    every x in 0..cells.width {
      cells.has_at(x, y) == ((old cells).has_at(x, y) or closure.covers(x, y))
    }
  } by {
    is_covered_by_segments(closure, segments, x, y)
  }
}

fn add_segment(edit cells: CellSet, segment: Segment, with_corners: Bool) {
  claim cells.width == old cells.width, cells.height == old cells.height
  claim every y in 0..cells.height {
    every x in 0..cells.width {
      cells.has_at(x, y)
        == ((old cells).has_at(x, y) or meets(segment.top, segment.bottom, x, y, with_corners))
    }
  }

  for row in segment.top.y..segment.bottom.y + 1 {
    invariant every y in 0..cells.height {
      every x in 0..cells.width {
        cells.has_at(x, y)
          == ((old cells).has_at(x, y)
            or (y < row and meets(segment.top, segment.bottom, x, y, with_corners)))
      }
    }

    (first, last) = segment.columns_in(row, with_corners)
    cells.add_run(row, first, last)
  }
}

// The first and last cell that it passes through in one of its rows.
inline fn Segment.columns_in(self, y: Int, with_corners: Bool) -> (Int, Int) {
  proved require @top.y <= y <= @bottom.y
  claim every x: Int {
    (result.0 <= x <= result.1) == meets(@top, @bottom, x, y, with_corners)
  }

  (west, east) = (min(@top.x, @bottom.x), max(@top.x, @bottom.x))
  (across, down) = (@bottom.x - @top.x, @bottom.y - @top.y)
  if down == 0 { return (west, east) }

  // In these units a cell is 2 * down wide. The line just touches a corner of a cell whose middle
  // is `across.abs() + down` to one side of it.
  middle = 2 * across * (y - @top.y)
  reach = across.abs() + down - if with_corners { 0 } else { 1 }
  first = @top.x + (middle - reach).ceil_div(2 * down)
  last = @top.x + (middle + reach).floor_div(2 * down)
  prove every x: Int {
    (first <= x <= last) == (middle - reach <= 2 * down * (x - @top.x) <= middle + reach)
  } by {
    divides_both_ends(middle - reach, middle + reach, 2 * down, x - @top.x)
  }

  (max(first, west), min(last, east))
}

// Adds the cells whose middles are inside an outline, and some of those that are on it.
fn add_inside(edit cells: CellSet, outline: [Segment]) {
  claim cells.width == old cells.width, cells.height == old cells.height
  claim every y in 0..cells.height {
    every x in 0..cells.width {
      if (old cells).has_at(x, y) { cells.has_at(x, y) }
    }
  }

  top = outline.map(segment => segment.top.y).min() else panic("an area has sides")
  bottom = outline.map(segment => segment.bottom.y).max() else panic("an area has sides")

  // The last column at or before each place where the outline crosses a row's middle.
  var columns = List<Int>()
  for y in top..bottom {
    columns.clear()
    for side in outline {
      // A side leaves out its last row, so that a corner counts once if the outline goes on past
      // it.
      if side.top.y <= y < side.bottom.y {
        (across, down) = (side.bottom.x - side.top.x, side.bottom.y - side.top.y)
        columns.push(side.top.x + (across * (y - side.top.y)).floor_div(down))
      }
    }

    columns.sort()
    for pair in columns.chunks(2) { cells.add_run(y, pair[0] + 1, pair[1]) }
  }
}
