// Works out which cells a course's barriers, areas and passages leave closed.
//
// Every point is the middle of a cell, so whole numbers decide each case exactly.
part proofs/closures

import ./cell_set { CellSet }
import ./grid { Cell }
import ./line_segment { Segment, meets }

pub table Kind | min_points: Int {
  barrier      | 2
  area         | 3
  passage      | 2
}

pub data Closure { kind: Kind, points: List<Cell> } where points.size >= kind.min_points

// An area's line goes back to its first point, and only a passage's counts corners.
spec fn Closure.covers(self, x: Int, y: Int) -> Bool {
  opaque
  (any i in 1..@points.size { meets(@points[i - 1], @points[i], x, y, @kind is :passage) })
    or (@kind is :area and meets(@points[@points.size - 1], @points[0], x, y, false))
}

spec fn is_on_line(closures: [Closure], x: Int, y: Int) -> Bool {
  any closure in closures { closure.kind is not :passage and closure.covers(x, y) }
}

spec fn is_in_passage(closures: [Closure], x: Int, y: Int) -> Bool {
  any closure in closures { closure.kind is :passage and closure.covers(x, y) }
}

// The closures have to be on a map of this size.
pub fn closed_cells(closures: [Closure], width: Size, height: Size) -> CellSet {
  // A passage always wins, and there's no other gap in a barrier or an outline.
  claim every y in 0..height {
    every x in 0..width {
      if is_in_passage(closures, x, y) {
        not result.has_at(x, y)
      } else if is_on_line(closures, x, y) {
        result.has_at(x, y)
      }
    }
  }

  var closed = line_cells(closures, width, height)
  for closure in closures {
    invariant every y in 0..height {
      every x in 0..width {
        if is_on_line(closures, x, y) { closed.has_at(x, y) }
      }
    }

    if closure.kind is :area { add_inside(edit closed, closure.segments()) }
  }

  closed.without(passage_cells(closures, width, height))
}

// The cells that barriers and outlines pass through.
pub fn line_cells(closures: [Closure], width: Size, height: Size) -> CellSet {
  claim result.width == width, result.height == height
  claim every y in 0..height {
    every x in 0..width { result.has_at(x, y) == is_on_line(closures, x, y) }
  }

  var cells = CellSet(width, height)
  for closure in closures {
    if closure.kind is not :passage { add_line(edit cells, closure) }
  }

  cells
}

// The cells that passages pass through, or touch at a corner.
pub fn passage_cells(closures: [Closure], width: Size, height: Size) -> CellSet {
  claim result.width == width, result.height == height
  claim every y in 0..height {
    every x in 0..width { result.has_at(x, y) == is_in_passage(closures, x, y) }
  }

  var cells = CellSet(width, height)
  for closure in closures {
    if closure.kind is :passage { add_line(edit cells, closure) }
  }

  cells
}

// The cells that a barrier or an outline passes through, from its first point on. An outline ends
// where it began.
pub fn Closure.cells_in_order(self) -> List<Cell> {
  var cells: List<Cell> = [@points[0]]
  for i, segment in @segments() {
    var piece = segment.cells()
    if segment.top != @points[i] { piece.reverse() }
    cells.extend(piece[1..])
  }

  cells
}

fn Closure.segments(self) -> List<Segment> {
  claim @is_split_into(result)

  count = if @kind is :area { @points.size } else { @points.size - 1 }
  List.filled_by(count, i => Segment.between(@points[i], @points[(i + 1) % @points.size]))
}

fn add_line(edit cells: CellSet, closure: Closure) {
  claim cells.width == old cells.width, cells.height == old cells.height
  claim every y in 0..cells.height {
    every x in 0..cells.width {
      cells.has_at(x, y) == ((old cells).has_at(x, y) or closure.covers(x, y))
    }
  }

  (segments, with_corners) = (closure.segments(), closure.kind is :passage)
  for done, segment in segments {
    invariant every y in 0..cells.height {
      every x in 0..cells.width {
        cells.has_at(x, y)
          == ((old cells).has_at(x, y) or any i in 0..done {
            meets(segments[i].top, segments[i].bottom, x, y, with_corners)
          })
      }
    }

    add_segment(edit cells, segment, with_corners)
  }

  prove every y in 0..cells.height {
    every x in 0..cells.width {
      cells.has_at(x, y) == ((old cells).has_at(x, y) or closure.covers(x, y))
    }
  } by {
    is_covered_by_segments(closure, segments, x, y)
  }
}

fn add_segment(edit cells: CellSet, segment: Segment, with_corners: Bool) {
  claim cells.width == old cells.width, cells.height == old cells.height
  claim every y in 0..cells.height {
    every x in 0..cells.width {
      cells.has_at(x, y)
        == ((old cells).has_at(x, y) or meets(segment.top, segment.bottom, x, y, with_corners))
    }
  }

  for row in segment.top.y..segment.bottom.y + 1 {
    invariant every y in 0..cells.height {
      every x in 0..cells.width {
        cells.has_at(x, y)
          == ((old cells).has_at(x, y)
            or (y < row and meets(segment.top, segment.bottom, x, y, with_corners)))
      }
    }

    (first, last) = segment.columns_in(row, with_corners)
    cells.add_run(row, first, last)
  }
}

// Adds the cells whose middles are inside an outline, and some of those that are on it.
fn add_inside(edit cells: CellSet, outline: [Segment]) {
  claim cells.width == old cells.width, cells.height == old cells.height
  claim every y in 0..cells.height {
    every x in 0..cells.width {
      if (old cells).has_at(x, y) { cells.has_at(x, y) }
    }
  }

  top = outline.map(segment => segment.top.y).min() else panic("an area has sides")
  bottom = outline.map(segment => segment.bottom.y).max() else panic("an area has sides")

  // The last column at or before each place where the outline crosses a row's middle.
  var columns = List<Int>()
  for y in top..bottom {
    columns.clear()
    for side in outline {
      // A side leaves out its last row, so that a corner counts once if the outline goes on past
      // it.
      if side.top.y <= y < side.bottom.y {
        (across, down) = (side.bottom.x - side.top.x, side.bottom.y - side.top.y)
        columns.push(side.top.x + (across * (y - side.top.y)).floor_div(down))
      }
    }

    columns.sort()
    for pair in columns.chunks(2) { cells.add_run(y, pair[0] + 1, pair[1]) }
  }
}
