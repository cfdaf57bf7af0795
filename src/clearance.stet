// Measures how far a cell, or a whole route, is from a route.
import ./grid { Cell, is_within, squared_distance }
import ./route { Route }

// A cell, and how far it is from the nearest of a route's cells.
pub data Clearance { cell: Cell, distance: F64 }

// Measuring is slow, so `known` is only moved to the cell if it leaves the answer in doubt.
pub fn passes_within(way: Route, cell: Cell, distance: F64, edit known: Clearance) -> Bool {
  slack = 0.999 * (known.distance - distance).abs()  // A little is taken off for rounding.
  if not is_within(cell, known.cell, slack) {
    var least = Int.max_value()
    for other in way.cells { least = min(least, squared_distance(cell, other)) }
    known = Clearance { cell, distance: F64(least).sqrt() }
  }

  known.distance <= distance
}

// Whether any of a route's cells is over `distance` from all of another's.
pub fn strays_from(way: Route, other: Route, distance: F64) -> Bool {
  var known = Clearance { cell: other.cells[0], distance: 0.0 }
  for cell in way.cells {
    if not passes_within(other, cell, distance, edit known) { return true }
  }

  false
}
