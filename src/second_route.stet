// Looks for a real alternative to a leg's fastest route, and not just a wider bend in it.
//
// Add a cell's times from the leg's two ends, and you have the time of the best route through that
// cell. A route choice is a valley in that sum. So this cuts across the leg in a few places, and
// looks along each cut for a dip that's well away from the fastest route.
import ./grid { Cell, Grid }
import ./route { Route, center_of, is_walk }
import ./terrain { Terrain }

// Nobody would pick a route that loses more than this share of the fastest time.
const max_loss = 0.2

// Two routes are different if they're somewhere this share of the leg's length apart, and at least
// `min_spacing` cells.
const spacing_share = 0.1
const min_spacing = 2.0

// Where the leg is cut, as shares of the way from one end to the other.
const stages = [0.2, 0.35, 0.5, 0.65, 0.8]

// A leg's two ends, with the arrival times from each.
pub data Ends { from: Cell, to: Cell, outward: read Grid<F32>, inward: read Grid<F32> }

// `loss` is how many seconds longer it takes than the fastest route.
pub data Alternative { route: Route, loss: F64 }

// A cell on a cut, and the loss of the best route through it.
data Waypoint { cell: Cell, loss: F64 }

pub fn find(terrain: Terrain, ends: Ends, fastest: Route) -> Alternative? {
  claim if result is some(found) { is_walk(terrain, found.route.cells, ends.from, ends.to) }

  seconds = F64(ends.outward.at(ends.to))
  spacing = max(spacing_share * fastest.length(), min_spacing)
  waypoints = stages.flat_map(stage => {
    dips(cut(ends, (2.0 * stage - 1.0) * seconds, max_loss * seconds), spacing)
  })

  for waypoint in waypoints.sorted_by(waypoint => waypoint.loss) {
    if fastest.cells.any(cell => is_within(cell, waypoint.cell, spacing)) { continue }

    through = route.meet(
      route.trace_route(terrain, ends.outward, ends.from, waypoint.cell),
      route.trace_route(terrain, ends.inward, ends.to, waypoint.cell),
    )

    // A trip into a dead end and back out is no choice.
    if Set.of(through.cells).size == through.cells.size {
      return Alternative { route: through, loss: waypoint.loss }
    }
  }

  none
}

// The line of cells that are `lead` seconds farther from the leg's start than from its end, best
// first, as far as a loss of `limit`.
fn cut(ends: Ends, lead: F64, limit: F64) -> List<Waypoint> {
  var found = List<(Cell, F64)>()
  for y in 0..ends.outward.height {
    for x in 0..ends.outward.width {
      cell = Cell { x, y }
      if ends.lead_at(cell) is some(here)
          and here <= lead
          and cell.neighbors()
            .any(neighbor => ends.lead_at(neighbor) is some(next) and next > lead) {
        found.push((cell, F64(ends.outward.at(cell)) + ends.inward.at(cell)))
      }
    }
  }

  // Losses are measured against the cut's own best, so that the sweeps' errors mostly cancel.
  found.sort_by(((_, total)) => total)
  (_, best) = found.first() else return []
  waypoints = found.map(((cell, total)) => Waypoint { cell, loss: total - best })
  waypoints.filter(waypoint => waypoint.loss <= limit)
}

// Returns none for a cell that can't be reached.
fn Ends.lead_at(self, cell: Cell) -> F64? {
  outward = try @outward.get(cell)
  if outward.is_finite() { F64(outward) - @inward.at(cell) } else { none }
}

// The waypoints of a cut that have no better one nearby.
fn dips(best_first: [Waypoint], spacing: F64) -> List<Waypoint> {
  var found = List<Waypoint>()
  for i, waypoint in best_first {
    nearby = best_first[..i].find_last_where(other => is_within(other.cell, waypoint.cell, spacing))
    if nearby is none { found.push(waypoint) }
  }

  found
}

fn is_within(a: Cell, b: Cell, distance: F64) -> Bool {
  center_of(a).distance_to(center_of(b)) <= distance
}
