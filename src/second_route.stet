// Looks for a real alternative to a leg's fastest route, and not just a wider bend in it.
//
// A route choice is a valley in the cells' totals, which leg_ends.stet defines. So this looks for a
// cell that's well away from the fastest route, and is a dip in the cut across the leg at that
// cell.
//
// Some real choices make no such dip, and have searches of their own.
part bends, by_path, sieve, streets

import masks
import ./blocks { Place, Vector, greater, lanes, lesser, vector_of }
import ./clearance { Clearance, passes_within, strays_from }
import ./grid { Cell, is_within, squared_distance }
import ./leg_ends { Ends, HorizonTooNear }
import ./route { Route }
import ./stages { Stages }
import ./sweep { Solver }
import ./terrain { Terrain }
import ./times { Edges, Times }

// Nobody would pick a route that loses more than this share of the fastest time.
const max_loss = 0.2

// Two routes are different if they're somewhere this share of the leg's length apart, and at least
// `min_spacing` cells.
const spacing_share = 0.1
const min_spacing = 2.0

// `loss` is how many seconds longer it takes than the fastest route.
pub data Alternative { route: Route, loss: F64 }

// A cell, the loss of the best route through it, and whether it's well away from the fastest route.
data Waypoint { cell: Cell, loss: F64, is_far: Bool }

spec fn joins(terrain: Terrain, ends: Ends, choice: Alternative?) -> Bool {
  if choice is some(found) { found.route.joins(terrain, ends.from, ends.to) }
}

pub fn find(terrain: Terrain, ends: Ends, fastest: Route) -> Alternative? {
  proved require ends.have_own_times()
  claim if succeeds and result is some(found) { found.route.joins(terrain, ends.from, ends.to) }

  if ends.from == ends.to { return none }

  spacing = max(spacing_share * fastest.length(), min_spacing)
  candidates = waypoints(terrain, ends, fastest, spacing)
  var best = way_through_dip(terrain, ends, candidates, spacing)
  best = better(best, way_by_path(terrain, ends, fastest, candidates, spacing))
  best = better(best, way_through_streets(terrain, ends, fastest, candidates, spacing))
  straight = straight_way(terrain, ends, fastest, spacing) else return best

  // If the sweeps have found that same way, their route and its loss stand.
  if best is some(other) and not strays_from(straight.route, other.route, spacing) { return best }
  better(best, straight)
}

// The one that loses less, or the first if they tie.
fn better(take first: Alternative?, take second: Alternative?) -> Alternative? {
  if (second?.loss else F64.infinity()) < (first?.loss else F64.infinity()) { return second }
  first
}

fn way_through_dip(
  terrain: Terrain,
  ends: Ends,
  candidates: [Waypoint],
  spacing: F64,
) -> Alternative? {
  proved require ends.have_own_times()
  claim joins(terrain, ends, result)

  for waypoint in candidates {
    if not waypoint.is_far or is_wider_bend(ends, waypoint.cell, spacing) { continue }

    through = route_through(terrain, ends, waypoint.cell) else continue
    return Alternative { route: through, loss: waypoint.loss }
  }

  none
}

// Returns none for a trip into a dead end and back out, which is no choice.
fn route_through(terrain: Terrain, ends: Ends, cell: Cell) -> Route? {
  proved require ends.have_own_times()
  claim if result is some(through) { through.joins(terrain, ends.from, ends.to) }

  through = route.meet(
    terrain,
    route.trace_route(terrain, ends.outward, ends.from, cell),
    route.trace_route(terrain, ends.inward, ends.to, cell),
  )

  if Set.of(through.cells).size == through.cells.size { through } else { none }
}

// The cells that lose no more than is allowed, best first. Each is over `spacing` from the fastest
// route, or else on an open path, which may lead that far away.
fn waypoints(terrain: Terrain, ends: Ends, fastest: Route, spacing: F64) -> List<Waypoint> {
  limit = max_loss * ends.outward.at(ends.to)
  first = ends.lead_at(ends.from) else fail HorizonTooNear {}
  last = ends.lead_at(ends.to) else fail HorizonTooNear {}

  // The fastest route crosses every cut, so no cut's best total is more than this.
  fastest_total =
    fastest.cells.map(cell => ends.time_through(cell)).max() else panic("a route has cells")
  most = fastest_total + limit
  if most > ends.sure_total(max(-first, last)) { fail HorizonTooNear {} }

  cells = sift(terrain, ends, fastest_total, most)
  leads = fastest.cells.filter_map(cell => ends.lead_at(cell))
  var stages = Stages(leads.filter(lead => first <= lead <= last))
  for cell in fastest.cells + cells.filter(cell => ends.total_through(cell) < fastest_total) {
    stages.add(ends, cell)
  }

  var found = List<Waypoint>(), known = Clearance { cell: ends.from, distance: 0.0 }
  for cell in cells {
    lead = ends.lead_at(cell) else continue
    if lead < first or lead >= last { continue }

    is_far = not passes_within(fastest, cell, spacing, edit known)
    if not is_far and not is_open_path(terrain, cell) { continue }

    loss = ends.time_through(cell) - stages.best_total(lead)
    if loss <= limit { found.push(Waypoint { cell, loss, is_far }) }
  }

  found.sort_by(waypoint => (waypoint.loss, waypoint.cell.y, waypoint.cell.x))
  found
}
