// Looks for a real alternative to a leg's fastest route, and not just a wider bend in it.
//
// No one test knows every kind of choice, so there are four searches, and the way that loses least
// is the next best.
// - `way_through_dip` (bends.stet) finds a way that's parted from any better one by an obstacle or
//   by slower ground, such as the other side of a lake. Most choices are like that.
// - `way_by_path` (by_path.stet) finds the way round by a path, though nothing parts it from the
//   fastest route.
// - `way_through_streets` (streets.stet) finds an equally long way among small blocks.
// - `straight_way` (by_path.stet) finds the straight line, where the fastest route takes a path.
//
// The first three try the best route through each of some promising cells (waypoints.stet).
// leg_ends.stet says what a cell's total, its lead and a cut are.
part bends, by_path, sieve, streets, waypoints

import masks
import ./blocks { Place, Vector, greater, lanes, lesser, vector_of }
import ./clearance { Clearance, passes_within, strays_from }
import ./grid { Cell, is_within, squared_distance }
import ./leg_ends { Ends, HorizonTooNear }
import ./route { Route }
import ./stages { Stages }
import ./sweep { Solver }
import ./terrain { Terrain }
import ./times { Edges, Times }

// Nobody would pick a route that loses more than this share of the fastest time.
const max_loss_share = 0.2

// Two routes are different if they're somewhere this share of the leg's length apart, and at least
// `min_spacing` cells.
const spacing_share = 0.1
const min_spacing = 2.0

// `loss` is how many seconds longer it takes than the fastest route.
pub data Alternative { route: Route, loss: F64 }

// What all four searches work from.
type Search {
  terrain: read Terrain,
  ends: read Ends,
  fastest: read Route,
  spacing: F64,   // how far a choice has to get from the fastest route, in cell widths
  max_loss: F32,  // in seconds
}
  claim @ends.have_own_times()

fn Search.new(terrain: Terrain, ends: Ends, fastest: Route) -> Search {
  proved require ends.have_own_times()

  Search {
    terrain,
    ends,
    fastest,
    spacing: max(spacing_share * fastest.length(), min_spacing),
    max_loss: max_loss_share * ends.outward.at(ends.to),
  }
}

spec fn Search.is_joined_by(self, choice: Alternative?) -> Bool {
  if choice is some(found) { found.route.joins(@terrain, @ends.from, @ends.to) }
}

pub fn find(terrain: Terrain, ends: Ends, fastest: Route) -> Alternative? {
  proved require ends.have_own_times()
  claim if succeeds and result is some(found) { found.route.joins(terrain, ends.from, ends.to) }

  if ends.from == ends.to { return none }

  search = Search(terrain, ends, fastest)
  waypoints = search.waypoints()
  var best = search.way_through_dip(waypoints.far)
  best = better(best, search.way_by_path(waypoints.on_paths))
  best = better(best, search.way_through_streets(waypoints.far))
  straight = search.straight_way() else return best

  // If the sweeps have found that same way, their route and its loss stand.
  if best is some(other) and not strays_from(straight.route, other.route, search.spacing) {
    return best
  }

  better(best, straight)
}

// The one that loses less, or the first if they tie.
fn better(take first: Alternative?, take second: Alternative?) -> Alternative? {
  if (second?.loss else F64.infinity()) < (first?.loss else F64.infinity()) { return second }
  first
}

// Returns none for a trip into a dead end and back out, which is no choice.
fn Search.route_through(self, cell: Cell) -> Route? {
  claim if result is some(through) { through.joins(@terrain, @ends.from, @ends.to) }

  through = route.meet(
    @terrain,
    route.trace_route(@terrain, @ends.outward, @ends.from, cell),
    route.trace_route(@terrain, @ends.inward, @ends.to, cell),
  )

  if Set.of(through.cells).size == through.cells.size { through } else { none }
}
