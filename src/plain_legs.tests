// Plans a leg the slow and obvious way, with times for the whole map and a look at every cell.
import ./grid { Cell, Grid }
import ./legs { Choices, Leg }
import ./route { Route, center_of }
import ./second_route { Alternative }
import ./sweep { Solver }
import ./terrain { Terrain }
import ./times { Times }

data Ends { from: Cell, to: Cell, outward: Times, inward: Times, crossing_times: Grid<F32> }
data Waypoint { cell: Cell, loss: F64 }

pub fn plan_leg(terrain: Terrain, from: Cell, to: Cell) -> Leg {
  if not terrain.is_passable(to) { return :ends_on_impassable }
  if not terrain.is_passable(from) { return :starts_on_impassable }

  crossing_times = terrain.crossing_times()
  solver = Solver(crossing_times)
  (outward, inward) = (solver.arrival_times(from), solver.arrival_times(to))
  ends = Ends { from, to, outward, inward, crossing_times }
  seconds = ends.outward.at(to)
  if not seconds.is_finite() { return :cut_off }

  fastest = route.trace_route(terrain, ends.outward, from, to)
  :runnable(Choices { fastest, seconds, second: find_second(terrain, ends, fastest) })
}

fn find_second(terrain: Terrain, ends: Ends, fastest: Route) -> Alternative? {
  seconds = F64(ends.outward.at(ends.to))
  spacing = max(0.1 * fastest.length(), 2.0)
  waypoints = [0.2, 0.35, 0.5, 0.65, 0.8].flat_map(stage => {
    dips(cut(ends, (2.0 * stage - 1.0) * seconds, 0.2 * seconds), spacing)
  })

  for waypoint in waypoints.sorted_by(waypoint => waypoint.loss) {
    if fastest.cells.any(cell => is_within(cell, waypoint.cell, spacing)) { continue }

    through = route.meet(
      terrain,
      route.trace_route(terrain, ends.outward, ends.from, waypoint.cell),
      route.trace_route(terrain, ends.inward, ends.to, waypoint.cell),
    )

    // A trip into a dead end and back out is no choice.
    if Set.of(through.cells).size == through.cells.size {
      return Alternative { route: through, loss: waypoint.loss }
    }
  }

  none
}

// The line of cells that are `lead` seconds farther from the leg's start than from its end, best
// first, as far as a loss of `limit`.
fn cut(ends: Ends, lead: F64, limit: F64) -> List<Waypoint> {
  var found = List<(Cell, F64)>()
  for y in 0..ends.outward.layout.height {
    for x in 0..ends.outward.layout.width {
      cell = Cell { x, y }
      if ends.lead_at(cell) is some(here)
          and here <= lead
          and cell.neighbors()
            .any(neighbor => ends.lead_at(neighbor) is some(next) and next > lead) {
        // Both times include crossing the cell.
        sum = F64(ends.outward.at(cell)) + ends.inward.at(cell)
        found.push((cell, sum - ends.crossing_times.at(cell)))
      }
    }
  }

  // Losses are measured against the cut's own best, so that the sweeps' errors mostly cancel.
  found.sort_by(((_, total)) => total)
  (_, best) = found.first() else return []
  waypoints = found.map(((cell, total)) => Waypoint { cell, loss: total - best })
  waypoints.filter(waypoint => waypoint.loss <= limit)
}

// Returns none for a cell that can't be reached.
fn Ends.lead_at(self, cell: Cell) -> F64? {
  outward = @outward.at(cell)
  if outward.is_finite() { F64(outward) - @inward.at(cell) } else { none }
}

// The waypoints of a cut that have no better one nearby.
fn dips(best_first: [Waypoint], spacing: F64) -> List<Waypoint> {
  var found = List<Waypoint>()
  for i, waypoint in best_first {
    nearby = best_first[..i].find_last_where(other => is_within(other.cell, waypoint.cell, spacing))
    if nearby is none { found.push(waypoint) }
  }

  found
}

fn is_within(a: Cell, b: Cell, distance: F64) -> Bool {
  center_of(a).distance_to(center_of(b)) <= distance
}
