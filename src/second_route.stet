// Looks for a real alternative to a leg's fastest route, and not just a wider bend in it.
//
// Add a cell's times from the leg's two ends, counting the cell itself once, and you have the time
// of the best route through it. A route choice is a valley in that total. So this cuts across the
// leg in a few places, and looks along each cut for a dip that's well away from the fastest route.
import masks
import ./blocks { Vector, greater, lanes, vector_of }
import ./crossings { Crossings }
import ./grid { Cell }
import ./route { Route, center_of }
import ./terrain { Terrain }
import ./times { Edges, Times }

// Nobody would pick a route that loses more than this share of the fastest time.
const max_loss = 0.2

// Two routes are different if they're somewhere this share of the leg's length apart, and at least
// `min_spacing` cells.
const spacing_share = 0.1
const min_spacing = 2.0

// Where the leg is cut, as shares of the way from one end to the other.
const stages = [0.2, 0.35, 0.5, 0.65, 0.8]

// A leg's two ends, with the arrival times from each, and the seconds to cross each cell.
pub data Ends {
  from: Cell,
  to: Cell,
  outward: read Times,
  inward: read Times,
  crossings: read Crossings,
}

pub spec fn Ends.have_own_times(self) -> Bool { @outward.source == @from and @inward.source == @to }

// The times from a leg's ends stop too soon to be sure of the answer.
pub data HorizonTooNear {}

// How far the times from each end nearly always have to go, for a leg that takes this long. On the
// outermost cuts, the worst waypoint is 0.9 of the leg's time from the farther end.
pub fn likely_horizon(seconds: F32, slowest: F32) -> F32 { 0.92 * seconds + 3.0 * slowest }

// `loss` is how many seconds longer it takes than the fastest route.
pub data Alternative { route: Route, loss: F64 }

// A cell on a cut, and the loss of the best route through it.
data Waypoint { cell: Cell, loss: F64 }

pub fn find(terrain: Terrain, ends: Ends, fastest: Route) -> Alternative? {
  proved require ends.have_own_times()
  claim if succeeds and result is some(found) { found.route.joins(terrain, ends.from, ends.to) }

  if ends.from == ends.to { return none }

  seconds = F64(ends.outward.at(ends.to))
  spacing = max(spacing_share * fastest.length(), min_spacing)
  waypoints = cuts(ends, seconds).flat_map(cut => dips(cut, spacing))
  for waypoint in waypoints.sorted_by(waypoint => waypoint.loss) {
    if fastest.cells.any(cell => is_within(cell, waypoint.cell, spacing)) { continue }

    through = route.meet(
      terrain,
      route.trace_route(terrain, ends.outward, ends.from, waypoint.cell),
      route.trace_route(terrain, ends.inward, ends.to, waypoint.cell),
    )

    // A trip into a dead end and back out is no choice.
    if Set.of(through.cells).size == through.cells.size {
      return Alternative { route: through, loss: waypoint.loss }
    }
  }

  none
}

// The waypoints at each stage, best first, as far as the greatest loss that's allowed.
fn cuts(ends: Ends, seconds: F64) -> List<List<Waypoint>> {
  leads = stages.map(stage => (2.0 * stage - 1.0) * seconds)
  sure_total = ends.sure_total(leads.map(lead => lead.abs()).max() else panic("there are stages"))
  var found = leads.map(_ => List<(F64, Int, Int)>())
  for cell in ends.cells_near_cuts(
    leads.map(lead => F32(lead)),
    min(F32(sure_total + ends.crossings.slowest), F32.max_value()),
  ) {
    here = ends.lead_at(cell) else continue
    ahead = cell.neighbors().filter_map(neighbor => ends.lead_at(neighbor)).max() else continue
    total = ends.total_through(cell)
    for stage, lead in leads {
      if here <= lead < ahead { found[stage].push((total, cell.y, cell.x)) }
    }
  }

  limit = max_loss * seconds
  found.map(cut => {
    // Losses are measured against the cut's own best, so that the sweeps' errors mostly cancel.
    best = cut.min()?.0 else F64.infinity()
    if best + limit > sure_total { fail HorizonTooNear {} }

    near = cut.filter(((total, _, _)) => total - best <= limit).sorted()
    near.map(((total, y, x)) => Waypoint { cell: Cell { x, y }, loss: total - best })
  })
}

// The time of the best route through a cell, apart from the leg's last cell, which every route has.
// Each of the cell's two times includes crossing it, and a runner does that only once.
fn Ends.total_through(self, cell: Cell) -> F64 {
  F64(@outward.at(cell)) + @inward.at(cell) - @crossings.at(cell)
}

// A cut is the line of cells that are `lead` seconds farther from the leg's start than from its
// end: each has at most that lead, and a neighbor with more. If the total through such a cell is no
// more than the result, it and all its neighbors are within both horizons. That's because
// neighbors' times differ by at most the slowest crossing. A little is taken off for rounding.
fn Ends.sure_total(self, lead: F64) -> F64 {
  outward = 0.9999 * F64(@outward.horizon) - @crossings.slowest
  inward = 0.9999 * F64(@inward.horizon) - 2.0 * @crossings.slowest
  2.0 * min(outward, inward) - lead - @crossings.slowest
}

// Checks that argument, for finite horizons. `here` is a cell's time from each end, `crossing` is
// its time to cross, and `ahead` is its neighbor's times across the cut. A time that's one step
// longer is still within its horizon.
pub proof fn sure_total_leaves_room(
  ends: Ends,
  widest: F64,
  lead: F64,
  here: (F64, F64),
  crossing: F64,
  ahead: (F64, F64),
) {
  spec outward = F64(ends.outward.horizon)
  spec inward = F64(ends.inward.horizon)
  spec slowest = F64(ends.crossings.slowest)

  require 0.001 <= outward <= 1e39, 0.001 <= inward <= 1e39, 0.0 <= slowest <= 1e39
  require 0.0 <= widest <= 1e39, -widest <= lead <= widest
  require 0.0 <= here.0 <= 1e39,
    0.0 <= here.1 <= 1e39,
    0.0 <= ahead.0 <= 1e39,
    0.0 <= ahead.1 <= 1e39
  require here.0 - here.1 <= lead < ahead.0 - ahead.1
  require ahead.0 <= step_after(here.0, slowest), here.1 <= step_after(ahead.1, slowest)
  require 0.0 <= crossing <= slowest, here.0 + here.1 - crossing <= ends.sure_total(widest)

  claim step_after(here.0, slowest) < outward
  claim step_after(here.1, slowest) < inward
}

// The latest that a passable neighbor of a cell is reached, with room for the sweeps' rounding.
spec fn step_after(time: F64, slowest: F64) -> F64 { 1.000_001 * (time + slowest) }

// Every cell on one of the cuts whose two times add up to at most `most_sum`, and a few others.
// Rounding to an F32 can turn a difference into a tie, so each test here accepts ties.
simd fn Ends.cells_near_cuts(self, leads: [F32], most_sum: F32) -> List<Cell> {
  var found = List<Cell>(), outward_edges = Edges {}, inward_edges = Edges {}
  for place in @outward.places {
    if @inward.slot_of(place) == 0 { continue }

    (outward, inward) = (@outward.block(place), @inward.block(place))
    var are_near = [u16(0); lanes]
    for i in 0..lanes {
      are_near[i] = masks.bitmask_x16(k => outward[i][k] + inward[i][k] <= most_sum)
    }

    if are_near == [0; lanes] { continue }

    outward_edges.load(@outward, place)
    inward_edges.load(@inward, place)
    for i in 0..lanes {
      here = vector_of(k => outward[i][k] - inward[i][k])
      ahead =
        greatest_lead(here, outward_edges.neighbors(outward, i), inward_edges.neighbors(inward, i))
      var are_on_cut: u16 = 0
      for lead in leads {
        are_on_cut |= masks.bitmask_x16(k => (here[k] <= lead) & (lead <= ahead[k]))
      }

      var left = u64(are_on_cut & are_near[i])
      while left != 0 {
        found.push(place.cell(i, masks.first_set_bit(left)))
        left = masks.clear_first_set_bit(left)
      }
    }
  }

  found
}

// An impassable neighbor's lead is NaN, which `greater` passes over when it comes first.
inline fn greatest_lead(here: Vector, outward: [Vector; 4], inward: [Vector; 4]) -> Vector {
  var lead = here
  for side in 0..4 {
    lead = vector_of(k => greater(outward[side][k] - inward[side][k], lead[k]))
  }

  lead
}

// Returns none for a cell that can't be reached, or is beyond a horizon.
fn Ends.lead_at(self, cell: Cell) -> F64? {
  lead = F64(@outward.at(cell)) - @inward.at(cell)
  if lead.is_finite() { lead } else { none }
}

// The waypoints of a cut that have no better one nearby.
fn dips(best_first: [Waypoint], spacing: F64) -> List<Waypoint> {
  var found = List<Waypoint>()
  for i, waypoint in best_first {
    nearby = best_first[..i].find_last_where(other => is_within(other.cell, waypoint.cell, spacing))
    if nearby is none { found.push(waypoint) }
  }

  found
}

fn is_within(a: Cell, b: Cell, distance: F64) -> Bool {
  center_of(a).distance_to(center_of(b)) <= distance
}
