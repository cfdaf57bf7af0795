// Looks for a real alternative to a leg's fastest route, and not just a wider bend in it.
//
// Add a cell's times from the leg's two ends, counting the cell itself once, and you have the time
// of the best route through it. A route choice is a valley in that total. So this looks for a cell
// that's well away from the fastest route, and is a dip in the cut across the leg at that cell.
//
// A cell's lead is how many seconds farther it is from the leg's start than from its end. There's a
// cut for every lead between the two controls' own. It's the line of cells that have at most that
// lead, and a neighbor with more.
//
// Some real choices make no such dip, and have searches of their own.
part bends, by_path, sieve, streets

import masks
import ./blocks { Place, Vector, greater, lanes, lesser, vector_of }
import ./crossings { Crossings }
import ./grid { Cell, squared_distance }
import ./route { Route }
import ./sweep { Solver }
import ./terrain { Terrain }
import ./times { Edges, Times }

// Nobody would pick a route that loses more than this share of the fastest time.
const max_loss = 0.2

// Two routes are different if they're somewhere this share of the leg's length apart, and at least
// `min_spacing` cells.
const spacing_share = 0.1
const min_spacing = 2.0

// A leg's two ends, with the arrival times from each, and the seconds to cross each cell.
pub data Ends {
  from: Cell,
  to: Cell,
  outward: read Times,
  inward: read Times,
  crossings: read Crossings,
}

pub spec fn Ends.have_own_times(self) -> Bool { @outward.source == @from and @inward.source == @to }

// The times from a leg's ends stop too soon to be sure of the answer.
pub data HorizonTooNear {}

// How far the times from each end nearly always have to go, for a leg that takes this long. On the
// outermost cuts, the worst waypoint is 1.1 of the leg's time from the farther end.
pub fn likely_horizon(seconds: F32, slowest: F32) -> F32 { 1.12 * seconds + 3.0 * slowest }

// `loss` is how many seconds longer it takes than the fastest route.
pub data Alternative { route: Route, loss: F64 }

// A cell, the loss of the best route through it, and whether it's well away from the fastest route.
data Waypoint { cell: Cell, loss: F64, is_far: Bool }

spec fn Ends.are_joined_by(self, terrain: Terrain, choice: Alternative?) -> Bool {
  if choice is some(found) { found.route.joins(terrain, @from, @to) }
}

pub fn find(terrain: Terrain, ends: Ends, fastest: Route) -> Alternative? {
  proved require ends.have_own_times()
  claim if succeeds and result is some(found) { found.route.joins(terrain, ends.from, ends.to) }

  if ends.from == ends.to { return none }

  spacing = max(spacing_share * fastest.length(), min_spacing)
  candidates = waypoints(terrain, ends, fastest, spacing)
  var best = way_through_dip(terrain, ends, candidates, spacing)
  best = better(best, way_by_path(terrain, ends, fastest, candidates, spacing))
  best = better(best, way_through_streets(terrain, ends, fastest, candidates, spacing))
  straight = straight_way(terrain, ends, fastest, spacing) else return best

  // If the sweeps have found that same way, their route and its loss stand.
  if best is some(other) and not strays_from(straight.route, other.route, spacing) { return best }
  better(best, straight)
}

// The one that loses less, or the first if they tie.
fn better(take first: Alternative?, take second: Alternative?) -> Alternative? {
  if (second?.loss else F64.infinity()) < (first?.loss else F64.infinity()) { return second }
  first
}

fn way_through_dip(
  terrain: Terrain,
  ends: Ends,
  candidates: [Waypoint],
  spacing: F64,
) -> Alternative? {
  proved require ends.have_own_times()
  claim ends.are_joined_by(terrain, result)

  for waypoint in candidates {
    if not waypoint.is_far or is_wider_bend(ends, waypoint.cell, spacing) { continue }

    through = route_through(terrain, ends, waypoint.cell) else continue
    return Alternative { route: through, loss: waypoint.loss }
  }

  none
}

// Returns none for a trip into a dead end and back out, which is no choice.
fn route_through(terrain: Terrain, ends: Ends, cell: Cell) -> Route? {
  proved require ends.have_own_times()
  claim if result is some(through) { through.joins(terrain, ends.from, ends.to) }

  through = route.meet(
    terrain,
    route.trace_route(terrain, ends.outward, ends.from, cell),
    route.trace_route(terrain, ends.inward, ends.to, cell),
  )

  if Set.of(through.cells).size == through.cells.size { through } else { none }
}

// The cells that lose no more than is allowed, best first. Each is over `spacing` from the fastest
// route, or else on an open path, which may lead that far away.
fn waypoints(terrain: Terrain, ends: Ends, fastest: Route, spacing: F64) -> List<Waypoint> {
  limit = max_loss * ends.outward.at(ends.to)
  first = ends.lead_at(ends.from) else fail HorizonTooNear {}
  last = ends.lead_at(ends.to) else fail HorizonTooNear {}

  // The fastest route crosses every cut, so no cut's best total is more than this.
  fastest_total =
    fastest.cells.map(cell => ends.time_through(cell)).max() else panic("a route has cells")
  most = fastest_total + limit
  if most > ends.sure_total(max(-first, last)) { fail HorizonTooNear {} }

  cells = sift(terrain, ends, fastest_total, most)
  leads = fastest.cells.filter_map(cell => ends.lead_at(cell))
  var stages = Stages(leads.filter(lead => first <= lead <= last))
  for cell in fastest.cells + cells.filter(cell => ends.total_through(cell) < fastest_total) {
    stages.add(ends, cell)
  }

  var found = List<Waypoint>(), known = Clearance { cell: ends.from, distance: 0.0 }
  for cell in cells {
    lead = ends.lead_at(cell) else continue
    if lead < first or lead >= last { continue }

    is_far = not passes_within(fastest, cell, spacing, edit known)
    if not is_far and not is_open_path(terrain, cell) { continue }

    loss = ends.time_through(cell) - stages.best_totals[stages.stage_of(lead)]
    if loss <= limit { found.push(Waypoint { cell, loss, is_far }) }
  }

  found.sort_by(waypoint => (waypoint.loss, waypoint.cell.y, waypoint.cell.x))
  found
}

// Losses are measured against the best total at the same stage of the leg, so that the sweeps'
// errors mostly cancel. The stages lie between the leads of the fastest route's cells.
type Stages { bounds: List<F64>, best_totals: List<F64> }

fn Stages.new(leads: [F64]) -> Stages {
  Stages { bounds: leads.sorted(), best_totals: List.filled(leads.size - 1, F64.infinity()) }
}

// Counts a cell in each stage where it's on a cut.
fn Stages.add(edit self, ends: Ends, cell: Cell) {
  lead = ends.lead_at(cell) else return
  (ahead, total) = (ends.lead_ahead(cell, lead), ends.time_through(cell))
  starts = @bounds[..@best_totals.size]
  for stage in @stage_of(lead)..starts.partition_point(start => start <= lead or start < ahead) {
    @best_totals[stage] = min(@best_totals[stage], total)
  }
}

fn Stages.stage_of(self, lead: F64) -> Int { @bounds[1..].partition_point(end => end <= lead) }

// The time of the best route through a cell, apart from the leg's last cell, which every route has.
// Each of the cell's two times includes crossing it, and a runner does that only once.
fn Ends.total_through(self, cell: Cell) -> F64 {
  F64(@outward.at(cell)) + @inward.at(cell) - @crossings.at(cell)
}

// The same, but with no credit for a slant that a runner can't take. It's never less.
fn Ends.time_through(self, cell: Cell) -> F64 {
  @arrival(@outward, cell) + @arrival(@inward, cell) - @crossings.at(cell)
}

// Where two ways come together round an obstacle's corner, the sweeps take them for one that
// crosses the cell on the slant. A runner comes by just one of them, and has to cross the whole
// cell.
fn Ends.arrival(self, times: Times, cell: Cell) -> F64 {
  [west, east, north, south] = cell.neighbors()
  (across, down) = (earlier(times, west, east), earlier(times, north, south))
  swept = F64(times.at(cell))
  is_slanted = times.at(across) < swept and times.at(down) < swept
  if not is_slanted or @crossings.at(Cell { x: across.x, y: down.y }).is_finite() { return swept }

  max(F64(times.at(earlier(times, across, down))) + @crossings.at(cell), swept)
}

fn earlier(times: Times, a: Cell, b: Cell) -> Cell {
  if times.at(b) < times.at(a) { b } else { a }
}

// If a cell is on a cut whose lead is no farther from 0 than this, and its total is no more than
// the result, it and all its neighbors are within both horizons. That's because neighbors' times
// differ by at most the slowest crossing. A little is taken off for rounding.
fn Ends.sure_total(self, lead: F64) -> F64 {
  outward = 0.9999 * F64(@outward.horizon) - @crossings.slowest
  inward = 0.9999 * F64(@inward.horizon) - 2.0 * @crossings.slowest
  2.0 * min(outward, inward) - lead - @crossings.slowest
}

// Checks that argument, for finite horizons. `here` is a cell's time from each end, `crossing` is
// its time to cross, and `ahead` is its neighbor's times across the cut. A time that's one step
// longer is still within its horizon.
pub proof fn sure_total_leaves_room(
  ends: Ends,
  widest: F64,
  lead: F64,
  here: (F64, F64),
  crossing: F64,
  ahead: (F64, F64),
) {
  spec outward = F64(ends.outward.horizon)
  spec inward = F64(ends.inward.horizon)
  spec slowest = F64(ends.crossings.slowest)

  require 0.001 <= outward <= 1e39, 0.001 <= inward <= 1e39, 0.0 <= slowest <= 1e39
  require 0.0 <= widest <= 1e39, -widest <= lead <= widest
  require 0.0 <= here.0 <= 1e39,
    0.0 <= here.1 <= 1e39,
    0.0 <= ahead.0 <= 1e39,
    0.0 <= ahead.1 <= 1e39
  require here.0 - here.1 <= lead < ahead.0 - ahead.1
  require ahead.0 <= step_after(here.0, slowest), here.1 <= step_after(ahead.1, slowest)
  require 0.0 <= crossing <= slowest, here.0 + here.1 - crossing <= ends.sure_total(widest)

  claim step_after(here.0, slowest) < outward
  claim step_after(here.1, slowest) < inward
}

// The latest that a passable neighbor of a cell is reached, with room for the sweeps' rounding.
spec fn step_after(time: F64, slowest: F64) -> F64 { 1.000_001 * (time + slowest) }

// Returns none for a cell that can't be reached, or is beyond a horizon.
fn Ends.lead_at(self, cell: Cell) -> F64? {
  lead = F64(@outward.at(cell)) - @inward.at(cell)
  if lead.is_finite() { lead } else { none }
}

// Whether a cell's lead is that of some cut.
fn Ends.is_between(self, cell: Cell) -> Bool {
  [some(first), some(own), some(last)] =
    [@lead_at(@from), @lead_at(cell), @lead_at(@to)] else return false
  first <= own < last
}

// A cell is on the cuts from its own lead up to this one.
fn Ends.lead_ahead(self, cell: Cell, own: F64) -> F64 {
  var most = own
  for neighbor in cell.neighbors() {
    if @lead_at(neighbor) is some(lead) and lead > most { most = lead }
  }

  most
}

fn Ends.is_on_cut(self, cell: Cell, lead: F64) -> Bool {
  @lead_at(cell) is some(own) and own <= lead and lead < @lead_ahead(cell, own)
}

// A cell, and how far it is from the nearest of a route's cells.
data Clearance { cell: Cell, distance: F64 }

// Measuring is slow, so `known` is only moved to the cell if it leaves the answer in doubt.
fn passes_within(way: Route, cell: Cell, distance: F64, edit known: Clearance) -> Bool {
  slack = 0.999 * (known.distance - distance).abs()  // A little is taken off for rounding.
  if not is_within(cell, known.cell, slack) {
    var least = Int.max_value()
    for other in way.cells { least = min(least, squared_distance(cell, other)) }
    known = Clearance { cell, distance: F64(least).sqrt() }
  }

  known.distance <= distance
}

// Whether any of a route's cells is over `distance` from all of another's.
fn strays_from(way: Route, other: Route, distance: F64) -> Bool {
  var known = Clearance { cell: other.cells[0], distance: 0.0 }
  for cell in way.cells {
    if not passes_within(other, cell, distance, edit known) { return true }
  }

  false
}

fn is_within(a: Cell, b: Cell, distance: F64) -> Bool {
  F64(squared_distance(a, b)).sqrt() <= distance
}
