// What the times from a leg's two ends say about each cell.
//
// A cell's total is the time of the best route through it. That's the sum of its two times,
// counting the cell itself once.
//
// A cell's lead is how many seconds farther it is from the leg's start than from its end. There's a
// cut for every lead between the two controls' own. It's the line of cells that have at most that
// lead, and a neighbor with more.
part proofs/leg_ends

import ./crossings { Crossings }
import ./grid { Cell }
import ./times { Times }

// A leg's two ends, with the arrival times from each, and the seconds to cross each cell.
pub data Ends {
  from: Cell,
  to: Cell,
  outward: read Times,
  inward: read Times,
  crossings: read Crossings,
}

pub spec fn Ends.have_own_times(self) -> Bool { @outward.source == @from and @inward.source == @to }

// A cell's total as the sweeps give it. It leaves out the leg's last cell, which every route has.
// Each of the cell's two times includes crossing it, and a runner does that only once.
pub fn Ends.swept_total(self, cell: Cell) -> F64 {
  F64(@outward.at(cell)) + @inward.at(cell) - @crossings.at(cell)
}

// The same, but with no credit for a slant that a runner can't take. It's never less. Losses are
// measured by this one, and wider bends are found by the other.
pub fn Ends.runner_total(self, cell: Cell) -> F64 {
  @runner_arrival(@outward, cell) + @runner_arrival(@inward, cell) - @crossings.at(cell)
}

// Where two ways come together round an obstacle's corner, the sweeps take them for one that
// crosses the cell on the slant. A runner comes by just one of them, and has to cross the whole
// cell.
fn Ends.runner_arrival(self, times: Times, cell: Cell) -> F64 {
  [west, east, north, south] = cell.neighbors()
  (across, down) = (earlier(times, west, east), earlier(times, north, south))
  swept = F64(times.at(cell))
  is_slanted = times.at(across) < swept and times.at(down) < swept
  if not is_slanted or @crossings.at(Cell { x: across.x, y: down.y }).is_finite() { return swept }

  max(F64(times.at(earlier(times, across, down))) + @crossings.at(cell), swept)
}

fn earlier(times: Times, a: Cell, b: Cell) -> Cell {
  if times.at(b) < times.at(a) { b } else { a }
}

// Returns none for a cell that can't be reached, or is beyond a horizon.
pub fn Ends.lead_at(self, cell: Cell) -> F64? {
  lead = F64(@outward.at(cell)) - @inward.at(cell)
  if lead.is_finite() { lead } else { none }
}

// Whether a cell's lead is that of some cut.
pub fn Ends.is_between(self, cell: Cell) -> Bool {
  [some(first), some(own), some(last)] =
    [@lead_at(@from), @lead_at(cell), @lead_at(@to)] else return false
  first <= own < last
}

// A cell is on the cuts from its own lead up to this one.
pub fn Ends.lead_ahead(self, cell: Cell, own: F64) -> F64 {
  var most = own
  for neighbor in cell.neighbors() {
    if @lead_at(neighbor) is some(lead) and lead > most { most = lead }
  }

  most
}

pub fn Ends.is_on_cut(self, cell: Cell, lead: F64) -> Bool {
  @lead_at(cell) is some(own) and own <= lead and lead < @lead_ahead(cell, own)
}

// The times from a leg's ends stop too soon to be sure of the answer.
pub data HorizonTooNear {}

// How far the times from each end nearly always have to go, for a leg that takes this long. On the
// outermost cuts, the worst waypoint is 1.1 of the leg's time from the farther end.
pub fn likely_horizon(seconds: F32, slowest: F32) -> F32 { 1.12 * seconds + 3.0 * slowest }

// If a cell is on a cut whose lead is no farther from 0 than this, and its total is no more than
// the result, it and all its neighbors are within both horizons. That's because neighbors' times
// differ by at most the slowest crossing. A little is taken off for rounding.
pub fn Ends.sure_total(self, lead: F64) -> F64 {
  outward = 0.9999 * F64(@outward.horizon) - @crossings.slowest
  inward = 0.9999 * F64(@inward.horizon) - 2.0 * @crossings.slowest
  2.0 * min(outward, inward) - lead - @crossings.slowest
}
