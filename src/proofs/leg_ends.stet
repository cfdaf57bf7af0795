// The cells that `sure_total` allows, and their neighbors, are within both horizons.
part of leg_ends

// This is for finite horizons. `here` is a cell's time from each end, `crossing` is its time to
// cross, and `ahead` is its neighbor's times across the cut. A time that's one step longer is still
// within its horizon.
pub proof fn sure_total_leaves_room(
  ends: Ends,
  widest: F64,
  lead: F64,
  here: (F64, F64),
  crossing: F64,
  ahead: (F64, F64),
) {
  spec outward = F64(ends.outward.horizon)
  spec inward = F64(ends.inward.horizon)
  spec slowest = F64(ends.crossings.slowest)

  require 0.001 <= outward <= 1e39, 0.001 <= inward <= 1e39, 0.0 <= slowest <= 1e39
  require 0.0 <= widest <= 1e39, -widest <= lead <= widest
  require 0.0 <= here.0 <= 1e39,
    0.0 <= here.1 <= 1e39,
    0.0 <= ahead.0 <= 1e39,
    0.0 <= ahead.1 <= 1e39
  require here.0 - here.1 <= lead < ahead.0 - ahead.1
  require ahead.0 <= step_after(here.0, slowest), here.1 <= step_after(ahead.1, slowest)
  require 0.0 <= crossing <= slowest, here.0 + here.1 - crossing <= ends.sure_total(widest)

  claim step_after(here.0, slowest) < outward
  claim step_after(here.1, slowest) < inward
}

// The latest that a passable neighbor of a cell is reached, with room for the sweeps' rounding.
spec fn step_after(time: F64, slowest: F64) -> F64 { 1.000_001 * (time + slowest) }
