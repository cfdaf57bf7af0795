// Each cell's time after any number of sweeps. None of this is ever run. The plain sweeps and the
// vector ones are each proved to follow it.
part proofs/sweep_model

import ./grid { Cell, Grid, value_at }
import ./plain_sweep { arrival, relaxed }

// It may be infinite, but isn't negative, -0 or NaN.
pub spec fn is_time(time: F32) -> Bool { time > 0.0 or identical(time, F32(0)) }

// Two times are the same to the last bit, unless neither is within the horizon.
pub spec fn agree(a: F32, b: F32, horizon: F32) -> Bool {
  is_time(a) and is_time(b) and (identical(a, b) or not (a < horizon or b < horizon))
}

// `ground` has the seconds to cross each cell.
pub spec data Model { ground: Grid<F32>, source: Cell }

// A model, and how many sweeps have been made.
pub spec data Stage { model: Model, n: Int }

// Which way the sweep goes that comes after n others.
pub spec fn eastward(n: Int) -> Int {
  if n % 4 is 0 | 3 { 1 } else { -1 }
}

pub spec fn southward(n: Int) -> Int {
  if n % 4 is 0 | 2 { 1 } else { -1 }
}

pub spec fn Model.has(self, x: Int, y: Int) -> Bool {
  0 <= x < @ground.width and 0 <= y < @ground.height
}

// How many diagonals that sweep crosses to get to a cell, including its own.
pub spec fn Model.depth(self, n: Int, x: Int, y: Int) -> Int {
  if not @has(x, y) { return 0 }
  columns = if eastward(n) == 1 { x } else { @ground.width - 1 - x }
  rows = if southward(n) == 1 { y } else { @ground.height - 1 - y }
  columns + rows + 1
}

// A cell's time after n sweeps. A sweep gives it the new times of the two neighbors that it has
// passed, and the old times of the other two.
pub spec fn Model.time(self, n: Int, x: Int, y: Int) -> F32 {
  opaque

  decreases (max(n, 0), @depth(n - 1, x, y))

  if not @has(x, y) { return F32.infinity() }
  crossing = value_at(@ground, x, y)
  if n <= 0 {
    return if x == @source.x and y == @source.y and crossing.is_finite() {
      0.0
    } else {
      F32.infinity()
    }
  }

  (east, south) = (eastward(n - 1), southward(n - 1))
  across = min(@time(n, x - east, y), @time(n - 1, x + east, y))
  down = min(@time(n, x, y - south), @time(n - 1, x, y + south))
  relaxed(@time(n - 1, x, y), across, down, crossing)
}

// The sweep that comes after n others lowers a cell's time to within the horizon.
pub spec fn Model.lowers(self, n: Int, x: Int, y: Int, horizon: F32) -> Bool {
  @time(n + 1, x, y) < @time(n, x, y) and @time(n + 1, x, y) < horizon
}

// Relaxing a cell after n sweeps would change nothing within the horizon.
pub spec fn Model.is_settled(self, n: Int, x: Int, y: Int, horizon: F32) -> Bool {
  opaque
  across = min(@time(n, x - 1, y), @time(n, x + 1, y))
  down = min(@time(n, x, y - 1), @time(n, x, y + 1))
  time = relaxed(@time(n, x, y), across, down, value_at(@ground, x, y))
  not (time < @time(n, x, y) and time < horizon)
}

// After passing a cell, the sweep lowers a neighbor's time to no more than the cell's own.
pub spec fn Model.is_overtaken(
  self,
  n: Int,
  x: Int,
  y: Int,
  by_x: Int,
  by_y: Int,
  horizon: F32,
) -> Bool {
  @lowers(n, by_x, by_y, horizon) and @time(n + 1, by_x, by_y) <= @time(n + 1, x, y)
}

// One more sweep would change nothing within the horizon.
pub spec fn Model.is_final(self, n: Int, horizon: F32) -> Bool {
  opaque
  n >= 0 and every y in 0..@ground.height {
    every x in 0..@ground.width { not @lowers(n, x, y, horizon) }
  }
}

spec data Sweeps { count: Int }

// This is a cell's time once the sweeps change nothing more within the horizon.
pub spec fn Model.ends_with(self, x: Int, y: Int, time: F32, horizon: F32) -> Bool {
  opaque
  any sweeps: Sweeps {
    @is_final(sweeps.count, horizon) and agree(time, @time(sweeps.count, x, y), horizon)
  }
}
