// Solves the eikonal equation by fast sweeping, one cell at a time.
//
// This version defines the arrival times. It's the yardstick for the vector version, so keep it
// obvious, and share no code between the two.
part proofs/plain_sweep

import ./grid { Cell, Grid, value_at }
import ./sweep_model { Model, Stage, eastward, southward }

// A round has one sweep toward each corner of the map, in this order.
table Sweep | is_eastward: Bool | is_southward: Bool {
  southeast | true              | true
  northwest | false             | false
  southwest | false             | true
  northeast | true              | false
}

// The seconds that it takes to reach each cell from `source`, or infinity if there's no way there.
// `crossing_times` has the seconds to cross each cell, and is infinite on impassable ground.
pub fn arrival_times(crossing_times: Grid<F32>, source: Cell) -> Grid<F32> {
  spec model = Model { ground: crossing_times, source }

  require crossing_times.has(source)

  claim result.width == crossing_times.width, result.height == crossing_times.height
  claim every y in 0..result.height {
    every x in 0..result.width {
      model.ends_with(x, y, value_at(result, x, y), F32.infinity())
    }
  }

  var times = grid.filled_by(crossing_times.width, crossing_times.height, _ => F32.infinity())
  spec unreached = times
  if crossing_times.at(source).is_finite() { times.set(source, 0.0) }
  proof starts_right(model, unreached, times)

  // With no tolerance and no limit on rounds, a cell that's left infinite really is cut off.
  spec var rounds = 0
  loop {
    // The times so far are the model's, after four sweeps for each round.
    invariant rounds >= 0 and are_times_after(model, 4 * rounds, times)

    var has_changed = false
    for turn, sweep in Sweep.all {
      invariant has_changed
        or turn == 0
        or (model.is_final(4 * rounds, F32.infinity())
          and are_times_after(model, 4 * rounds, times))

      spec stage = Stage { model, n: 4 * rounds + turn }
      if run_sweep(sweep, crossing_times, edit times, proof_only(stage)) { has_changed = true }
    }

    if not has_changed {
      proof ends_right(model, 4 * rounds, times)
      return times
    }

    spec rounds += 1
  }
}

// Returns true if it lowered any time.
fn run_sweep(
  sweep: Sweep,
  crossing_times: Grid<F32>,
  edit times: Grid<F32>,
  stage: ProofOnly<Stage>,
) -> Bool {
  spec model = stage.model
  spec n = stage.n

  proved require identical(model.ground, crossing_times), n >= 0, Int(sweep) == n % 4
  proved require are_times_after(model, n, times)

  claim are_times_after(model, n + 1, times)
  claim result or (identical(times, old times) and model.is_final(n, F32.infinity()))

  var has_changed = false
  for row in 0..times.height {
    for column in 0..times.width {
      // The cells so far have the model's new times, and the rest have its old ones.
      invariant is_swept_to(model, n, times, row, column)

      cell = Cell {
        x: if sweep.is_eastward { column } else { times.width - 1 - column },
        y: if sweep.is_southward { row } else { times.height - 1 - row },
      }

      [west, east, north, south] = cell.neighbors()
      across = min(time_at(times, west), time_at(times, east))
      down = min(time_at(times, north), time_at(times, south))
      time = relaxed(times.at(cell), across, down, crossing_times.at(cell))
      spec before = times
      if time < times.at(cell) {
        times.set(cell, time)
        has_changed = true
      }

      proof one_more_cell(model, n, before, times, row, column, cell, time)
    }
  }

  has_changed
}

fn time_at(times: Grid<F32>, cell: Cell) -> F32 {
  claim identical(result, value_at(times, cell.x, cell.y))

  times.get(cell) else F32.infinity()
}

// A cell's new time, given its old one and its earlier neighbor's on each axis.
pub fn relaxed(own: F32, across: F32, down: F32, crossing: F32) -> F32 {
  time = arrival(min(across, down), max(across, down), crossing)
  if time < own { time } else { own }
}

// Godunov's upwind rule: the t that solves (t - early)² + (t - late)² = crossing², or else
// early + crossing if the later neighbor is reached too late to matter.
pub fn arrival(early: F32, late: F32, crossing: F32) -> F32 {
  gap = late - early
  delay = if gap < crossing {
    0.5 * (gap + (2.0 * crossing * crossing - gap * gap).sqrt())
  } else {
    crossing
  }

  // A short delay can be rounded away when it's added to a very long time. Routes are traced by
  // stepping to earlier cells, so a cell has to be later than the neighbor that it's reached from.
  soonest = early * (1.0 + F32.epsilon())

  // Nor may rounding put it before a later neighbor that counted, or a horizon could change it.
  max(early + delay, if gap < crossing { max(soonest, late) } else { soonest })
}
