// Solves the eikonal equation by fast sweeping, one cell at a time.
//
// This version defines the arrival times. It's the yardstick for the vector version, so keep it
// obvious, and share no code between the two.
import ./grid { Cell, Grid }

// A round has one sweep toward each corner of the map, in this order.
table Sweep | is_eastward: Bool | is_southward: Bool {
  southeast | true              | true
  northwest | false             | false
  southwest | false             | true
  northeast | true              | false
}

// The seconds that it takes to reach each cell from `source`, or infinity if there's no way there.
// `crossing_times` has the seconds to cross each cell, and is infinite on impassable ground.
pub fn arrival_times(crossing_times: Grid<F32>, source: Cell) -> Grid<F32> {
  require crossing_times.has(source)

  var times = grid.filled_by(crossing_times.width, crossing_times.height, _ => F32.infinity())
  if crossing_times.at(source).is_finite() { times.set(source, 0.0) }

  // With no tolerance and no limit on rounds, a cell that's left infinite really is cut off.
  loop {
    var has_changed = false
    for sweep in Sweep.all {
      if run_sweep(sweep, crossing_times, edit times) { has_changed = true }
    }

    if not has_changed { return times }
  }
}

// Returns true if it lowered any time.
fn run_sweep(sweep: Sweep, crossing_times: Grid<F32>, edit times: Grid<F32>) -> Bool {
  var has_changed = false
  for row in 0..times.height {
    for column in 0..times.width {
      cell = Cell {
        x: if sweep.is_eastward { column } else { times.width - 1 - column },
        y: if sweep.is_southward { row } else { times.height - 1 - row },
      }

      [west, east, north, south] = cell.neighbors()
      across = min(time_at(times, west), time_at(times, east))
      down = min(time_at(times, north), time_at(times, south))
      time = relaxed(times.at(cell), across, down, crossing_times.at(cell))
      if time < times.at(cell) {
        times.set(cell, time)
        has_changed = true
      }
    }
  }

  has_changed
}

fn time_at(times: Grid<F32>, cell: Cell) -> F32 { times.get(cell) else F32.infinity() }

// A cell's new time, given its old one and its earlier neighbor's on each axis.
pub fn relaxed(own: F32, across: F32, down: F32, crossing: F32) -> F32 {
  time = arrival(min(across, down), max(across, down), crossing)
  if time < own { time } else { own }
}

// Godunov's upwind rule: the t that solves (t - early)² + (t - late)² = crossing², or else
// early + crossing if the later neighbor is reached too late to matter.
pub fn arrival(early: F32, late: F32, crossing: F32) -> F32 {
  gap = late - early
  delay = if gap < crossing {
    0.5 * (gap + (2.0 * crossing * crossing - gap * gap).sqrt())
  } else {
    crossing
  }

  // A short delay can be rounded away when it's added to a very long time. Routes are traced by
  // stepping to earlier cells, so a cell has to be later than the neighbor that it's reached from.
  soonest = early * (1.0 + F32.epsilon())

  // Nor may rounding put it before a later neighbor that counted, or a horizon could change it.
  max(early + delay, if gap < crossing { max(soonest, late) } else { soonest })
}
