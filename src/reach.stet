// Decides how far to sweep from each control. This only affects speed: a leg checks that the times
// it's given go far enough.
import ./grid { Cell }
import ./second_route { likely_horizon }
import ./sweep { Solver }
import ./times { Times }

// The times from a control, as far as the legs on both sides of it are likely to need.
pub fn times_from(solver: Solver, controls: [Cell], index: Int) -> Times {
  source = controls[index]
  (previous, next) = (passable(solver, controls, index - 1), passable(solver, controls, index + 1))
  if passable(solver, controls, index) is none { return solver.times_within(source, 0.0, _ => 0.0) }

  guess = horizon_for(solver, previous, next, control => guess_time(solver, source, control))
  for factor in [F32(1), 2.0, 6.0] {
    times = solver.times_within(source, factor * guess, so_far => {
      horizon_for(solver, previous, next, control => so_far.at_most(control))
    })

    needed = horizon_for(solver, previous, next, control => times.at_most(control))
    if needed <= times.horizon { return times }
  }

  solver.times_within(source, F32.infinity(), so_far => {
    horizon_for(solver, previous, next, control => so_far.at_most(control))
  })
}

fn passable(solver: Solver, controls: [Cell], index: Int) -> Cell? {
  control = try controls.get(index)
  if solver.crossing_time(control).is_finite() { control } else { none }
}

// The next control has to be within the horizon, since its route is traced from these times.
fn horizon_for(solver: Solver, previous: Cell?, next: Cell?, time_to: fn(Cell) -> F32) -> F32 {
  back = if previous is some(control) { time_to(control) } else { 0.0 }
  ahead = if next is some(control) { time_to(control) } else { 0.0 }
  max(likely_horizon(max(back, ahead), solver.slowest), 1.001 * ahead)
}

// The time to run in a straight line, if obstacles were like the rest of that line.
fn guess_time(solver: Solver, from: Cell, to: Cell) -> F32 {
  (east, south) = (to.x - from.x, to.y - from.y)
  steps = max(max(east.abs(), south.abs()), 1)
  var total = F32(0), count = 0
  for step in 0..=steps {
    time = solver.crossing_time(Cell {
      x: from.x + east * step / steps,
      y: from.y + south * step / steps,
    })

    if time.is_finite() {
      total += time
      count += 1
    }
  }

  1.05 * total / F32(count) * F32(east).hypot(F32(south))
}
