// Decides how far to sweep from each control. This only affects speed: a leg checks that the times
// it's given go far enough.
import ./grid { Cell }
import ./second_route { likely_horizon }
import ./sweep { Solver }
import ./times { Times }

// The controls on either side of a source, where there's a leg to plan.
data Targets { previous: Cell?, next: Cell? }

// The times from a control, as far as the legs on both sides of it are likely to need.
pub fn times_from(solver: Solver, controls: [Cell], index: Int) -> Times {
  source = controls[index]
  if passable(solver, source) is none { return solver.times_within(source, 0.0, _ => 0.0) }

  var targets = Targets {
    previous: passable(solver, controls.get(index - 1)),
    next: passable(solver, controls.get(index + 1)),
  }

  // Sweeps can't be taken up again with a farther horizon, so each try starts over.
  guess = targets.horizon(solver, target => guess_time(solver, source, target))
  for attempt, factor in [F32(1), 2.0, 6.0] {
    times = targets.sweep_from(solver, source, factor * guess)
    if attempt > 0 {
      // Rather than search the whole map for a control on an island, leave it to that control's own
      // times to show that there's no way.
      if is_stranded(solver, targets.previous, times) { targets.previous = none }
      if is_stranded(solver, targets.next, times) { targets.next = none }
    }

    if targets.horizon(solver, target => times.at_most(target)) <= times.horizon { return times }
  }

  targets.sweep_from(solver, source, F32.infinity())
}

fn passable(solver: Solver, control: read Cell?) -> Cell? {
  cell = try control
  if solver.crossings.at(cell).is_finite() { cell } else { none }
}

fn Targets.sweep_from(self, solver: Solver, source: Cell, horizon: F32) -> Times {
  solver.times_within(source, horizon, so_far => @horizon(solver, target => so_far.at_most(target)))
}

// The next control has to be within the horizon, since its route is traced from these times.
fn Targets.horizon(self, solver: Solver, time_to: fn(Cell) -> F32) -> F32 {
  back = @previous.map(time_to) else 0.0
  ahead = @next.map(time_to) else 0.0
  max(likely_horizon(max(back, ahead), solver.crossings.slowest), 1.001 * ahead)
}

// Whether `times` missed a target, and sweeps from it run out of ground in half as long.
fn is_stranded(solver: Solver, target: Cell?, times: Times) -> Bool {
  cell = target else return false
  if times.at_most(cell).is_finite() { return false }

  horizon = times.horizon / 2.0
  solver.times_within(cell, horizon, _ => horizon).latest() + solver.crossings.slowest < horizon
}

// The time to run in a straight line, if obstacles were like the rest of that line.
fn guess_time(solver: Solver, from: Cell, to: Cell) -> F32 {
  (east, south) = (to.x - from.x, to.y - from.y)
  steps = max(max(east.abs(), south.abs()), 1)
  var total = F32(0), count = 0
  for step in 0..=steps {
    time = solver.crossings.at(Cell {
      x: from.x + east * step / steps,
      y: from.y + south * step / steps,
    })

    if time.is_finite() {
      total += time
      count += 1
    }
  }

  1.05 * total / F32(count) * F32(east).hypot(F32(south))
}
