// Decides how far to sweep from each control. This only affects speed: a leg checks that the times
// it's given go far enough.
import ./grid { Cell }
import ./leg_ends { likely_horizon }
import ./sweep { Solver }
import ./times { Times }

// The controls on either side of a source, where there's a leg to plan.
data Targets { previous: Cell?, next: Cell? }

// The times from a control, as far as the legs on both sides of it are likely to need.
pub fn times_from(solver: Solver, controls: [Cell], index: Int) -> Times {
  claim result.source == controls[index], solver.has_solved(result)

  source = controls[index]
  if passable(solver, source) is none { return solver.times_within(source, 0.0, _ => 0.0) }

  var targets = Targets {
    previous: passable(solver, controls.get(index - 1)),
    next: passable(solver, controls.get(index + 1)),
  }

  // Sweeps can't be taken up again with a farther horizon, so each try starts over.
  guess = targets.horizon(solver, target => guess_time(solver, source, target))
  for factor in [F32(1), 1.6, 5.0] {
    times = targets.sweep_from(solver, source, factor * guess)
    if targets.are_covered_by(solver, times) { return times }
    if has_run_out(solver, times) { break }

    // Rather than search the whole map for a control on an island, leave it to that control's own
    // times to show that there's no way.
    if is_stranded(solver, targets.previous, times) { targets.previous = none }
    if is_stranded(solver, targets.next, times) { targets.next = none }
    if targets.are_covered_by(solver, times) { return times }
  }

  targets.sweep_from(solver, source, F32.infinity())
}

fn passable(solver: Solver, control: read Cell?) -> Cell? {
  cell = try control
  if solver.crossings.at(cell).is_finite() { cell } else { none }
}

fn Targets.sweep_from(self, solver: Solver, source: Cell, horizon: F32) -> Times {
  solver.times_within(source, horizon, so_far => @horizon(solver, target => so_far.at_most(target)))
}

// The next control has to be within the horizon, since its route is traced from these times.
fn Targets.horizon(self, solver: Solver, time_to: fn(Cell) -> F32) -> F32 {
  back = @previous.map(time_to) else 0.0
  ahead = @next.map(time_to) else 0.0
  max(likely_horizon(max(back, ahead), solver.crossings.slowest), 1.001 * ahead)
}

fn Targets.are_covered_by(self, solver: Solver, times: Times) -> Bool {
  @horizon(solver, target => times.at_most(target)) <= times.horizon
}

// Whether the sweeps ran out of ground before they came to the horizon.
fn has_run_out(solver: Solver, times: Times) -> Bool {
  times.latest() + solver.crossings.slowest < times.horizon
}

// Whether `times` missed a target, and sweeps from it run out of ground in half as long.
fn is_stranded(solver: Solver, target: Cell?, times: Times) -> Bool {
  cell = target else return false
  if times.at_most(cell).is_finite() { return false }

  horizon = times.horizon / 2.0
  has_run_out(solver, solver.times_within(cell, horizon, _ => horizon))
}

// A leg is this many cells long on its rough map, which reaches this many each way from its middle.
const rough_length = 12
const rough_reach = 16

// Sweeps a rough map that's made of evenly spaced cells from around the leg. An obstacle is only
// slow there, since a thin one mustn't pass for a wall.
fn guess_time(solver: Solver, from: Cell, to: Cell) -> F32 {
  layout = solver.crossings.layout
  (east, south) = (F32(to.x - from.x) / F32(rough_length), F32(to.y - from.y) / F32(rough_length))
  start = Cell { x: rough_reach - rough_length / 2, y: rough_reach }
  end = Cell { x: start.x + rough_length, y: start.y }
  rough = grid.filled_by(2 * rough_reach + 1, 2 * rough_reach + 1, cell => {
    (ahead, aside) = (F32(cell.x - start.x), F32(cell.y - start.y))
    x = (F32(from.x) + 0.5 + ahead * east - aside * south).to_int_clamped(0, layout.width - 1)
    y = (F32(from.y) + 0.5 + ahead * south + aside * east).to_int_clamped(0, layout.height - 1)
    min(solver.crossings.at(Cell { x, y }), solver.crossings.slowest)
  })

  1.08 * east.hypot(south) * Solver(rough).arrival_times(start).at(end)
}
