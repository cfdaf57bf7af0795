// Plans each leg of a course.
import cores
import ./course { Course }
import ./grid { Cell }
import ./reach
import ./route { Route, is_open, is_walk }
import ./second_route { Alternative, Ends, HorizonTooNear }
import ./sweep { Solver }
import ./terrain { Terrain }
import ./times { Times }

pub data Choices { fastest: Route, seconds: F64, second: Alternative? }

pub type Leg = runnable(Choices) | starts_on_impassable | ends_on_impassable | cut_off

// The legs that have been planned, and the times from the control where they end.
type Progress { controls_done: Size = 0, legs: List<Leg> = [], latest: Times? = none }
  claim @controls_done == if @latest is none { 0 } else { @legs.size + 1 }
  claim if @latest is none { @legs.is_empty() }

// Leg i runs from control i to the next.
//
// The controls are swept on all cores, once each. A control's times serve the legs on both sides of
// it and are then dropped, so only a few are in memory at once, however long the course is.
pub fn plan(terrain: Terrain, course: Course) -> List<Leg> {
  claim result.size == course.controls.size - 1
  claim every i, leg in result {
    keeps_to_passable_ground(terrain, leg, course.controls[i], course.controls[i + 1])
  }

  (solver, controls) = (Solver.on(terrain), course.controls[..])
  finished = cores.fold(
    List.filled_by(controls.size, index => index),
    :in_order,
    Progress {},
    index => reach.times_from(solver, controls, index),
    (edit progress, take inward) => {
      if progress.latest is some(outward) {
        i = progress.legs.size
        progress.legs.push(plan_leg(terrain, solver, controls[i], controls[i + 1], outward, inward))
      }

      progress.latest = inward
      progress.controls_done += 1
    },
  )

  finished.legs
}

spec fn keeps_to_passable_ground(terrain: Terrain, leg: Leg, from: Cell, to: Cell) -> Bool {
  :runnable(choices) = leg else return true
  is_walk(terrain, choices.fastest.cells, from, to)
    and if choices.second is some(second) { is_walk(terrain, second.route.cells, from, to) }
}

// Sweeps the whole map, in the rare case that the times it's given don't go far enough.
fn plan_leg(
  terrain: Terrain,
  solver: Solver,
  from: Cell,
  to: Cell,
  outward: Times,
  inward: Times,
) -> Leg {
  claim keeps_to_passable_ground(terrain, result, from, to)
  claim (result is :ends_on_impassable) == not is_open(terrain, to)
  claim if result is :starts_on_impassable { not is_open(terrain, from) }

  slowest = solver.crossings.slowest
  try_leg(terrain, Ends { from, to, outward, inward, slowest }) catch _ {
    (all_outward, all_inward) = (solver.arrival_times(from), solver.arrival_times(to))
    try_leg(terrain, Ends { from, to, outward: all_outward, inward: all_inward, slowest }) catch _ {
      panic("nothing is beyond an infinite horizon")
    }
  }
}

spec fn never_reached(times: Times, cell: Cell) -> Bool {
  not times.horizon.is_finite() and not times.at(cell).is_finite()
}

fn try_leg(terrain: Terrain, ends: Ends) -> Leg {
  claim if succeeds {
    keeps_to_passable_ground(terrain, result, ends.from, ends.to)
  }

  // A leg between passable controls gets a route, unless sweeps with no horizon from one of them
  // never reached the other.
  claim if succeeds {
    (result is :ends_on_impassable) == not is_open(terrain, ends.to)
  }

  claim if succeeds and result is :starts_on_impassable { not is_open(terrain, ends.from) }
  claim if succeeds and result is :cut_off {
    never_reached(ends.outward, ends.to) or never_reached(ends.inward, ends.from)
  }

  if not terrain.is_passable(ends.to) { return :ends_on_impassable }
  if not terrain.is_passable(ends.from) { return :starts_on_impassable }
  seconds = ends.outward.at(ends.to)
  if not seconds.is_finite() {
    if ends.outward.rules_out(ends.to) or ends.inward.rules_out(ends.from) { return :cut_off }
    fail HorizonTooNear {}
  }

  fastest = route.trace_route(terrain, ends.outward, ends.from, ends.to)
  :runnable(Choices { fastest, seconds, second: second_route.find(terrain, ends, fastest) })
}
