// Plans each leg of a course.
part proofs/legs

import cores
import ./course { Course }
import ./enclosure { is_cut_off }
import ./grid { Cell }
import ./leg_ends { Ends, HorizonTooNear }
import ./plain_sweep
import ./reach
import ./route { Route, is_open }
import ./second_route { Alternative }
import ./sweep { Solver }
import ./sweep_model { Model }
import ./terrain { Terrain }
import ./times { Times }

pub data Choices { fastest: Route, seconds: F64, second: Alternative? }

// Water, a cliff and closed ground all block a leg alike. Its note says which is to blame.
pub type Leg = runnable(Choices) | start_is_blocked | end_is_blocked | no_way_between

// Leg i runs from control i to the next.
pub fn plan(terrain: Terrain, course: Course) -> List<Leg> {
  claim result.size == course.controls.size - 1
  claim every i, leg in result {
    is_right(terrain, Solver.on(terrain), course.controls, i, leg)
  }

  plan_legs(terrain, Solver.on(terrain), course.controls).legs
}

pub spec fn is_right(terrain: Terrain, solver: Solver, controls: [Cell], i: Int, leg: Leg) -> Bool {
  (some(from), some(to)) = (controls.get(i), controls.get(i + 1)) else return false
  keeps_to_passable_ground(terrain, leg, from, to)
    and has_true_reason(terrain, leg, from, to)
    and has_plain_time(terrain, leg, from, to)
    and has_whole_map_route(terrain, solver, leg, from, to)
}

// A leg only goes without a route if there's no way, and it says why.
spec fn has_true_reason(terrain: Terrain, leg: Leg, from: Cell, to: Cell) -> Bool {
  match leg {
    :runnable(_) => is_open(terrain, from) and is_open(terrain, to)
    :end_is_blocked => not is_open(terrain, to)
    :start_is_blocked => not is_open(terrain, from) and is_open(terrain, to)
    :no_way_between =>
      is_open(terrain, from) and is_open(terrain, to) and is_cut_off(terrain, from, to)
  }
}

// Its seconds are the time at its second control, in the plain version's sweeps from its first.
spec fn has_plain_time(terrain: Terrain, leg: Leg, from: Cell, to: Cell) -> Bool {
  opaque
  :runnable(choices) = leg else return true
  if plain_sweep.arrival_times(terrain.crossing_grid(), from) returns plain {
    choices.seconds == F64(grid.value_at(plain, to.x, to.y))
  }
}

// Its fastest route is the one that sweeps with no horizon lead to.
spec fn has_whole_map_route(
  terrain: Terrain,
  solver: Solver,
  leg: Leg,
  from: Cell,
  to: Cell,
) -> Bool {
  opaque
  :runnable(choices) = leg else return true
  if solver.arrival_times(from) returns whole {
    is_open(terrain, to)
      and whole.known_at(to.x, to.y).is_finite()
      and if route.trace_route(terrain, whole, from, to) returns traced {
        identical(choices.fastest, traced)
      }
  }
}

spec fn are_true_times(terrain: Terrain, solver: Solver, times: Times) -> Bool {
  identical(solver.ground, terrain.crossing_grid()) and solver.has_solved(times)
}

// The controls are swept on all cores, once each. A control's times serve the legs on both sides of
// it and are then dropped, so only a few are in memory at once, however long the course is.
fn plan_legs(terrain: Terrain, solver: Solver, controls: [Cell]) -> Progress {
  claim result.controls_done == controls.size
  claim if identical(solver.ground, terrain.crossing_grid()) {
    result.is_sound(terrain, solver, controls)
  }

  cores.fold(
    List.filled_by(controls.size, index => index),
    :in_order,
    Progress {},
    index => reach.times_from(solver, controls, index),
    (edit progress, take times) => progress.add(terrain, solver, controls, times),
  )
}

// The legs between the controls that are done, and the times from the last of those.
data Progress { controls_done: Size = 0, legs: List<Leg> = [], latest: Times? = none }

spec fn Progress.is_sound(self, terrain: Terrain, solver: Solver, controls: [Cell]) -> Bool {
  times = @latest else return @controls_done == 0 and @legs.is_empty()
  @controls_done == @legs.size + 1
    and controls.get(@legs.size) == times.source
    and are_true_times(terrain, solver, times)
    and every i, leg in @legs { is_right(terrain, solver, controls, i, leg) }
}

// Takes the next control's times, and plans the leg that ends there.
fn Progress.add(edit self, terrain: Terrain, solver: Solver, controls: [Cell], take inward: Times) {
  claim @controls_done == old @controls_done + 1
  claim if (old self).is_sound(terrain, solver, controls)
      and controls.get(old @controls_done) == inward.source
      and are_true_times(terrain, solver, inward) {
    @is_sound(terrain, solver, controls)
  }

  if @latest is some(outward) { @legs.push(plan_leg(terrain, solver, outward, inward)) }
  @latest = inward
  @controls_done += 1
}

spec fn keeps_to_passable_ground(terrain: Terrain, leg: Leg, from: Cell, to: Cell) -> Bool {
  :runnable(choices) = leg else return true
  choices.fastest.joins(terrain, from, to)
    and if choices.second is some(second) { second.route.joins(terrain, from, to) }
}

// Sweeps the whole map, in the rare case that the times it's given don't go far enough.
fn plan_leg(terrain: Terrain, solver: Solver, outward: Times, inward: Times) -> Leg {
  spec from = outward.source
  spec to = inward.source
  claim keeps_to_passable_ground(terrain, result, from, to)
  claim has_true_reason(terrain, result, from, to)
  claim if are_true_times(terrain, solver, outward) {
    has_plain_time(terrain, result, from, to)
      and has_whole_map_route(terrain, solver, result, from, to)
  }

  (from, to, crossings) = (outward.source, inward.source, solver.crossings)
  try_leg(terrain, Ends { from, to, outward, inward, crossings }) catch _ {
    (all_outward, all_inward) = (solver.arrival_times(from), solver.arrival_times(to))
    whole = Ends { from, to, outward: all_outward, inward: all_inward, crossings }
    try_leg(terrain, whole) catch _ { panic("nothing is beyond an infinite horizon") }
  }
}

// Its seconds and its fastest route come from these times.
spec fn is_timed_by(terrain: Terrain, leg: Leg, times: Times, to: Cell) -> Bool {
  :runnable(choices) = leg else return true
  times.time_at(to.x, to.y) < times.horizon
    and choices.seconds == F64(times.time_at(to.x, to.y))
    and choices.fastest.joins(terrain, times.source, to)
    and choices.fastest.descends(terrain, times)
}

spec fn never_reached(times: Times, cell: Cell) -> Bool {
  not times.horizon.is_finite() and not times.at(cell).is_finite()
}

fn try_leg(terrain: Terrain, ends: Ends) -> Leg {
  proved require ends.have_own_times()
  claim if succeeds { is_timed_by(terrain, result, ends.outward, ends.to) }
  claim if succeeds {
    keeps_to_passable_ground(terrain, result, ends.from, ends.to)
  }

  claim if succeeds { has_true_reason(terrain, result, ends.from, ends.to) }

  // A leg between passable controls gets a route, unless sweeps with no horizon from one of them
  // never reached the other.
  claim if succeeds and result is :no_way_between {
    never_reached(ends.outward, ends.to) or never_reached(ends.inward, ends.from)
  }

  if not terrain.is_passable(ends.to) { return :end_is_blocked }
  if not terrain.is_passable(ends.from) { return :start_is_blocked }
  seconds = ends.outward.at(ends.to)
  if not seconds.is_finite() {
    is_shut_in = ends.outward.rules_out(ends.to)
    if not is_shut_in and not ends.inward.rules_out(ends.from) { fail HorizonTooNear {} }

    enclosed = if is_shut_in { ends.outward } else { ends.inward }
    if enclosure.separates(terrain, enclosed, ends.from, ends.to) { return :no_way_between }
    panic("sweeps with no horizon reach every cell that there's a way to")
  }

  fastest = route.trace_route(terrain, ends.outward, ends.from, ends.to)
  :runnable(Choices { fastest, seconds, second: second_route.find(terrain, ends, fastest) })
}
