// Plans each leg of a course.
import parallel
import ./course { Course }
import ./grid { Cell, Grid }
import ./route { Route, is_walk }
import ./sweep { Solver }
import ./terrain { Terrain }

pub data Choice { route: Route, seconds: F64 }

pub type Leg = runnable(Choice) | starts_on_impassable | ends_on_impassable | cut_off

// Leg i runs from control i to the next.
pub fn plan(terrain: Terrain, course: Course) -> List<Leg> {
  claim result.size == course.controls.size - 1
  claim every i, leg in result {
    keeps_to_passable_ground(terrain, leg, course.controls[i], course.controls[i + 1])
  }

  solver = Solver(terrain.crossing_times())
  parallel.filled_by(course.controls.size - 1, i => {
    (from, to) = (course.controls[i], course.controls[i + 1])
    plan_leg(terrain, from, to, solver.arrival_times(from))
  })
}

spec fn keeps_to_passable_ground(terrain: Terrain, leg: Leg, from: Cell, to: Cell) -> Bool {
  if leg is :runnable(fastest) { is_walk(terrain, fastest.route.cells, from, to) } else { true }
}

fn plan_leg(terrain: Terrain, from: Cell, to: Cell, outward: Grid<F32>) -> Leg {
  claim keeps_to_passable_ground(terrain, result, from, to)

  if not terrain.is_passable(to) { return :ends_on_impassable }
  if not terrain.is_passable(from) { return :starts_on_impassable }
  if not outward.at(to).is_finite() { return :cut_off }
  :runnable(Choice {
    route: route.trace_route(terrain, outward, from, to),
    seconds: outward.at(to),
  })
}
