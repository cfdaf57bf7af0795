// Plans each leg of a course.
import parallel
import ./course { Course }
import ./grid { Cell }
import ./route { Route, is_open, is_walk }
import ./second_route { Alternative, Ends }
import ./sweep { Solver }
import ./terrain { Terrain }

pub data Choices { fastest: Route, seconds: F64, second: Alternative? }

pub type Leg = runnable(Choices) | starts_on_impassable | ends_on_impassable | cut_off

// A control's times serve the legs on both sides of it. They're only kept for this many legs at
// once, so that a long course takes no more memory than a short one.
const batch_size = 15

// Leg i runs from control i to the next.
pub fn plan(terrain: Terrain, course: Course) -> List<Leg> {
  claim result.size == course.controls.size - 1
  claim every i, leg in result {
    keeps_to_passable_ground(terrain, leg, course.controls[i], course.controls[i + 1])
  }

  solver = Solver(terrain.crossing_times())
  var legs = List<Leg>()
  while legs.size < course.controls.size - 1 {
    controls = course.controls[legs.size..].first_items(batch_size + 1)
    times = parallel.map(controls, control => solver.arrival_times(control))
    batch = parallel.filled_by(controls.size - 1, i => {
      ends = Ends {
        from: controls[i],
        to: controls[i + 1],
        outward: times[i],
        inward: times[i + 1],
      }

      plan_leg(terrain, ends)
    })

    legs.append(batch)
  }

  legs
}

spec fn keeps_to_passable_ground(terrain: Terrain, leg: Leg, from: Cell, to: Cell) -> Bool {
  :runnable(choices) = leg else return true
  is_walk(terrain, choices.fastest.cells, from, to)
    and if choices.second is some(second) { is_walk(terrain, second.route.cells, from, to) }
}

fn plan_leg(terrain: Terrain, ends: Ends) -> Leg {
  claim keeps_to_passable_ground(terrain, result, ends.from, ends.to)

  // A leg between passable controls gets a route if the sweeps reached its end.
  claim (result is :ends_on_impassable) == not is_open(terrain, ends.to)
  claim if result is :starts_on_impassable { not is_open(terrain, ends.from) }
  claim if result is :cut_off { not ends.outward.at(ends.to).is_finite() }

  if not terrain.is_passable(ends.to) { return :ends_on_impassable }
  if not terrain.is_passable(ends.from) { return :starts_on_impassable }
  seconds = ends.outward.at(ends.to)
  if not seconds.is_finite() { return :cut_off }

  fastest = route.trace_route(terrain, ends.outward, ends.from, ends.to)
  :runnable(Choices { fastest, seconds, second: second_route.find(terrain, ends, fastest) })
}
