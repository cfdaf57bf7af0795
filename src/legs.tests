import random
import ./elevations { Elevation }
import ./plain_legs
import ./sample
import ./terrain { Ground }
import ./test_maps { Recipe, Relief }

test "a leg has a route exactly when a flood fill joins its controls" (recipe: Recipe, extra: u8) {
  terrain = recipe.terrain()
  controls = recipe.controls(2 + extra % 40)
  for i, leg in plan(terrain, Course { controls }) {
    is_joined = test_maps.connected_to(terrain, controls[i]).at(controls[i + 1])
    expect (leg is :runnable(_)) == is_joined
  }
}

test "a second route never doubles back, and loses no more than a fifth" (recipe: Recipe) {
  for leg in plan(recipe.terrain(), Course { controls: recipe.controls(20) }) {
    :runnable(choices) = leg else continue
    second = choices.second else continue
    expect second.route.cells.all(cell => second.route.cells.count(other => other == cell) == 1)
    expect 0.0 <= second.loss <= 0.2 * choices.seconds
  }
}

// A square lake with a shore one cell wide. There are just two ways between any two cells of the
// shore, and each can be timed by adding up its cells, with no sweeps.
data Lake { side: LakeSide, relief: Relief, seed: u32 }
type LakeSide = Int where 15 <= it <= 25

// Clockwise from the northwest corner.
fn Lake.shore(self) -> List<Cell> {
  last = @side - 1
  List.filled_by(last, i => Cell { x: i, y: 0 })
    + List.filled_by(last, i => Cell { x: last, y: i })
    + List.filled_by(last, i => Cell { x: last - i, y: last })
    + List.filled_by(last, i => Cell { x: 0, y: last - i })
}

fn Lake.terrain(self) -> Terrain {
  var rng = random.new(@seed)
  (shore, kinds) = (@shore(), Ground.all.filter(kind => kind.is_passable()))
  ground = grid.filled_by(@side, @side, cell => {
    if shore.has(cell) { rng.choice(kinds) else panic("no ground") } else { Ground.water }
  })

  heights = elevations.filled_by(@side, @side, _ => {
    Elevation(if rng.below(8) == 0 { F32(rng.below(@relief.meters + 1)) } else { 0.0 })
  })

  Terrain { cell_size: @relief.cell_size, ground, elevations: heights }
}

// A leg across the lake, and how much longer the slower way round takes than the quicker.
data LakeLeg { choices: Choices, difference: F64, tolerance: F64 }

// Plans the leg from the shore's cell number `start` to the one opposite.
fn Lake.leg_from(self, start: Int) -> LakeLeg {
  (terrain, shore) = (@terrain(), @shore())
  (crossing_times, half) = (terrain.crossing_times(), shore.size / 2)
  times = shore.map(cell => F64(crossing_times.at(cell)))
  ways = [1, -1].map(turn => {
    List.filled_by(half, i => times[(start + turn * (i + 1)).floor_mod(shore.size)]).sum()
  })

  course = Course { controls: [shore[start], shore[start + half]] }
  :runnable(choices) = plan(terrain, course)[0] else panic("the shore is passable")
  rounding = 1e-4 * choices.seconds
  tolerance = rounding + corner_saving(times, start) + corner_saving(times, start + half)
  LakeLeg { choices, difference: (ways[0] - ways[1]).abs(), tolerance }
}

// If the two ways from a cell come together in a corner, the sweeps cross that corner on the slant,
// which saves up to 1 - 1/√2 of its time. Otherwise this is 0.
fn corner_saving(times: [F64], source: Int) -> F64 {
  onward = times[source..].list() + times[..source].list()
  for i in 1..onward.size {
    is_corner = (source + i) % (times.size / 4) == 0
    if is_corner and (onward[1..i].sum() - onward[i + 1..].sum()).abs() < onward[i] {
      return 0.3 * onward[i]
    }
  }

  0.0
}

fn has_true_losses(lake: Lake) -> Bool {
  List.filled_by(lake.side, start => lake.leg_from(start)).all(leg => {
    second = leg.choices.second else return true
    second.loss.is_near(leg.difference, leg.tolerance)
  })
}

test "a second route loses just what it takes longer to run" (lake: Lake) {
  expect has_true_losses(lake)
}

test "so does one that has a very steep corner where the two ways come together" {
  expect has_true_losses(Lake { side: 19, relief: :sheer, seed: 91_497_868 })
}

// It's level, and the controls are in the middle of its sides, so the ways are far apart halfway.
test "the other way round a lake is a choice exactly when it loses up to a fifth" (seed: u32) {
  leg = Lake { side: 21, relief: :level, seed }.leg_from(each(10, 30))
  limit = 0.2 * leg.choices.seconds
  if leg.difference.is_near(limit, leg.tolerance) { return }  // Rounding decides a tie.
  expect (leg.choices.second is not none) == (leg.difference < limit)
}

fn matches_plain(terrain: Terrain, controls: [Cell]) -> Bool {
  plan(terrain, Course { controls }) == List.filled_by(controls.size - 1, i => {
    plain_legs.plan_leg(terrain, controls[i], controls[i + 1])
  })
}

test "legs are planned as they would be with times for the whole map" (recipe: Recipe) {
  expect matches_plain(recipe.terrain(), recipe.controls(6))
}

test "so are a sample's, whose sweeps stop well short of the map's edges" {
  terrain = sample.make_terrain(160, each(u16(1), 2))
  expect matches_plain(terrain, sample.make_course(terrain, 1).controls)
}

test "whatever the horizons, a leg is planned the same" (recipe: Recipe, outward: u8, inward: u8) {
  (terrain, from, to) = (recipe.terrain(), recipe.cell(0), recipe.cell(1))
  solver = Solver(terrain.crossing_times())
  step = (solver.arrival_times(from).at(to) + solver.crossings.slowest) / 100.0
  near_outward = solver.times_within(from, F32(Int(outward) + 1) * step, _ => F32.infinity())
  near_inward = solver.times_within(to, F32(Int(inward) + 1) * step, _ => F32.infinity())
  expect plan_leg(terrain, solver, near_outward, near_inward)
    == plain_legs.plan_leg(terrain, from, to)
}

test "the controls' sweeps may finish in any order" {
  recipe = Recipe { width: 6, height: 5, obstacles: :few, relief: :hilly, seed: 1 }
  controls = recipe.controls(each(2, 3, 20))
  simulate(only: [], () => { expect matches_plain(recipe.terrain(), controls) })
}
