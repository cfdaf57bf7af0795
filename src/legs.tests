import random
import ./elevations { Elevation }
import ./plain_legs
import ./sample
import ./terrain { Ground }
import ./test_maps { Recipe, Relief }

test "a leg has a route exactly when a flood fill joins its controls" (recipe: Recipe, extra: u8) {
  terrain = recipe.terrain()
  controls = List.filled_by(2 + extra % 40, number => recipe.cell(number))
  for i, leg in plan(terrain, Course { controls }) {
    is_joined = test_maps.connected_to(terrain, controls[i]).at(controls[i + 1])
    expect (leg is :runnable(_)) == is_joined
  }
}

test "a second route never doubles back, and loses no more than a fifth" (recipe: Recipe) {
  controls = List.filled_by(20, number => recipe.cell(number))
  for leg in plan(recipe.terrain(), Course { controls }) {
    :runnable(choices) = leg else continue
    second = choices.second else continue
    expect second.route.cells.all(cell => second.route.cells.count(other => other == cell) == 1)
    expect 0.0 <= second.loss <= 0.2 * choices.seconds
  }
}

// A square lake with a shore one cell wide. There are just two ways between any two cells of the
// shore, and each can be timed by adding up its cells, with no sweeps.
data Lake { side: LakeSide, relief: Relief, seed: u32 }
type LakeSide = Int where 15 <= it <= 25

// Clockwise from the northwest corner.
fn Lake.shore(self) -> List<Cell> {
  last = @side - 1
  List.filled_by(last, i => Cell { x: i, y: 0 })
    + List.filled_by(last, i => Cell { x: last, y: i })
    + List.filled_by(last, i => Cell { x: last - i, y: last })
    + List.filled_by(last, i => Cell { x: 0, y: last - i })
}

fn Lake.terrain(self) -> Terrain {
  var rng = random.new(@seed)
  (shore, kinds) = (@shore(), Ground.all.filter(kind => kind.is_passable()))
  ground = grid.filled_by(@side, @side, cell => {
    if shore.has(cell) { rng.choice(kinds) else panic("no ground") } else { Ground.water }
  })

  heights = elevations.filled_by(@side, @side, _ => {
    Elevation(if rng.below(8) == 0 { F32(rng.below(@relief.meters + 1)) } else { 0.0 })
  })

  Terrain { cell_size: @relief.cell_size, ground, elevations: heights }
}

// Plans the leg from the shore's cell number `start` to the one across the lake. Also returns how
// much longer the slower way round takes than the quicker.
fn Lake.cross_from(self, start: Int) -> (Choices, F64) {
  (terrain, shore) = (@terrain(), @shore())
  (crossing_times, half) = (terrain.crossing_times(), shore.size / 2)
  ways = [1, -1].map(turn => {
    List.filled_by(half, i => shore[(start + turn * (i + 1)).floor_mod(shore.size)])
  })

  times = ways.map(way => way.sum(cell => F64(crossing_times.at(cell))))
  course = Course { controls: [shore[start % shore.size], ways[0][half - 1]] }
  :runnable(choices) = plan(terrain, course)[0] else panic("the shore is passable")
  (choices, (times[0] - times[1]).abs())
}

// The tolerance is for rounding, since the sweeps add up F32s.
test "a second route loses just what it takes longer to run" (lake: Lake) {
  for start in 0..lake.side {
    (choices, difference) = lake.cross_from(start)
    second = choices.second else continue
    expect second.loss.is_near(difference, 1e-4 * choices.seconds)
  }
}

// It's level, and the controls are in the middle of its sides, so the ways are far apart halfway.
test "the other way round a lake is a choice exactly when it loses up to a fifth" (seed: u32) {
  (choices, difference) = Lake { side: 21, relief: :level, seed }.cross_from(each(10, 30))
  limit = 0.2 * choices.seconds
  if difference.is_near(limit, 1e-4 * choices.seconds) { return }  // Rounding decides a tie.
  expect (choices.second is not none) == (difference < limit)
}

fn matches_plain(terrain: Terrain, controls: [Cell]) -> Bool {
  plan(terrain, Course { controls }) == List.filled_by(controls.size - 1, i => {
    plain_legs.plan_leg(terrain, controls[i], controls[i + 1])
  })
}

test "legs are planned as they would be with times for the whole map" (recipe: Recipe) {
  expect matches_plain(recipe.terrain(), List.filled_by(6, number => recipe.cell(number)))
}

test "so are a sample's, whose sweeps stop well short of the map's edges" {
  terrain = sample.make_terrain(160, each(u16(1), 2))
  expect matches_plain(terrain, sample.make_course(terrain, 1).controls)
}

test "whatever the horizons, a leg is planned the same" (recipe: Recipe, outward: u8, inward: u8) {
  (terrain, from, to) = (recipe.terrain(), recipe.cell(0), recipe.cell(1))
  solver = Solver(terrain.crossing_times())
  step = (solver.arrival_times(from).at(to) + solver.crossings.slowest) / 100.0
  near_outward = solver.times_within(from, F32(Int(outward) + 1) * step, _ => F32.infinity())
  near_inward = solver.times_within(to, F32(Int(inward) + 1) * step, _ => F32.infinity())
  expect plan_leg(terrain, solver, near_outward, near_inward)
    == plain_legs.plan_leg(terrain, from, to)
}

test "the controls' sweeps may finish in any order" {
  recipe = Recipe { width: 6, height: 5, obstacles: :few, relief: :hilly, seed: 1 }
  controls = List.filled_by(each(2, 3, 20), number => recipe.cell(number))
  simulate(only: [], () => { expect matches_plain(recipe.terrain(), controls) })
}
