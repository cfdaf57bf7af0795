import ./plain_legs
import ./sample
import ./test_maps { Recipe }

test "a leg has a route exactly when a flood fill joins its controls" (recipe: Recipe, extra: u8) {
  terrain = recipe.terrain()
  controls = List.filled_by(2 + extra % 40, number => recipe.cell(number))
  for i, leg in plan(terrain, Course { controls }) {
    is_joined = test_maps.connected_to(terrain, controls[i]).at(controls[i + 1])
    expect (leg is :runnable(_)) == is_joined
  }
}

test "a second route never doubles back, and loses no more than a fifth" (recipe: Recipe) {
  controls = List.filled_by(20, number => recipe.cell(number))
  for leg in plan(recipe.terrain(), Course { controls }) {
    :runnable(choices) = leg else continue
    second = choices.second else continue
    expect second.route.cells.all(cell => second.route.cells.count(other => other == cell) == 1)
    expect 0.0 <= second.loss <= 0.2 * choices.seconds
  }
}

fn matches_plain(terrain: Terrain, controls: [Cell]) -> Bool {
  plan(terrain, Course { controls }) == List.filled_by(controls.size - 1, i => {
    plain_legs.plan_leg(terrain, controls[i], controls[i + 1])
  })
}

test "legs are planned as they would be with times for the whole map" (recipe: Recipe) {
  expect matches_plain(recipe.terrain(), List.filled_by(6, number => recipe.cell(number)))
}

test "so are a sample's, whose sweeps stop well short of the map's edges" {
  terrain = sample.make_terrain(160, each(u16(1), 2))
  expect matches_plain(terrain, sample.make_course(terrain, 1).controls)
}

test "whatever the horizons, a leg is planned the same" (recipe: Recipe, outward: u8, inward: u8) {
  (terrain, from, to) = (recipe.terrain(), recipe.cell(0), recipe.cell(1))
  solver = Solver(terrain.crossing_times())
  step = (solver.arrival_times(from).at(to) + solver.crossings.slowest) / 100.0
  near_outward = solver.times_within(from, F32(Int(outward) + 1) * step, _ => F32.infinity())
  near_inward = solver.times_within(to, F32(Int(inward) + 1) * step, _ => F32.infinity())
  expect plan_leg(terrain, solver, near_outward, near_inward)
    == plain_legs.plan_leg(terrain, from, to)
}

test "the controls' sweeps may finish in any order" {
  recipe = Recipe { width: 6, height: 5, obstacles: :few, relief: :hilly, seed: 1 }
  controls = List.filled_by(each(2, 3, 20), number => recipe.cell(number))
  simulate(only: [], () => { expect matches_plain(recipe.terrain(), controls) })
}
