import ./test_maps { Recipe }

test "a leg has a route exactly when a flood fill joins its controls" (recipe: Recipe, extra: u8) {
  terrain = recipe.terrain()
  controls = List.filled_by(2 + extra % 40, number => recipe.cell(number))
  for i, leg in plan(terrain, Course { controls }) {
    is_joined = test_maps.connected_to(terrain, controls[i]).at(controls[i + 1])
    expect (leg is :runnable(_)) == is_joined
  }
}

test "a second route never doubles back, and loses no more than a fifth" (recipe: Recipe) {
  controls = List.filled_by(20, number => recipe.cell(number))
  for leg in plan(recipe.terrain(), Course { controls }) {
    :runnable(choices) = leg else continue
    second = choices.second else continue
    expect second.route.cells.all(cell => second.route.cells.count(other => other == cell) == 1)
    expect 0.0 <= second.loss <= 0.2 * choices.seconds
  }
}
