import ./test_maps { Recipe }

test "a leg has a route exactly when a flood fill joins its controls" (recipe: Recipe, extra: u8) {
  terrain = recipe.terrain()
  controls = List.filled_by(2 + extra % 40, number => recipe.cell(number))
  for i, leg in plan(terrain, Course { controls }) {
    is_joined = test_maps.connected_to(terrain, controls[i]).at(controls[i + 1])
    expect (leg is :runnable(_)) == is_joined
  }
}
