import ./sample
import ./test_maps { Recipe }

test "the vector version stores just what the plain one does" (recipe: Recipe) {
  expect of_terrain(recipe.terrain()) == of_grid(recipe.terrain().crossing_times())
}

test "it does so with closures" (recipe: Recipe) {
  expect of_terrain(recipe.closed_terrain()) == of_grid(recipe.closed_terrain().crossing_times())
}

test "it does so on maps that take several jobs" {
  large = sample.make_terrain(each(81, 82, 97, 98, 114, 260), 1)
  expect of_terrain(large) == of_grid(large.crossing_times())
}
