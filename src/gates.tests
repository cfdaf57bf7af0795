import ./plain_gates
import ./test_maps { Recipe, all_cells }

test "the gates are the plain version's" (recipe: Recipe, passages: u32) {
  more = test_maps.make_closures(recipe.width, recipe.height, passages)
  list = recipe.closures() + more.map(closure => Closure { ..closure, kind: :passage })
  (terrain, reach) = (recipe.terrain().with_closures(list), each(1, 5))
  gates = find(terrain, list, reach)
  (open, shown) = plain_gates.find(terrain, list.filter(own => own.kind is not :passage), reach)
  for cell in all_cells(recipe.width, recipe.height) {
    expect gates.open.has(cell) == open.has(cell) and gates.unbroken.has(cell) == shown.has(cell)
  }
}
