import ./grid { Cell }
import ./plain_closures
import ./plain_sweep
import ./route
import ./test_maps { Recipe }

// Follows the rule's own words, with flood fills and the plain sweeps.
fn plain_note(recipe: Recipe, from: Cell, to: Cell) -> Note? {
  (bare, closed) = (recipe.terrain(), recipe.closed_terrain())
  if test_maps.connected_to(closed, from).at(to) {
    fair = plain_sweep.arrival_times(closed.crossing_times(), from).at(to)
    cheating = plain_sweep.arrival_times(bare.crossing_times(), from).at(to)
    saving = F64(fair) - F64(cheating)
    return if saving >= 4.5 { :saves(saving.round()) } else { none }
  }

  if not bare.ground.at(to).is_passable() { return :ends_on_impassable }
  if not bare.ground.at(from).is_passable() { return :starts_on_impassable }
  if not test_maps.connected_to(bare, from).at(to) { return :cut_off }
  if plain_closures.is_closed(recipe.closures(), to) { return :ends_on_closed }
  if plain_closures.is_closed(recipe.closures(), from) { return :starts_on_closed }
  :closed_off
}

test "each leg gets the note that the rule gives it" (recipe: Recipe) {
  (terrain, controls) = (recipe.closed_terrain(), recipe.controls(6))
  course = Course { controls, closures: recipe.closures() }
  expect on_legs(terrain, course, legs.plan(terrain, course))
    == List.filled_by(5, i => plain_note(recipe, controls[i], controls[i + 1]))
}

fn leg_of(seconds: F64) -> Leg {
  :runnable(legs.Choices { fastest: route.Route { cells: [], points: [] }, seconds, second: none })
}

test "a saving is rounded once, and then has to come to five seconds" {
  expect note_on(leg_of(14.5), leg_of(10.0)) == :saves(5.0)
  expect note_on(leg_of(14.6), leg_of(10.4)) is none
  expect note_on(leg_of(15.4), leg_of(9.6)) == :saves(6.0)
  expect note_on(leg_of(10.0), leg_of(10.000_001)) is none
}
