// What closures do to routes and times, on generated maps and courses.
import ./closures { Closure }
import ./course { Course }
import ./grid { Cell }
import ./legs { Leg }
import ./plain_closures
import ./plain_legs
import ./route { Point, Route, center_of }
import ./route_points
import ./terrain { Ground, Terrain }
import ./test_maps { Recipe }

const control_count = 12

fn plan(recipe: Recipe, terrain: Terrain) -> List<Leg> {
  legs.plan(terrain, Course { controls: recipe.controls(control_count) })
}

test "an open cell takes as long to cross as it did before" (recipe: Recipe) {
  (before, closures) = (recipe.terrain().crossing_times(), recipe.closures())
  expect recipe.closed_terrain().crossing_times()
    == grid.filled_by(recipe.width, recipe.height, cell => {
      if plain_closures.is_closed(closures, cell) { F32.infinity() } else { before.at(cell) }
    })
}

test "on a level map, closed cells are just like cliffs" (any_recipe: Recipe) {
  recipe = Recipe { ..any_recipe, relief: :level }
  (bare, closures) = (recipe.terrain(), recipe.closures())
  ground = grid.filled_by(recipe.width, recipe.height, cell => {
    if plain_closures.is_closed(closures, cell) { Ground.cliff } else { bare.ground.at(cell) }
  })

  expect plan(recipe, recipe.closed_terrain()) == plan(recipe, Terrain { ..bare, ground })
}

test "on any map, the legs are the plain planner's" (recipe: Recipe) {
  (terrain, controls) = (recipe.closed_terrain(), recipe.controls(control_count))
  for i, leg in plan(recipe, terrain) {
    expect leg == plain_legs.plan_leg(terrain, controls[i], controls[i + 1])
    expect (leg is :runnable(_)) == test_maps.connected_to(terrain, controls[i]).at(controls[i + 1])
  }
}

test "closing ground never makes a leg quicker" (recipe: Recipe) {
  before = plan(recipe, recipe.terrain())
  for i, leg in plan(recipe, recipe.closed_terrain()) {
    :runnable(closed) = leg else continue
    expect before[i] is :runnable(open) and closed.seconds >= (1.0 - 1e-5) * open.seconds
  }
}

// Which side of the line from `a` to `b` a point is on, or 0 if it's all but on the line.
fn side_of(a: Point, b: Point, point: Point) -> Int {
  area = (b.x - a.x) * (point.y - a.y) - (b.y - a.y) * (point.x - a.x)
  if area > 1e-9 { 1 } else if area < -1e-9 { -1 } else { 0 }
}

// Whether a line through these points crosses one of a closure's lines, or has a corner on it.
fn meets(points: [Point], closure: Closure) -> Bool {
  plain_closures.lines_of(closure).any(((from, to)) => {
    (a, b) = (center_of(from), center_of(to))
    List.filled_by(points.size - 1, i => (points[i], points[i + 1])).any(((c, d)) => {
      side_of(a, b, c) != side_of(a, b, d) and side_of(c, d, a) != side_of(c, d, b)
    })
  })
}

// A route may graze a barrier at a cell's corner, so this follows it by the middles of its cells.
fn crosses(route: Route, closure: Closure) -> Bool { meets(route.cells.map(center_of), closure) }

test "with no passage, no route crosses a barrier or an outline, at any slant" (recipe: Recipe) {
  closures = recipe.closures().filter(closure => closure.kind is not :passage)
  for leg in plan(recipe, recipe.terrain().with_closures(closures)) {
    :runnable(choices) = leg else continue
    expect not closures.any(closure => crosses(choices.fastest, closure))
    second = choices.second else continue
    expect not closures.any(closure => crosses(second.route, closure))
  }
}

test "with no passage, no list of points leads across a barrier or an outline" (recipe: Recipe) {
  closures = recipe.closures().filter(closure => closure.kind is not :passage)
  terrain = recipe.terrain().with_closures(closures)
  for leg in plan(recipe, terrain) {
    :runnable(choices) = leg else continue
    for route in [choices.fastest, choices.second?.route else choices.fastest] {
      line = route_points.along(terrain, route.cells).map(center_of)
      expect not closures.any(closure => meets(line, closure))
    }
  }
}
