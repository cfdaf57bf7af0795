import ./sample
import ./sweep { Solver }
import ./test_maps { Recipe, level, level_forest }

fn route_on(terrain: Terrain, from: Cell, to: Cell) -> Route {
  trace_route(terrain, Solver(terrain.crossing_times()).arrival_times(from), from, to)
}

test "a route goes around a marsh if that's quicker, and through it if not" {
  (from, to) = (Cell { x: 0, y: 0 }, Cell { x: 6, y: 0 })
  expect route_on(level([".,,,,,.", "......."]), from, to).cells.has(Cell { x: 3, y: 1 })
  expect route_on(level(["...,...", ".~~~~~.", "......."]), from, to).length() == 6.0
}

test "a route to the same cell has no length" {
  route = route_on(level([".."]), Cell { x: 1, y: 0 }, Cell { x: 1, y: 0 })
  expect route.cells == [Cell { x: 1, y: 0 }] and route.length() == 0.0
}

test "on even ground, a route is nearly straight on any bearing" {
  from = Cell { x: 30, y: 30 }
  to = Cell { x: each(0, 18, 30, 37, 60), y: each(0, 60) }
  route = route_on(level_forest(3.0, 61, 61), from, to)
  expect route.length() <= 1.02 * center_of(from).distance_to(center_of(to))
}

fn is_inside(point: Point, cell: Cell) -> Bool {
  center = center_of(cell)
  max((point.x - center.x).abs(), (point.y - center.y).abs()) <= 0.5
}

test "each cell with a time has a route, whose line stays in the route's cells" (recipe: Recipe) {
  (terrain, from) = (recipe.terrain(), recipe.cell(0))
  times = Solver(terrain.crossing_times()).arrival_times(from)
  for number in 1..20 {
    to = recipe.cell(number)
    if not times.at(to).is_finite() { continue }

    route = trace_route(terrain, times, from, to)
    expect route.points.size == route.cells.size + 1
    expect route.points.first() == center_of(from) and route.points.last() == center_of(to)
    for i, cell in route.cells {
      expect is_inside(route.points[i], cell) and is_inside(route.points[i + 1], cell)
    }
  }
}

test "running the line that's traced takes about the time that's reported" {
  terrain = sample.make_terrain(300, 1)
  crossing_times = terrain.crossing_times()
  controls = sample.make_course(terrain, 1).controls
  times = Solver(crossing_times).arrival_times(controls[0])
  for to in controls[1..] {
    route = trace_route(terrain, times, controls[0], to)
    var seconds = 0.0
    for i, cell in route.cells {
      seconds += route.points[i].distance_to(route.points[i + 1]) * crossing_times.at(cell)
    }

    // A first-order rule overestimates, most of all along a narrow, slanting path. On cells a fifth
    // as wide, each of these times comes out within 2% of the traced line's.
    expect 0.94 <= seconds / times.at(to) <= 1.01
  }
}
