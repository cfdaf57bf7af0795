import ./elevations
import ./plain_sweep
import ./sample
import ./terrain
import ./test_maps { Recipe }

fn matches_plain(crossing_times: Grid<F32>, source: Cell) -> Bool {
  Solver(crossing_times).arrival_times(source).to_grid().values.map(time => time.bits())
    == plain_sweep.arrival_times(crossing_times, source).values.map(time => time.bits())
}

test "the times are the plain version's, to the last bit" (recipe: Recipe) {
  expect matches_plain(recipe.terrain().crossing_times(), recipe.cell(0))
}

test "they match from each corner of maps that end at or beside a block's edge" {
  (width, height) = (each(1, 15, 16, 17, 32, 33), each(1, 2, 16, 17, 35))
  recipe = Recipe { width, height, obstacles: :absent, relief: :hilly, seed: 7 }
  source = Cell { x: each(0, width - 1), y: each(0, height - 1) }
  expect matches_plain(recipe.terrain().crossing_times(), source)
}

test "they match on a sample map, from each control" {
  terrain = sample.make_terrain(90, 2)
  for control in sample.make_course(terrain, 2).controls {
    expect matches_plain(terrain.crossing_times(), control)
  }
}

test "stopping at a horizon changes no time within it" (recipe: Recipe, shrinks: Bool) {
  crossing_times = recipe.terrain().crossing_times()
  plain = plain_sweep.arrival_times(crossing_times, recipe.cell(0))
  horizon = plain.at(recipe.cell(1))
  first_horizon = if shrinks { F32.infinity() } else { horizon }
  times = Solver(crossing_times).times_within(recipe.cell(0), first_horizon, _ => horizon)
  expect times.to_grid().values
    == plain.values.map(time => if time < horizon { time } else { F32.infinity() })
}

test "a cell has a time exactly when there's a way to it" (recipe: Recipe) {
  terrain = recipe.terrain()
  times = Solver(terrain.crossing_times()).arrival_times(recipe.cell(0))
  expect times.to_grid().values.map(time => time.is_finite())
    == test_maps.connected_to(terrain, recipe.cell(0)).values
}

test "a way with hundreds of hairpins is followed to its end" {
  // Each odd row is a wall, with a gap at the other end from the last one's.
  crossing_times = grid.filled_by(20, 601, cell => {
    gap = if cell.y % 4 == 1 { 19 } else { 0 }
    if cell.y % 2 == 0 or cell.x == gap { F32(1) } else { F32.infinity() }
  })

  times = Solver(crossing_times).arrival_times(Cell { x: 0, y: 0 })
  expect times.at(Cell { x: 19, y: 600 }) == 301 * 19 + 600
}

test "turning the map a quarter turn changes the times only by rounding" (recipe: Recipe) {
  upright = recipe.terrain()
  source = recipe.cell(0)
  turned = terrain.Terrain {
    cell_size: upright.cell_size,
    ground: quarter_turn(upright.ground),
    elevations: elevations.filled_by(recipe.height, recipe.width, cell => {
      upright.elevations.at(Cell { x: cell.y, y: recipe.height - 1 - cell.x })
    }),
  }

  expected = quarter_turn(Solver(upright.crossing_times()).arrival_times(source).to_grid())
  turned_source = Cell { x: recipe.height - 1 - source.y, y: source.x }
  for index, time in Solver(turned.crossing_times()).arrival_times(turned_source).to_grid().values {
    other = expected.values[index]
    expect time == other or time.is_near(other, 1e-5 * min(time, other))
  }
}

fn quarter_turn<T: Copy>(cells: Grid<T>) -> Grid<T> {
  grid.filled_by(cells.height, cells.width, cell => {
    cells.at(Cell { x: cell.y, y: cells.height - 1 - cell.x })
  })
}

test "an obstacle gets no time, however far apart its neighbors' times are" {
  // The southeast corner is beside both the source and the far end of a very slow way around.
  wall = F32.infinity()
  crossing_times = Grid<F32> {
    width: 4,
    height: 3,
    values: [1.0, 1e19, 1e19, 1e19, 1.0, wall, wall, 1e19, 1.0, 1.0, 1.0, wall],
  }

  source = Cell { x: 2, y: 2 }
  expect Solver(crossing_times).arrival_times(source).at(Cell { x: 3, y: 2 }) == F32.infinity()
  expect matches_plain(crossing_times, source)
}
