import random
import ./leg_ends { likely_horizon }
import ./sweep { Solver }
import ./terrain { Ground }
import ./test_maps { Recipe, all_cells, level_ground }

// Its forest takes 1 s a cell.
fn level_map(width: Size, height: Size, ground: fn(Cell) -> Ground) -> Terrain {
  level_ground(3.0, grid.filled_by(width, height, ground))
}

// The second route from west to east along row 30 of a level map.
fn second_on(ground: fn(Cell) -> Ground) -> Alternative? {
  second_between(level_map(81, 61, ground), Cell { x: 0, y: 30 }, Cell { x: 80, y: 30 })
}

fn second_between(terrain: Terrain, from: Cell, to: Cell) -> Alternative? {
  solver = Solver(terrain.crossing_times())
  (outward, inward) = (solver.arrival_times(from), solver.arrival_times(to))
  ends = Ends { from, to, outward, inward, crossings: solver.crossings }
  find(terrain, ends, route.trace_route(terrain, outward, from, to))
}

// A wall across the middle of the leg, which reaches this many rows to each side of it.
fn wall(cell: Cell, north: Int, south: Int) -> Ground {
  if cell.x == 40 and 30 - north <= cell.y <= 30 + south { :cliff } else { :forest }
}

test "even ground offers no choice" { expect second_on(_ => :forest) is none }

test "nor does it on any bearing, however short the leg or near the map's edge" (recipe: Recipe) {
  ground = each(Ground.marsh, :path)
  terrain = level_map(recipe.width, recipe.height, _ => ground)
  for number in 0..8 {
    expect second_between(terrain, recipe.cell(number), recipe.cell(number + 1)) is none
  }
}

test "the two ways around a wall are a choice, and the loss is their difference" {
  found = second_on(cell => wall(cell, 9, 14)) else panic("no second route")
  expect found.route.cells.has(Cell { x: 40, y: 45 })
  expect found.loss.is_near(2.0 * (F64(40).hypot(15.0) - F64(40).hypot(10.0)), 1.0)
  expect found.route.points.size == found.route.cells.size + 1
}

test "two equal ways are a choice with no loss" {
  expect second_on(cell => wall(cell, 12, 12))?.loss == 0.0
}

test "the two sides of a boulder are no choice" {
  expect second_on(cell => wall(cell, 1, 1)) is none
}

test "the far side of a boulder that's off the line is just a wider bend" {
  (x, y) = (5 + 10 * each(0..8), each(39, 41, 45))
  expect second_on(cell => {
    if (cell.x - x).abs() <= 1 and (cell.y - y).abs() <= 1 { :cliff } else { :forest }
  }) is none
}

test "so is a swerve round a lone boulder anywhere, even by the map's edge" (seed: u32) {
  var rng = random.new(seed)
  (x, y, width, height) = (rng.below(45), rng.below(12), 1 + rng.below(4), 1 + rng.below(2))
  ground = each(Ground.forest, :path)
  terrain = level_map(45, 12, cell => {
    if x <= cell.x < x + width and y <= cell.y < y + height { :cliff } else { ground }
  })

  (from, to) = (Cell { x: 0, y: rng.below(12) }, Cell { x: 44, y: rng.below(12) })
  if terrain.is_passable(from) and terrain.is_passable(to) {
    expect second_between(terrain, from, to) is none
  }
}

test "an alley is a choice, though only a thin wall parts it from the better way" {
  found = second_on(cell => {
    if cell.y > 40 or (cell.y == 39 and 20 <= cell.x <= 60) { :cliff } else { :forest }
  }) else panic("no second route")

  expect found.route.cells.has(Cell { x: 40, y: 40 })
}

test "of two choices, the one that loses less is reported, whichever comes first" {
  (better, worse) = each((8, 40), (72, 40), (40, 8), (40, 72))
  found = second_on(cell => {
    (along, aside) = (min((cell.x - better).abs(), (cell.x - worse).abs()), (cell.y - 30).abs())
    if cell.y == 45 and cell.x == better { return :marsh }
    if cell.y == 45 and cell.x == worse { return :thicket }
    is_street = if along < 4 {
      aside == 15
    } else {
      aside <= if along == 4 { 15 } else { 0 }
    }

    if is_street { :forest } else { :cliff }
  })

  expect found?.loss == 1.0
}

test "a way that's much slower is no choice" { expect second_on(cell => wall(cell, 2, 29)) is none }

test "a path that loops around is a choice, beside the straight way through the forest" {
  found = second_on(cell => {
    if cell.y == 15 or (cell.x is 0 | 80 and 15 <= cell.y <= 30) { :path } else { :forest }
  }) else panic("no second route")

  // The path is the quicker, since a runner can cut its corners.
  expect found.route.cells.all(cell => cell.y == 30)
}

test "a dead end is no choice" {
  x = each(16, 28, 39, 40, 41)
  expect second_on(cell => if cell.y == 30 or cell.x == x { :field } else { :water }) is none
}

// A street three cells wide that splits round a block, which is 9 cells long and 21 wide. The
// rest of it is overgrown, so the block takes a small share of the time.
fn wide_street(cell: Cell, middle: Int) -> Ground {
  (along, aside) = ((cell.x - middle).abs(), (cell.y - 30).abs())
  is_street = if along <= 4 {
    10 < aside <= 13
  } else {
    aside <= if along <= 7 { 13 } else { 1 }
  }

  if not is_street { :cliff } else if along <= 7 { :path } else { :thicket }
}

test "the two sides of a block are a choice wherever it is along a wide street" {
  middle = 7 + 3 * each(0..=22)
  expect second_on(cell => wide_street(cell, middle))?.loss == 0.0
}

test "the two ways around a wall are a choice wherever it is on open ground" {
  x = 3 + 2 * each(0..=37)
  found = second_on(cell => {
    if cell.x == x and (cell.y - 30).abs() <= 4 { :cliff } else { :forest }
  })

  expect found?.loss == 0.0
}

test "following a cut only finds a better cell where the flood does" (recipe: Recipe, wider: u8) {
  (terrain, from, to) = (recipe.terrain(), recipe.cell(0), recipe.cell(1))
  solver = Solver.on(terrain)
  (outward, inward) = (solver.arrival_times(from), solver.arrival_times(to))
  ends = Ends { from, to, outward, inward, crossings: solver.crossings }
  for cell in all_cells(recipe.width, recipe.height) {
    if ends.lead_at(cell) is none { continue }

    search = BendSearch(ends, cell, min_spacing + F64(wider) / 50.0)
    if search.follow_cut(ends) { expect search.flood(ends) }
  }
}

// The waypoints, and whether each is a wider bend.
fn verdicts(terrain: Terrain, ends: Ends, fastest: Route) -> (Waypoints, List<Bool>) {
  found = Search { ..Search(terrain, ends, fastest), spacing: min_spacing }.waypoints()
  are_bends = (found.far + found.on_paths).map(own => is_wider_bend(ends, own.cell, min_spacing))
  (found, are_bends)
}

// Brings in one horizon, or both, by small steps. Returns how many of the tries were far enough.
fn compare_cuts(terrain: Terrain, from: Cell, to: Cell) -> Int {
  solver = Solver.on(terrain)
  (outward, inward) = (solver.arrival_times(from), solver.arrival_times(to))
  (seconds, crossings) = (outward.at(to), solver.crossings)
  if from == to or not seconds.is_finite() { return 0 }

  fastest = route.trace_route(terrain, outward, from, to)
  expected = verdicts(terrain, Ends { from, to, outward, inward, crossings }, fastest)
  var accepted = 0
  for percent in reverse 0..=130 by 2 {
    horizon = F32(percent) / 100.0 * likely_horizon(seconds, crossings.slowest)
    near_outward = solver.times_within(from, horizon, _ => horizon)
    near_inward = solver.times_within(to, horizon, _ => horizon)
    before = accepted
    for ends in [
      Ends { from, to, outward: near_outward, inward, crossings },
      Ends { from, to, outward, inward: near_inward, crossings },
      Ends { from, to, outward: near_outward, inward: near_inward, crossings },
    ] {
      found = verdicts(terrain, ends, fastest) catch _ { continue }
      expect found == expected
      accepted += 1
    }

    if accepted == before { break }
  }

  accepted
}

test "horizons that are accepted change no waypoint of any cut" (recipe: Recipe) {
  _ = compare_cuts(recipe.terrain(), recipe.cell(0), recipe.cell(1))
}

// There, each step takes as long as the slowest, so the horizons have the least to spare.
test "nor do they on even ground, on any bearing" {
  to = Cell { x: 20 + each(1, 4, 13, 25), y: 20 + each(0, 1, 7, 25) }
  expect compare_cuts(level_map(60, 60, _ => :forest), Cell { x: 20, y: 20 }, to) > 0
}

test "neighbors' times differ by no more than the slowest crossing" (recipe: Recipe) {
  terrain = recipe.terrain()
  solver = Solver.on(terrain)
  times = solver.arrival_times(recipe.cell(0))
  for cell in all_cells(recipe.width, recipe.height) {
    latest = 1.000_001 * (F64(times.at(cell)) + solver.crossings.slowest)
    expect cell.neighbors()
      .all(other => not terrain.is_passable(other) or F64(times.at(other)) <= latest)
  }
}
