// Legs through grids of streets. A shortest way can be found by counting steps, so these tests know
// the right answer with no sweeps and no cuts.
import random
import ./course { Course }
import ./elevations { Elevation }
import ./grid { Cell, Grid }
import ./legs { Choices }
import ./plain_legs
import ./route { center_of }
import ./terrain { Ground, Terrain }

// Whether each column, or each row, is a street.
fn streets(blocks: [Int], width: Int) -> List<Bool> {
  street = List.filled(width, true)
  blocks.flat_map(size => street + List.filled(size, false)) + street
}

// `rise` is how high a ridge across the middle is, in meters.
fn town(columns: [Bool], rows: [Bool], rise: F32 = 0.0) -> Terrain {
  ground = grid.filled_by(columns.size, rows.size, cell => {
    if columns[cell.x] or rows[cell.y] { Ground.path } else { :cliff }
  })

  heights = elevations.filled_by(columns.size, rows.size, cell => {
    Elevation(rise * (3.0 * F32(cell.x * cell.y) / F32(columns.size * rows.size)).sin())
  })

  Terrain { cell_size: 5.0, ground, elevations: heights }
}

fn steps_from(terrain: Terrain, source: Cell) -> Map<Cell, Int> {
  var steps = Map.of_pairs([(source, 0)]), waiting = Deque<Cell>()
  waiting.push_back(source)
  while waiting.pop_front() is some(cell) {
    further = steps[cell] + 1
    for next in cell.neighbors() {
      if terrain.is_passable(next) and not steps.has(next) {
        steps[next] = further
        waiting.push_back(next)
      }
    }
  }

  steps
}

fn Choices.is_far(self, cell: Cell) -> Bool {
  spacing = max(0.1 * @fastest.length(), 2.0)
  @fastest.cells.all(on => center_of(on).distance_to(center_of(cell)) > spacing)
}

// The streets are level and one cell wide, so each step takes 1.25 s.
fn check_leg(terrain: Terrain, from: Cell, to: Cell) {
  :runnable(choices) = legs.plan(terrain, Course { controls: [from, to] })[0] else return
  (outward, inward) = (steps_from(terrain, from), steps_from(terrain, to))
  if outward.any((cell, steps) => steps + inward[cell] == outward[to] and choices.is_far(cell)) {
    second = choices.second else panic("an equally long way is missed")
    expect second.loss.is_near(0.0, 1e-4 * choices.seconds)
    expect second.route.cells.size <= choices.fastest.cells.size
  }

  if choices.second is some(second) { expect second.route.cells.any(cell => choices.is_far(cell)) }
}

fn far_corner(terrain: Terrain) -> Cell {
  Cell { x: terrain.ground.width - 1, y: terrain.ground.height - 1 }
}

const corner = Cell { x: 0, y: 0 }

fn uneven_town(edit rng: random.Rng) -> Terrain {
  [columns, rows] = List.filled_by(2, _ => {
    streets(List.filled_by(2 + rng.below(14), _ => 1 + rng.below(8)), 1)
  }) else panic("there are two")

  town(columns, rows)
}

fn any_street(terrain: Terrain, edit rng: random.Rng) -> Cell {
  loop {
    cell = Cell { x: rng.below(terrain.ground.width), y: rng.below(terrain.ground.height) }
    if terrain.is_passable(cell) { return cell }
  }
}

test "an equally long way that's far enough off is a choice, and loses nothing" (seed: u32) {
  var rng = random.new(seed)
  var terrain = uneven_town(edit rng)
  for _ in 0..rng.below(12) { terrain.ground.set(any_street(terrain, edit rng), :cliff) }

  check_leg(terrain, corner, far_corner(terrain))
  check_leg(terrain, any_street(terrain, edit rng), any_street(terrain, edit rng))
}

test "so it is however many even blocks there are, and however small" {
  lines = streets(List.filled(each(2, 7, 8, 13, 30), each(1, 2, 5)), 1)
  terrain = town(lines, lines)
  check_leg(terrain, corner, far_corner(terrain))
}

test "so is one through streets that are wider, or hilly, though it may lose a little" {
  (width, rise) = each((2, F32(0)), (3, F32(0)), (1, F32(12)), (2, F32(12)))
  lines = streets(List.filled(12, 9), width)
  terrain = town(lines, lines, rise)
  leg = legs.plan(terrain, Course { controls: [corner, far_corner(terrain)] })[0]
  :runnable(choices) = leg else panic("the streets join")
  second = choices.second else panic("an equally long way is missed")
  expect second.loss < 0.04 * choices.seconds
  expect second.route.cells.any(cell => choices.is_far(cell))
}

test "going a few small blocks out of one's way is just a wider bend" {
  lines = streets(List.filled(30, 2), 1)
  controls = [Cell { x: 0, y: 42 }, Cell { x: 90, y: each(42, 45, 48) }]
  expect legs.plan(town(lines, lines), Course { controls })[0]
    is :runnable(Choices { second: none, .. })
}

test "a leg through streets is planned as the plain planner plans it" (seed: u32) {
  var rng = random.new(seed)
  lines = streets(List.filled_by(8, _ => 1 + rng.below(5)), 1 + rng.below(2))
  terrain = town(lines, lines.reversed(), F32(rng.below(3)))
  (from, to) = (any_street(terrain, edit rng), far_corner(terrain))
  expect legs.plan(terrain, Course { controls: [from, to] })[0]
    == plain_legs.plan_leg(terrain, from, to)
}
