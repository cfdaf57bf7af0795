// Legs that have just two ways. Each way can be timed by adding up its cells, so these tests know
// the right answer with no sweeps and no cuts.
import random
import ./course { Course }
import ./elevations { Elevation }
import ./grid { Cell, Grid }
import ./legs { Choices }
import ./route { center_of }
import ./terrain { Ground, Terrain }

// A street one cell wide runs round a block, and side streets lead off it. A leg runs from the end
// of one side street to the end of another, and the rest are dead ends.
data Town { half_width: HalfSide, half_height: HalfSide, is_hilly: Bool, seed: u32 }
type HalfSide = Int where 1 <= it <= 6

const max_street_length = 12

// Clockwise from the northwest corner.
fn Town.ring(self) -> List<Cell> {
  (width, height) = (2 * @half_width, 2 * @half_height)
  cells = List.filled_by(width, i => (i, 0))
    + List.filled_by(height, i => (width, i))
    + List.filled_by(width, i => (width - i, height))
    + List.filled_by(height, i => (0, height - i))
  cells.map(((x, y)) => Cell { x: x + max_street_length, y: y + max_street_length })
}

// Its first cell is the ring's cell number `junction`. With no more than that, its control is on
// the ring, as on a lake's shore.
data Street { junction: Int, cells: List<Cell> }

// They leave from every other cell at most, so no two touch.
fn side_streets(ring: [Cell], edit rng: random.Rng) -> List<Street> {
  var junctions = List.filled_by(ring.size / 2, i => 2 * i)
  rng.shuffle(edit junctions)
  junctions[..4].map(junction => {
    (first, next) = (ring[junction], ring[junction + 1])
    length = rng.below(max_street_length + 1)
    cells = List.filled_by(length + 1, i => {
      Cell { x: first.x + i * (next.y - first.y), y: first.y - i * (next.x - first.x) }
    })

    Street { junction, cells }
  })
}

// A side street may be all thicket, so that the ring takes a small share of a leg's time.
fn Town.terrain(self, streets: [Street], edit rng: random.Rng) -> Terrain {
  width = 2 * (@half_width + max_street_length) + 1
  height = 2 * (@half_height + max_street_length) + 1
  kinds = Ground.all.filter(kind => kind.is_passable())
  var ground = grid.filled_by(width, height, _ => Ground.cliff)
  for street in streets {
    kind = kinds[rng.below(kinds.size)]
    for cell in street.cells { ground.set(cell, kind) }
  }

  for cell in @ring() {
    ground.set(cell, if rng.below(4) == 0 { kinds[rng.below(kinds.size)] } else { :path })
  }

  heights = elevations.filled_by(width, height, _ => {
    Elevation(if @is_hilly and rng.below(16) == 0 { F32(rng.below(20)) } else { 0.0 })
  })

  Terrain { cell_size: 5.0, ground, elevations: heights }
}

// The ring's cells from one junction to another, with both. `turn` is 1 for clockwise, or -1.
fn way_round(ring: [Cell], from: Int, to: Int, turn: Int) -> List<Cell> {
  steps = (turn * (to - from)).floor_mod(ring.size)
  List.filled_by(steps + 1, i => ring[(from + turn * i).floor_mod(ring.size)])
}

fn check_leg(
  choices: Choices,
  crossing_times: Grid<F32>,
  ring: [Cell],
  first: Street,
  last: Street,
) {
  ways = [1, -1]
    .map(turn => way_round(ring, first.junction, last.junction, turn))
    .sorted_by(way => not choices.fastest.cells.has(way[1]))
  [quicker, slower] = ways.map(way => way.map(cell => F64(crossing_times.at(cell)))) else {
    panic("there are two ways")
  }

  // In a near tie, the sweeps come to the last junction from both ways, and either may be traced.
  expect quicker.sum() - slower.sum() < quicker[quicker.size - 1]
  loss = max(slower.sum() - quicker.sum(), 0.0)
  spacing = max(0.1 * choices.fastest.length(), 2.0)

  // How many seconds the slower way has to spare, as a choice. It needs a cell that's far enough
  // off, and that isn't quicker to get to, or to leave, by way of the wrong junction.
  var margin = -F64.infinity()
  for i, cell in ways[1] {
    if choices.fastest.cells.all(on => center_of(on).distance_to(center_of(cell)) > spacing) {
      (before, after) = (slower[..i].sum(), slower[i + 1..].sum())
      getting_there = quicker.sum() - slower[slower.size - 1] + after - before
      leaving = quicker.sum() - slower[0] + before - after
      margin = max(margin, min(min(getting_there, leaving), 0.2 * choices.seconds - loss))
    }
  }

  rounding = 1e-5 * choices.seconds
  match choices.second {
    none => { expect margin < rounding }
    some(second) => {
      expect margin > -rounding
      expect second.loss.is_near(loss, rounding)
      expect second.route.cells == first.cells[1..].reversed() + ways[1] + last.cells[1..]
    }
  }
}

fn check_town(town: Town) {
  var rng = random.new(town.seed)
  ring = town.ring()
  streets = side_streets(ring, edit rng)
  terrain = town.terrain(streets, edit rng)
  crossing_times = terrain.crossing_times()

  // This has a leg from each street to each of the others.
  visits = [0, 1, 2, 3, 0, 2, 1, 3, 2, 0, 3, 1, 0].map(number => copy streets[number])
  controls = visits.map(street => street.cells[street.cells.size - 1])
  for i, leg in legs.plan(terrain, Course { controls }) {
    :runnable(choices) = leg else panic("the streets join")
    check_leg(choices, crossing_times, ring, visits[i], visits[i + 1])
  }
}

test "the slower way is reported exactly when it's a choice, with its true loss" (town: Town) {
  check_town(town)
}

test "so it is round a block of each shape" {
  (half_width, half_height) = (each(1..=6), each(1..=6))
  seed = u32(10 * half_width + half_height)
  check_town(Town { half_width, half_height, is_hilly: each(false, true), seed })
}

test "so it is where the two ways come together in a very steep cell" {
  check_town(Town { half_width: 3, half_height: 3, is_hilly: true, seed: 2_980_167_946 })
}
