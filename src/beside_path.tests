// Legs on level ground of one kind, beside a straight path. Geometry gives both ways and their
// times, so these tests know the right answer with no sweeps and no cuts.
import random
import ./course { Course }
import ./grid { Cell }
import ./legs { Choices }
import ./plain_legs
import ./route { Point, Route, center_of }
import ./terrain { Ground, Terrain }
import ./test_maps { level_ground }

// The controls are `span` cells apart along the path, and these many cells from its near side.
data Layout { open: Ground, side: Side, path_width: Size, from_offset: Int, to_offset: Int }
type Side = north | south | west | east

const open_ground: [Ground; 4] = [:field, :forest, :marsh, :thicket]
const span = 100
const max_offset = 45

// Turns a place that's measured along the path and away from it into one on the map.
fn Layout.place(self, along: F64, away: F64) -> Point {
  (forward, near) = (along + 0.5, away + F64(@path_width) - 0.5)
  far = F64(max_offset + @path_width) - near
  match @side {
    :north => Point { x: forward, y: near }
    :south => Point { x: forward, y: far }
    :west => Point { x: near, y: forward }
    :east => Point { x: far, y: forward }
  }
}

fn Layout.cell(self, along: Int, away: Int) -> Cell {
  point = @place(F64(along), F64(away))
  Cell { x: point.x.to_int_clamped(0, span), y: point.y.to_int_clamped(0, span) }
}

fn Layout.plan(self) -> Choices {
  (long, short) = (span + 1, max_offset + @path_width)
  (width, height) = if @side is :north | :south { (long, short) } else { (short, long) }
  var ground = grid.filled_by(width, height, _ => Ground.path)
  for along in 0..=span {
    for away in 1..=max_offset { ground.set(@cell(along, away), @open) }
  }

  terrain = level_ground(10.0, ground)
  controls = [@cell(0, @from_offset), @cell(span, @to_offset)]
  :runnable(choices) = legs.plan(terrain, Course { controls })[0] else panic("it's all passable")
  choices
}

// How far the farthest place on a line is from a route.
fn distance_from(way: Route, line: [Point]) -> F64 {
  var farthest = 0.0
  for i in 1..line.size {
    (a, b) = (line[i - 1], line[i])
    for step in 0..=20 {
      share = F64(step) / 20.0
      point = Point { x: a.x + share * (b.x - a.x), y: a.y + share * (b.y - a.y) }
      nearest = way.cells.map(cell => center_of(cell).distance_to(point)).min() else 0.0
      farthest = max(farthest, nearest)
    }
  }

  farthest
}

// In cells. Traced routes round their corners, and the sweeps' times are a little long.
const distance_error = 2.0
const time_error = 2.0

fn check(layout: Layout) {
  (from, to) = (F64(layout.from_offset), F64(layout.to_offset))
  (start, end) = (layout.place(0.0, from), layout.place(F64(span), to))

  // The way by the path joins it and leaves it at the angle that Snell's law gives. Times are in
  // units of one cell of the open ground.
  sine = F64(layout.open.speed) / F64(Ground.path.speed)
  cosine = (1.0 - sine * sine).sqrt()
  (joins, leaves) = (from * sine / cosine, F64(span) - to * sine / cosine)
  (straight, by_path) = (start.distance_to(end), F64(span) * sine + (from + to) * cosine)
  (loss, limit) = ((straight - by_path).abs(), 0.2 * min(straight, by_path))

  choices = layout.plan()
  spacing = 0.1 * choices.fastest.length()
  ways: List<List<Point>> = [
    [start, end],
    [start, layout.place(joins, 0.0), layout.place(leaves, 0.0), end],
  ]
  slower = ways.max_by(way => distance_from(choices.fastest, way)) else panic("there are two")
  apart = distance_from(choices.fastest, slower)

  // Where there's no stretch to run on the path, going to touch it is just a wider bend.
  if leaves < joins or loss > limit + time_error or apart < spacing - distance_error {
    expect choices.second is none
  } else if leaves - joins >= 0.2 * straight
      and loss < limit - time_error
      and apart > spacing + distance_error {
    second = choices.second else panic("the slower way is missed")
    expect (second.loss * layout.open.speed / 10.0).is_near(loss, time_error)
    expect distance_from(second.route, slower) < spacing / 2.0
  }
}

test "the slower of straight and by the path is reported when it's a choice" (seed: u32) {
  var rng = random.new(seed)
  check(Layout {
    open: open_ground[rng.below(open_ground.size)],
    side: Side.all[rng.below(Side.all.size)],
    path_width: 1 + rng.below(3),
    from_offset: rng.below(max_offset + 1),
    to_offset: rng.below(max_offset + 1),
  })
}

test "so it is at each distance from the path, on each kind of ground" {
  open = each(open_ground)
  offset = 3 * each(1..=15)
  check(Layout { open, side: :north, path_width: 1, from_offset: offset, to_offset: offset })
}

// Then the straight way isn't the best route through any of its cells.
test "so it is where a control is on the path, or very near it" {
  (from_offset, to_offset) = each((0, 45), (1, 40), (36, 2))
  check(Layout { open: :forest, side: :west, path_width: 2, from_offset, to_offset })
}

// A path that's `width` cells wide in each column, and falls to the east by `fall` rows in 4
// columns.
fn beside_slanting_path(open: Ground, width: Int, fall: Int) -> Terrain {
  ground = grid.filled_by(110, 120, cell => {
    if 0 <= fall * cell.x / 4 - cell.y < width { Ground.path } else { open }
  })

  level_ground(10.0, ground)
}

test "a path that slants is a choice too, and the plain planner agrees" {
  (open, width, fall, away) = each(
    (Ground.forest, 4, 1, 13),
    (Ground.forest, 4, 2, 26),
    (Ground.field, 6, 2, 19),
    (Ground.marsh, 2, 2, 28),
    (Ground.thicket, 1, 4, 30),
  )

  terrain = beside_slanting_path(open, width, fall)
  controls = [Cell { x: 0, y: away }, Cell { x: 80, y: 20 * fall + away }]
  leg = legs.plan(terrain, Course { controls })[0]
  expect leg == plain_legs.plan_leg(terrain, controls[0], controls[1])

  :runnable(choices) = leg else panic("it's all passable")
  second = choices.second else panic("the slower way is missed")
  ways = [choices.fastest, second.route]
  expect ways.count(way => way.cells.any(cell => terrain.ground.at(cell) is :path)) == 1
}
