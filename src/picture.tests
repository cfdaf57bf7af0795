import random
import ./course
import ./grid { Grid }
import ./map_file
import ./plain_picture
import ./read_numbers
import ./sample
import ./test_maps { level_forest }

// A lake with a way around each side, and an island that can't be reached.
fn lake() -> Terrain {
  map_file.parse("cell 30\nground\n.....\n.~~~.\n.~.~.\n.~~~.\n..,..")
}

fn draw_course(terrain: Terrain, controls: [Cell]) -> Grid<Pixel> {
  draw_whole(terrain, Course { controls })
}

fn draw_whole(terrain: Terrain, course: Course) -> Grid<Pixel> {
  drawing = draw(terrain, course, legs.plan(terrain, course))
  var bytes = List.filled(3 * drawing.width * drawing.height, u8(0))
  for band in 0..drawing.height.ceil_div(13) {
    drawing.paint(13 * band, edit bytes.chunk_up_to(band, 3 * 13 * drawing.width))
  }

  values = bytes.chunks(3).map(pixel => [pixel[0], pixel[1], pixel[2]])
  Grid { width: drawing.width, height: drawing.height, values }
}

// The cells that have any pixel of this color.
fn cells_with(pixels: Grid<Pixel>, color: Pixel) -> Set<(Int, Int)> {
  var found = Set<(Int, Int)>()
  for i, pixel in pixels.values {
    (x, y) = (i % pixels.width - margin, i / pixels.width - margin)
    if pixel == color { found.add((x.floor_div(max_scale), y.floor_div(max_scale))) }
  }

  found
}

test "the fastest route is red, the second is blue, and neither touches the lake" {
  pixels = draw_course(lake(), [Cell { x: 0, y: 2 }, Cell { x: 4, y: 2 }])
  northern = [(0, 2), (0, 1), (0, 0), (1, 0), (2, 0), (3, 0), (4, 0), (4, 1), (4, 2)]
  expect cells_with(pixels, red) == Set.of(northern)
  expect cells_with(pixels, navy) == Set.of(northern.map(((x, y)) => (x, 4 - y)))
}

test "a control that can't be reached is marked, and has no route" {
  pixels = draw_course(lake(), [Cell { x: 0, y: 2 }, Cell { x: 2, y: 2 }])
  expect cells_with(pixels, red).is_empty()
  expect cells_with(pixels, purple).has((2, 2))
}

test "a map of one cell can be drawn, with every control on it" {
  pixels = draw_course(map_file.parse("cell 1\nground\n."), [Cell { x: 0, y: 0 }; 3])
  expect (pixels.width, pixels.height) == (152, 152)
}

fn matches_plain(terrain: Terrain, controls: [Cell]) -> Bool {
  course = Course { controls }
  draw_course(terrain, controls) == plain_picture.draw(terrain, course, legs.plan(terrain, course))
}

test "the picture is the plain version's" {
  expect matches_plain(lake(), [(0, 2), (4, 2), (2, 2), (0, 0)].map(((x, y)) => Cell { x, y }))
  terrain = sample.make_terrain(12, 1)
  expect matches_plain(terrain, sample.make_course(terrain, 1).controls)
}

// Level forest, with the course's closures in place.
fn forest_with_course(width: Int, height: Int, course_text: Str) -> (Terrain, Course) {
  bare = level_forest(4.0, width, height)
  parsed = course.parse(course_text, bare)
  (bare.with_closures(parsed.closures), parsed)
}

test "so it is with closures, in cells of 40, 3 and 2 pixels" {
  set_time_limit(120s)
  (width, height) = each((6, 5), (467, 12), (700, 12))
  closures = test_maps.make_closures(min(width, 30), height, each(u32(1), 2, 3))
  (bare, open) = forest_with_course(width, height, "0 0\n{min(width - 1, 31)} 4\n1 3")
  (terrain, closed) = (bare.with_closures(closures), Course { ..open, closures })
  expect draw_whole(terrain, closed)
    == plain_picture.draw(terrain, closed, legs.plan(terrain, closed))
}

// A map that's so wide that each cell is one pixel, without its margin.
fn draw_small_cells(course_text: Str) -> Grid<Pixel> {
  (terrain, parsed) = forest_with_course(wanted_side, 60, course_text)
  pixels = draw_whole(terrain, parsed)
  grid.filled_by(200, 60, cell => pixels.at(Cell { x: cell.x + margin, y: cell.y + margin }))
}

fn purple_rows(pixels: Grid<Pixel>, x: Int) -> List<Int> {
  List.filled_by(pixels.height, y => y).filter(y => pixels.at(Cell { x, y }) == purple)
}

fn rows_between(first: Int, last: Int) -> List<Int> {
  List.filled_by(last - first + 1, i => first + i)
}

const far_controls = "900 30\n990 30\n"

test "where a cell is one pixel, a barrier is five wide and a passage is a gap of seven" {
  pixels = draw_small_cells("{far_controls}barrier 50 0  50 59\npassage 40 30  60 30")

  // Rows 26 and 34 have only the tips of its rounded ends.
  for x in 45..=55 {
    expected = if 48 <= x <= 52 { rows_between(0, 25) + rows_between(35, 59) } else { [] }
    expect purple_rows(pixels, x).filter(y => y != 26 and y != 34) == expected
  }

  expect purple_rows(pixels, 50) == rows_between(0, 26) + rows_between(34, 59)
}

test "a passage makes no gap in a barrier that it stops short of" {
  pixels =
    draw_small_cells("{far_controls}barrier 50 0  50 59\nbarrier 53 0  53 59\npassage 40 30  52 30")
  expect purple_rows(pixels, 53) == rows_between(0, 59)
}

// Whether the picture shows a way from one pixel to another that crosses no purple.
fn shows_way(pixels: Grid<Pixel>, from: Cell, to: Cell) -> Bool {
  var seen = Set.of([from]), waiting: List<Cell> = [from]
  while waiting.pop() is some(pixel) {
    for next in pixel.neighbors() {
      if pixels.has(next) and pixels.at(next) != purple and seen.add(next) { waiting.push(next) }
    }
  }

  seen.has(to)
}

fn is_clear(pixels: Grid<Pixel>, y: Int, west: Int, east: Int) -> Bool {
  List
    .filled_by(east - west + 1, i => pixels.at(Cell { x: west + i, y }))
    .all(pixel => pixel == white)
}

test "a gate in one barrier makes no gap in another that it joins, or runs beside" {
  other = each(
    "barrier 100 0  100 10\npassage 99 9  101 9",
    "barrier 100 0  100 10\npassage 99 7  101 7",
    "barrier 0 9  1399 9\npassage 100 0  100 9",
    "barrier 0 8  1399 8\npassage 100 0  100 9",
  )

  pixels = draw_small_cells("{far_controls}barrier 0 10  1399 10\n{other}")
  expect List.filled_by(200, x => pixels.at(Cell { x, y: 10 })).all(pixel => pixel == purple)
}

test "that gate is still as wide as there's room for" {
  pixels = draw_small_cells(
    "{far_controls}barrier 0 10  1399 10\nbarrier 100 0  100 10\npassage 99 9  101 9"
  )
  for y in 6..=9 { expect is_clear(pixels, y, 98, 102) }
}

// The barrier to the north shuts off the northeast from the gate.
test "a gate's gap doesn't spread past a junction, even where a route thins the other barrier" {
  (terrain, parsed) = forest_with_course(
    wanted_side,
    60,
    "101 0\n101 9\nbarrier 0 10  1399 10\nbarrier 100 0  100 10\npassage 99 10  99 10",
  )

  overprint = draw(terrain, parsed, legs.plan(terrain, parsed)).overprint else panic("it's closed")
  var row = List.filled(3 * (wanted_side + 2 * margin), u8(0))
  overprint.paint(View { terrain, scale: 1 }, purple, margin + 10, edit row)
  inked = rows_between(90, 110).filter(x => row.chunk(margin + x, 3) == purple)
  expect inked == rows_between(90, 95) + rows_between(100, 110)
}

test "a passage that opens no way makes no gap" {
  pixels = draw_small_cells("{far_controls}barrier 93 0  107 20  107 59\npassage 100 11  100 11")
  expect not shows_way(pixels, Cell { x: 20, y: 1 }, Cell { x: 190, y: 1 })
}

test "an area is hatched over its ground, and a passage is a clear lane through it" {
  pixels = draw_small_cells("{far_controls}area 10 2  90 2  90 57  10 57\npassage 50 0  50 59")
  inside = grid.filled_by(30, 40, cell => pixels.at(Cell { x: cell.x + 15, y: cell.y + 10 })).values
  expect inside.count(pixel => pixel == purple) == 216
    and inside.count(pixel => pixel == white) == 984
  for x in 47..=53 { expect purple_rows(pixels, x).is_empty() }
}

// The route runs along the barrier's west side, on to a control that's also on that side.
test "a route that hugs a barrier leaves no ink on it, or across it" {
  (barrier, from, to) = each(
    ("100 0  100 59", "99 0", "99 59"),
    ("60 0  119 59", "59 0", "118 59"),
    ("120 0  80 20  80 40  120 59", "116 0", "116 59"),
  )

  (terrain, parsed) = forest_with_course(wanted_side, 60, "{from}\n{to}\nbarrier {barrier}")
  drawing = draw(terrain, parsed, legs.plan(terrain, parsed))
  own_side = test_maps.connected_to(terrain, parsed.controls[0])
  route_ink = drawing.strokes.first_where(stroke => stroke.color == red) else panic("there's a way")
  expect route_ink.dots.size > 100
  expect route_ink.dots.all(dot => own_side.at(Cell { x: dot.x - margin, y: dot.y - margin }))
}

test "a route that rounds a barrier's end or takes a passage isn't drawn over purple" {
  pixels = draw_small_cells(
    "20 10\n180 10\n{each("barrier 100 0  100 39", "barrier 100 0  100 59\npassage 100 40  100 40")}"
  )
  expect pixels.at(Cell { x: 100, y: 40 }) == red
  expect pixels.at(Cell { x: 100, y: 30 }) == purple
  for x in 97..=103 { expect not purple_rows(pixels, x).any(y => 40 <= y <= 43) }
}

fn labels_on(width: Int, height: Int, course_text: Str) -> List<Text> {
  (terrain, parsed) = forest_with_course(width, height, course_text)
  read_numbers.words_in(draw_whole(terrain, parsed)).sorted()
}

test "each control has its number" {
  expect labels_on(9, 6, "0 0\n3 1\n7 0\n8 5\n4 4\n0 5\n") == ["1", "2", "3", "4"]
}

test "controls that share a cell share a label" {
  set_time_limit(120s)
  lap = "12 15\n20 5\n30 15\n20 25\n"
  expect labels_on(40, 30, "2 15\n{lap}{lap}38 28\n") == ["1/5", "2/6", "3/7", "4/8"]
}

test "so does the middle of a butterfly" {
  wings = "4 4\n6 1\n8 3\n4 4\n7 7\n4 8\n4 4\n1 7\n0 4\n4 4\n"
  expect labels_on(9, 9, "0 0\n{wings}8 0\n") == ["1/4/7/10", "2", "3", "5", "6", "8", "9"]
}

// Each cell's numbers, in order. The start and the finish have none.
fn expected_labels(controls: [Cell]) -> List<Text> {
  numbers = List.filled_by(controls.size - 2, i => i + 1)
  numbers
    .group_by(number => controls[number])
    .map((_, group) => group.map(number => "{number}").join("/"))
}

fn has_every_label(terrain: Terrain, controls: [Cell]) -> Bool {
  words = read_numbers.words_in(draw_course(terrain, controls))
  expected_labels(controls).all(label => read_numbers.spell(words, label))
}

// The controls are crowded into a corner of a small map, or of one whose cells are small.
test "every number can be read, however the controls crowd or repeat" (seed: u32) {
  set_time_limit(120s)
  var rng = random.new(seed)
  (width, height) = [(1, 1), (3, 2), (6, 5), (140, 8), (1400, 8)][rng.below(5)]
  (columns, rows) = (1 + rng.below(min(width, 30)), 1 + rng.below(height))
  places =
    List.filled_by(1 + rng.below(20), _ => Cell { x: rng.below(columns), y: rng.below(rows) })
  controls = List.filled_by(2 + rng.below(40), _ => places[rng.below(places.size)])
  expect has_every_label(level_forest(4.0, width, height), controls)
}

test "even if there are more than the picture has room for" {
  cells = each(1, 2, 3)
  controls = List.filled_by(150, i => Cell { x: i % cells, y: 0 })
  expect has_every_label(level_forest(4.0, 3, 1), controls)
}
