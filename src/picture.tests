import ./grid { Grid }
import ./map_file
import ./plain_picture
import ./sample

// A lake with a way around each side, and an island that can't be reached.
fn lake() -> Terrain {
  map_file.parse("cell 30\nground\n.....\n.~~~.\n.~.~.\n.~~~.\n..,..")
}

fn draw_course(terrain: Terrain, controls: [Cell]) -> Grid<Pixel> {
  course = Course { controls }
  drawing = draw(terrain, course, legs.plan(terrain, course))
  var bytes = List.filled(3 * drawing.width * drawing.height, u8(0))
  for band in 0..drawing.height.ceil_div(13) {
    drawing.paint(13 * band, edit bytes.chunk_up_to(band, 3 * 13 * drawing.width))
  }

  values = bytes.chunks(3).map(pixel => [pixel[0], pixel[1], pixel[2]])
  Grid { width: drawing.width, height: drawing.height, values }
}

// The cells that have any pixel of this color.
fn cells_with(pixels: Grid<Pixel>, color: Pixel) -> Set<(Int, Int)> {
  var found = Set<(Int, Int)>()
  for i, pixel in pixels.values {
    (x, y) = (i % pixels.width - margin, i / pixels.width - margin)
    if pixel == color { found.add((x.floor_div(max_scale), y.floor_div(max_scale))) }
  }

  found
}

test "the fastest route is red, the second is blue, and neither touches the lake" {
  pixels = draw_course(lake(), [Cell { x: 0, y: 2 }, Cell { x: 4, y: 2 }])
  northern = [(0, 2), (0, 1), (0, 0), (1, 0), (2, 0), (3, 0), (4, 0), (4, 1), (4, 2)]
  expect cells_with(pixels, red) == Set.of(northern)
  expect cells_with(pixels, navy) == Set.of(northern.map(((x, y)) => (x, 4 - y)))
}

test "a control that can't be reached is marked, and has no route" {
  pixels = draw_course(lake(), [Cell { x: 0, y: 2 }, Cell { x: 2, y: 2 }])
  expect cells_with(pixels, red).is_empty()
  expect cells_with(pixels, purple).has((2, 2))
}

test "a map of one cell can be drawn, with every control on it" {
  pixels = draw_course(map_file.parse("cell 1\nground\n."), [Cell { x: 0, y: 0 }; 3])
  expect (pixels.width, pixels.height) == (152, 152)
}

fn matches_plain(terrain: Terrain, controls: [Cell]) -> Bool {
  course = Course { controls }
  draw_course(terrain, controls) == plain_picture.draw(terrain, course, legs.plan(terrain, course))
}

test "the picture is the plain version's" {
  expect matches_plain(lake(), [(0, 2), (4, 2), (2, 2), (0, 0)].map(((x, y)) => Cell { x, y }))
  terrain = sample.make_terrain(12, 1)
  expect matches_plain(terrain, sample.make_course(terrain, 1).controls)
}
