import ./map_file

// A lake with a way around each side, and an island that can't be reached.
fn lake() -> Terrain {
  map_file.parse("cell 30\nground\n.....\n.~~~.\n.~.~.\n.~~~.\n..,..")
}

fn draw_course(terrain: Terrain, controls: [Cell]) -> Grid<Pixel> {
  course = Course { controls }
  draw(terrain, course, legs.plan(terrain, course))
}

// The cells that have any pixel of this color.
fn cells_with(pixels: Grid<Pixel>, color: Pixel) -> Set<(Int, Int)> {
  var found = Set<(Int, Int)>()
  for i, pixel in pixels.values {
    (x, y) = (i % pixels.width - margin, i / pixels.width - margin)
    if pixel == color { found.add((x.floor_div(max_scale), y.floor_div(max_scale))) }
  }

  found
}

test "the fastest route is red, the second is blue, and neither touches the lake" {
  pixels = draw_course(lake(), [Cell { x: 0, y: 2 }, Cell { x: 4, y: 2 }])
  northern = [(0, 2), (0, 1), (0, 0), (1, 0), (2, 0), (3, 0), (4, 0), (4, 1), (4, 2)]
  expect cells_with(pixels, red) == Set.of(northern)
  expect cells_with(pixels, navy) == Set.of(northern.map(((x, y)) => (x, 4 - y)))
}

test "a control that can't be reached is marked, and has no route" {
  pixels = draw_course(lake(), [Cell { x: 0, y: 2 }, Cell { x: 2, y: 2 }])
  expect cells_with(pixels, red).is_empty()
  expect cells_with(pixels, purple).has((2, 2))
}

test "a contour runs where the ground passes a multiple of 5 m" {
  terrain = map_file.parse("cell 30\nground\n...\nelevations\n1 5 9")
  view = View { terrain, scale: 5 }
  inked = List
    .filled_by(15, x => x)
    .filter(x => { view.contour_ink(Cell { x: margin + x, y: margin }) > 0.0 })

  expect inked == [7]
}

test "a map of one cell can be drawn, with every control on it" {
  pixels = draw_course(map_file.parse("cell 1\nground\n."), [Cell { x: 0, y: 0 }; 3])
  expect (pixels.width, pixels.height) == (152, 152)
}
