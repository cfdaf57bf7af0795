import ./map_file

test "a sample reads back as it was saved" (size: u8, seed: u16) {
  terrain = make_terrain(1 + size % 24, seed)
  expect map_file.parse(map_file.format(terrain)) == terrain
  expect course.parse(course_text(terrain, seed), terrain) == make_course(terrain, seed)
}

test "the default sample has every kind of ground, and a dozen legs between passable controls" {
  terrain = make_terrain(708, 1)
  controls = make_course(terrain, 1).controls
  expect Ground.all.all(kind => terrain.ground.values.has(kind))
  expect controls.size == 13 and controls.all(control => terrain.is_passable(control))
}

expect make_terrain(8, 1) != make_terrain(8, 2)
