// The seconds to cross the middle one of nine cells, each 12 m wide.
fn middle_time(ground: fn(Cell) -> Ground, elevation: fn(Cell) -> Int) -> F32 {
  terrain = Terrain {
    cell_size: 12.0,
    ground: grid.filled_by(3, 3, ground),
    elevations: elevations.filled_by(3, 3, cell => elevations.Elevation(F32(elevation(cell)))),
  }

  terrain.crossing_times().at(Cell { x: 1, y: 1 })
}

test "each kind of level ground has its own time" {
  expect middle_time(_ => :path, _ => 0) == 3.0
  expect middle_time(_ => :field, _ => 0).is_near(3.4286, 0.001)
  expect middle_time(_ => :forest, _ => 0) == 4.0
  expect middle_time(_ => :marsh, _ => 0) == 8.0
  expect middle_time(_ => :thicket, _ => 0) == 15.0
  expect middle_time(_ => :water, _ => 0) == F32.infinity()
  expect middle_time(_ => :cliff, _ => 0) == F32.infinity()
}

test "a slope of 1 in 2 takes four times as long, whichever way it faces" {
  (east, south) = each((6, 0), (-6, 0), (0, 6), (0, -6))
  expect middle_time(_ => :forest, cell => east * cell.x + south * cell.y) == 16.0
}

test "a slope that faces between the axes is as slow as one that faces along them" {
  slanted = middle_time(_ => :forest, cell => 3 * cell.x - 4 * cell.y)
  expect slanted == middle_time(_ => :forest, cell => 5 * cell.x)
}

test "steeper ground is always slower" (rise: u8) {
  gentle = middle_time(_ => :marsh, cell => cell.x * rise)
  expect gentle < middle_time(_ => :marsh, cell => cell.x * (Int(rise) + 1))
}

test "a sharp ridge is steep" {
  expect middle_time(_ => :forest, cell => if cell.x == 1 { 6 } else { 0 }) == 16.0
}

test "the foot of a cliff is level" {
  expect middle_time(
    cell => if cell.x == 0 { :cliff } else { :forest },
    cell => if cell.x == 0 { 30 } else { 0 },
  ) == 4.0
}
