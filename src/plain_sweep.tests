import ./map_file

// Cells are 3 m wide, so level forest takes a second a cell.
fn times_on(rows: [Str], x: Int, y: Int) -> Grid<F32> {
  terrain = map_file.parse("cell 3\nground\n{rows.join("\n")}")
  arrival_times(terrain.crossing_times(), Cell { x, y })
}

const unreached = F32.infinity()

expect times_on(["..,*."], 1, 0).values == [1.0, 0.0, 2.0, 5.75, 6.75]
expect times_on([".", ".", ",", "*", "."], 0, 1).values == [1.0, 0.0, 2.0, 5.75, 6.75]
expect times_on([".~."], 0, 0).values == [0.0, unreached, unreached]
expect times_on([".~."], 1, 0).values == [unreached, unreached, unreached]
expect times_on([".#", "#."], 0, 0).values == [0.0, unreached, unreached, unreached]

test "a way that doubles back is followed to its end" {
  times = times_on([".....", "####.", "...#.", ".###.", "....."], 0, 0)
  expect times.at(Cell { x: 2, y: 2 }) == 16.0
}

test "on even ground, the time is close to the straight line's in every direction" {
  times = arrival_times(grid.filled_by(101, 101, _ => F32(1)), Cell { x: 50, y: 50 })
  for y in 0..101 {
    for x in 0..101 {
      straight = F32(x - 50).hypot(F32(y - 50))

      // A first-order rule overshoots near a point source, by an error that grows as a logarithm.
      expect straight <= times.at(Cell { x, y }) <= straight + 0.35 * (1.0 + straight).ln()
    }
  }
}

test "a runner bends toward faster ground, as light does" {
  // The best way runs along the fast top row, and leaves it at 30 degrees to the normal.
  crossing_times = grid.filled_by(101, 31, cell => if cell.y == 0 { F32(1) } else { 2.0 })
  time = arrival_times(crossing_times, Cell { x: 0, y: 0 }).at(Cell { x: 100, y: 30 })
  expect time.is_near(100.0 + 30.0 * F32(3).sqrt(), 0.01)
}

test "a quick cell after a very slow one still takes some time" {
  crossing_times = Grid<F32> { width: 4, height: 1, values: [1.0, 1e12, 0.025, 0.025] }
  times = arrival_times(crossing_times, Cell { x: 0, y: 0 }).values
  expect times[1] < times[2] < times[3]
}
