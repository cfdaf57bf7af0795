import ./sweep { Solver }
import ./test_maps { Patchwork, Recipe, level }

fn times_on(rows: [Str], x: Int, y: Int) -> Grid<F32> {
  arrival_times(level(rows).crossing_times(), Cell { x, y })
}

const unreached = F32.infinity()

expect times_on(["..,*."], 1, 0).values == [1.0, 0.0, 2.0, 5.75, 6.75]
expect times_on([".", ".", ",", "*", "."], 0, 1).values == [1.0, 0.0, 2.0, 5.75, 6.75]
expect times_on([".~."], 0, 0).values == [0.0, unreached, unreached]
expect times_on([".~."], 1, 0).values == [unreached, unreached, unreached]
expect times_on([".#", "#."], 0, 0).values == [0.0, unreached, unreached, unreached]

test "a way that doubles back is followed to its end" {
  times = times_on([".....", "####.", "...#.", ".###.", "....."], 0, 0)
  expect times.at(Cell { x: 2, y: 2 }) == 16.0
}

test "on even ground, the time is close to the straight line's in every direction" {
  times = arrival_times(grid.filled_by(101, 101, _ => F32(1)), Cell { x: 50, y: 50 })
  for y in 0..101 {
    for x in 0..101 {
      straight = F32(x - 50).hypot(F32(y - 50))

      // A first-order rule overshoots near a point source, by an error that grows as a logarithm.
      expect straight <= times.at(Cell { x, y }) <= straight + 0.35 * (1.0 + straight).ln()
    }
  }
}

test "a runner bends toward faster ground, as light does" {
  // The best way runs along the fast top row, and leaves it at 30 degrees to the normal.
  crossing_times = grid.filled_by(101, 31, cell => if cell.y == 0 { F32(1) } else { 2.0 })
  time = arrival_times(crossing_times, Cell { x: 0, y: 0 }).at(Cell { x: 100, y: 30 })
  expect time.is_near(100.0 + 30.0 * F32(3).sqrt(), 0.01)
}

test "a quick cell after a very slow one still takes some time" {
  crossing_times = Grid<F32> { width: 4, height: 1, values: [1.0, 1e12, 0.025, 0.025] }
  times = arrival_times(crossing_times, Cell { x: 0, y: 0 }).values
  expect times[1] < times[2] < times[3]
}

test "rounding never puts a cell before a neighbor that counted" {
  // The gap is one bit short of the crossing time, and 0.6 + (3.7 - 0.6) rounds down.
  expect arrival(0.6, 3.7, 3.100_000_14) == 3.7
}

// A tile that's wrongly passed over is often put right by a later sweep, so the final times alone
// would hide it.
fn expect_same_sweeps(crossing_times: Grid<F32>, source: Cell, horizon: F32) {
  var plain = grid.filled_by(crossing_times.width, crossing_times.height, _ => unreached)
  if crossing_times.at(source).is_finite() { plain.set(source, 0.0) }

  var sweeps_done = 0
  last = Solver(crossing_times).times_within(source, horizon, so_far => {
    sweep_again(crossing_times, source, sweeps_done, edit plain)
    sweeps_done += 1
    expect bits_within(so_far.to_grid(), horizon) == bits_within(plain, horizon)
    horizon
  })

  expect bits_within(last.to_grid(), horizon)
    == bits_within(arrival_times(crossing_times, source), horizon)
}

fn sweep_again(ground: Grid<F32>, source: Cell, n: Int, edit times: Grid<F32>) {
  spec stage = Stage { model: Model { ground, source }, n }
  _ = run_sweep(Sweep.all[n % 4], ground, edit times, proof_only(stage))
}

fn bits_within(times: Grid<F32>, horizon: F32) -> List<u32> {
  times.values.map(time => (if time < horizon { time } else { unreached }).bits())
}

test "the vector version has these times after every sweep" (recipe: Recipe) {
  expect_same_sweeps(recipe.terrain().crossing_times(), recipe.cell(0), unreached)
}

test "it does on patchworks too, with a horizon and without" (patchwork: Patchwork) {
  (crossing_times, source) = (patchwork.crossing_times(), patchwork.cell(0))
  expect_same_sweeps(crossing_times, source, unreached)
  expect_same_sweeps(
    crossing_times,
    source,
    arrival_times(crossing_times, source).at(patchwork.cell(1)),
  )
}

test "it does along a corridor that leaves a tile by any cell, in any direction" {
  set_time_limit(120s)
  turn = each(1, -1)
  for y in 16..32 {
    for x in 16..32 {
      // The way goes two cells along one axis, and then turns along the other.
      for (east, south) in [(1, 0), (-1, 0), (0, 1), (0, -1)] {
        var crossing_times = Grid { width: 34, height: 34, values: List.filled(34 * 34, unreached) }
        for step in 0..=2 {
          crossing_times.set(Cell { x: x - step * east, y: y - step * south }, 1.0)
        }

        crossing_times.set(Cell { x: x + turn * south, y: y + turn * east }, 1.0)
        expect_same_sweeps(crossing_times, Cell { x: x - 2 * east, y: y - 2 * south }, unreached)
      }
    }
  }
}
