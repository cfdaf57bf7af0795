// Compares the vector sweeps with the plain ones, on the processor that the program is running on.
import parallel
import ./grid { Cell, Grid }
import ./plain_sweep
import ./reach
import ./sweep { Solver }
import ./terrain { Terrain }
import ./times { Times }

// How many arrival times differ in any bit, over every cell and each of the sources.
pub fn count_differences(terrain: Terrain, sources: [Cell]) -> Int {
  (solver, crossing_times) = (Solver.on(terrain), terrain.crossing_times())
  counts = parallel.filled_by(sources.size, i => {
    plain = plain_sweep.arrival_times(crossing_times, sources[i])
    differences(solver.arrival_times(sources[i]), reach.times_from(solver, sources, i), plain)
  })

  counts.sum()
}

// A cell counts if its time differs in the sweeps of the whole map, or in those that stop at a
// horizon, as `plan`'s do.
fn differences(whole: Times, near: Times, plain: Grid<F32>) -> Int {
  var count = 0
  for y in 0..plain.height {
    for x in 0..plain.width {
      cell = Cell { x, y }
      time = plain.at(cell)
      near_time = if time < near.horizon { time } else { F32.infinity() }
      count += Int(whole.at(cell).bits() != time.bits() or near.at(cell).bits() != near_time.bits())
    }
  }

  count
}

test "a difference in the last bit counts, and two unreached cells are the same" {
  plain = Grid<F32> { width: 3, height: 1, values: [0.0, 1.0, F32.infinity()] }
  solver = Solver(Grid { ..plain, values: [1.0, 1.0, F32.infinity()] })
  times = solver.arrival_times(Cell { x: 0, y: 0 })
  expect differences(times, times, plain) == 0
  expect differences(times, times, Grid { ..plain, values: [0.0, 1.0000001, 5.0] }) == 2
  expect differences(times, solver.arrival_times(Cell { x: 1, y: 0 }), plain) == 2
}
