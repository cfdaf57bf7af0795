// Compares the vector sweeps with the plain ones, on the processor that the program is running on.
import parallel
import ./grid { Cell, Grid }
import ./plain_sweep
import ./sweep { Solver }

// How many arrival times differ in any bit, over every cell and each of the sources.
pub fn count_differences(crossing_times: Grid<F32>, sources: [Cell]) -> Int {
  solver = Solver(crossing_times)
  counts = parallel.map(sources, source => {
    differences(solver.arrival_times(source), plain_sweep.arrival_times(crossing_times, source))
  })

  counts.sum()
}

fn differences(fast: Grid<F32>, plain: Grid<F32>) -> Int {
  require fast.width == plain.width, fast.height == plain.height

  var count = 0
  for index, time in fast.values { count += Int(time.bits() != plain.values[index].bits()) }
  count
}

test "a difference in the last bit counts, and two unreached cells are the same" {
  times = Grid<F32> { width: 3, height: 1, values: [0.0, 1.0, F32.infinity()] }
  expect differences(times, times) == 0
  expect differences(times, Grid { ..times, values: [0.0, 1.0000001, 5.0] }) == 2
}
