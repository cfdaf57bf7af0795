import ./sweep { Solver }
import ./terrain { Ground }
import ./test_maps { Recipe, level_ground }

test "finished sweeps separate just the cells that a flood fill doesn't join" (recipe: Recipe) {
  (terrain, from) = (recipe.terrain(), recipe.cell(0))
  times = Solver.on(terrain).arrival_times(from)
  joined = test_maps.connected_to(terrain, from)
  for number in 1..6 {
    to = recipe.cell(number)
    expected = terrain.is_passable(from) and not joined.at(to)
    expect separates(terrain, times, from, to) == expected
    expect separates(terrain, times, to, from) == expected
  }
}

test "sweeps that missed a gate in a fence don't show that a cell is cut off" {
  // The fence's sides lie along the edges of blocks, and inside them.
  gate =
    each(Cell { x: 15, y: 16 }, Cell { x: 32, y: 9 }, Cell { x: 26, y: 5 }, Cell { x: 20, y: 20 })
  (inside, outside) = (Cell { x: 20, y: 10 }, Cell { x: 0, y: 0 })
  times = Solver.on(fenced(none)).arrival_times(each(inside, outside))
  expect separates(fenced(none), times, inside, outside)
  expect not separates(fenced(gate), times, inside, outside)
}

fn fenced(gate: Cell?) -> Terrain {
  ground = grid.filled_by(34, 22, cell => {
    is_fence = 15 <= cell.x <= 32 and 5 <= cell.y <= 20 and (cell.x is 15 | 32 or cell.y is 5 | 20)
    if is_fence and gate != cell { Ground.cliff } else { :forest }
  })

  level_ground(3.0, ground)
}
