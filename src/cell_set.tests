import random
import ./grid

// Some cells from just outside it too.
fn CellSet.is_where(self, is_member: fn(Cell) -> Bool) -> Bool {
  grid
    .filled_by(@width + 2, @height + 2, cell => Cell { x: cell.x - 1, y: cell.y - 1 }).values
    .all(cell => @has(cell) == (0 <= cell.x < @width and 0 <= cell.y < @height and is_member(cell)))
}

test "a run may begin and end anywhere in a word" {
  (first, last) = (each(0, 1, 63, 64, 65, 129), each(-1, 0, 62, 63, 64, 127, 128, 129))
  var cells = CellSet(130, 3)
  cells.add_run(1, first, last)
  expect cells.is_where(cell => cell.y == 1 and first <= cell.x <= last)
}

test "one set's cells can be taken out of another" {
  var whole = CellSet(130, 2), part = CellSet(130, 2)
  whole.add_run(1, 10, 100)
  part.add_run(1, 60, 120)
  expect whole.without(part).is_where(cell => cell.y == 1 and 10 <= cell.x < 60)
}

fn scattered(width: Size, seed: u32) -> CellSet {
  var rng = random.new(seed), cells = CellSet(width, 4)
  for _ in 0..width / 2 + 1 {
    x = rng.below(width)
    cells.add_run(rng.below(4), x, x)
  }

  cells
}

test "two sets have some cells in common" (seed: u32, other_seed: u32) {
  (cells, others) = (scattered(130, seed), scattered(130, other_seed))
  expect cells.within(others).is_where(cell => cells.has(cell) and others.has(cell))
}

test "a set grows across words, but never past its edges" (seed: u32, with_corners: Bool) {
  cells = scattered(each(1, 63, 64, 130), seed)
  grown = cells.grown(with_corners)
  expect grown.is_where(cell => [-1, 0, 1].any(east => [-1, 0, 1].any(south => {
    (with_corners or east * south == 0) and cells.has(Cell { x: cell.x + east, y: cell.y + south })
  })))

  for y in 0..4 {
    grown.for_each_in_row(y, x => { expect grown.has(Cell { x, y }) })
  }
}

test "a set is enlarged cell by cell" (seed: u32) {
  (cells, scale) = (scattered(70, seed), each(1, 3))
  expect cells.enlarged(scale)
    .is_where(cell => cells.has(Cell { x: cell.x / scale, y: cell.y / scale }))
}
