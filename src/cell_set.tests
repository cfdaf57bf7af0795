import ./grid

// Some cells from just outside it too.
fn CellSet.is_where(self, is_member: fn(Cell) -> Bool) -> Bool {
  grid
    .filled_by(@width + 2, @height + 2, cell => Cell { x: cell.x - 1, y: cell.y - 1 }).values
    .all(cell => @has(cell) == (0 <= cell.x < @width and 0 <= cell.y < @height and is_member(cell)))
}

test "a run may begin and end anywhere in a word" {
  (first, last) = (each(0, 1, 63, 64, 65, 129), each(-1, 0, 62, 63, 64, 127, 128, 129))
  var cells = CellSet(130, 3)
  cells.add_run(1, first, last)
  expect cells.is_where(cell => cell.y == 1 and first <= cell.x <= last)
}

test "one set's cells can be taken out of another" {
  var whole = CellSet(130, 2), part = CellSet(130, 2)
  whole.add_run(1, 10, 100)
  part.add_run(1, 60, 120)
  expect whole.without(part).is_where(cell => cell.y == 1 and 10 <= cell.x < 60)
}
