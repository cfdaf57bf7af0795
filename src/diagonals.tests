type Side = Int where 1 <= it <= 50

test "every cell has its own place, beside its neighbors or else a blank" (
  width: Side,
  height: Side,
) {
  numbers = grid.filled_by(width, height, cell => F32(cell.y * width + cell.x))
  layout = Layout(width, height)
  stored = layout.arrange(cell => numbers.at(cell))
  expect layout.to_grid(stored) == numbers

  for y in 0..height {
    for x in 0..width {
      cell = Cell { x, y }
      number = diagonal_of(cell)
      own = layout.diagonals[number]
      expect own.first_block <= layout.index_of(cell) / lanes < own.end_block

      before = layout.diagonals[number - 1].origin + x
      after = layout.diagonals[number + 1].origin + x
      expect [before - 1, after + 1, before, after].map(index => stored[index])
        == cell.neighbors().map(neighbor => numbers.get(neighbor) else F32.infinity())
    }
  }
}

test "a long, thin map takes room in proportion to its length" {
  expect Layout(10_000, 1).block_count <= 20_005
  expect Layout(1, 10_000).block_count <= 20_005
}
