type Side = Int where 1 <= it <= 50

test "every cell has its own place, in a block that's on the map" (width: Side, height: Side) {
  layout = Layout(width, height)
  for y in 0..height {
    for x in 0..width {
      (place, diagonal, lane) = locate(Cell { x, y })
      expect place.cell(diagonal, lane) == Cell { x, y }
      expect 0 <= place.strip < layout.strips and 0 <= place.level < layout.levels
    }
  }
}

test "a long, thin map takes room in proportion to its length" {
  expect Layout(10_000, 1).count() <= 2000
  expect Layout(1, 10_000).count() <= 2000
}

fn numbered(i: Int) -> Vector { vector_of(k => F32(100 * i + k)) }

test "a shear slides each lane by its number, and can be undone" {
  sheared = shear<16>(numbered)
  restored = unshear(i => sheared[i])
  for k in 0..lanes {
    for i in 0..16 { expect sheared[i][k] == numbered(i + k)[k] }
    for i in k..k + 8 { expect restored[i][k] == numbered(i)[k] }
  }
}
