import ./plain_canvas

// Draws a line along the middle of three rows, and shows full ink as # and part ink as +.
fn sketch(width: F64, dash: F64?, may_ink: fn(Cell) -> Bool) -> List<Text> {
  var rows = List.filled(3 * 12 * 3, u8(0))
  line = [Point { x: -0.5, y: 1.5 }, Point { x: 20.0, y: 1.5 }]
  stroke(Pen { color: [255; 3], width, dash }, line, may_ink).paint(edit rows, 0, 12)
  rows.chunks(3 * 12).map(row => {
    row.chunks(3)
      .map(pixel => if pixel[0] > 190 { "#" } else if pixel[0] > 60 { "+" } else { "." })
      .join("")
  })
}

expect sketch(1.0, none, _ => true) == ["............", "############", "............"]
expect sketch(2.0, none, _ => true) == ["++++++++++++", "############", "++++++++++++"]
expect sketch(2.0, none, pixel => pixel.x < 4) == ["++++........", "####........", "++++........"]
expect sketch(1.0, 6.0, _ => true)[1] == "######..+###"

test "a number is centered, and has a line for each digit" {
  lines = text_lines("1234567890", Point { x: 0.0, y: 0.0 }, 8.0)
  expect lines.size == 10
  expect lines.flatten().all(point => point.x.abs() <= 29.0 and point.y.abs() <= 4.0)
}

test "a line is drawn as the plain version draws it" (corners: List<(u8, u8)>, is_dashed: Bool) {
  pen = Pen {
    color: [225, 25, 30],
    width: each(1.3, 3.0, 5.5),
    dash: if is_dashed { 4.0 } else { none },
  }

  points =
    corners.first_items(6).map(((x, y)) => Point { x: F64(x) / 8.0 - 3.0, y: F64(y) / 7.0 - 3.0 })
  var plain = grid.filled_by(24, 24, _ => [u8(200); 3])
  plain_canvas.stroke(edit plain, pen, points, pixel => pixel.x != 9)

  var rows = List.filled(3 * 24 * 24, u8(200))
  line = stroke(pen, points, pixel => pixel.x != 9)
  for band in 0..3 { line.paint(edit rows.chunk(band, 3 * 24 * 8), 8 * band, 24) }
  expect rows == plain.values.flat_map(pixel => pixel.list())
}
