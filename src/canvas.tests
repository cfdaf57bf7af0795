// Draws a line along the middle of three rows, and shows full ink as # and part ink as +.
fn sketch(width: F64, dash: F64?, may_ink: fn(Cell) -> Bool) -> List<Text> {
  var pixels = grid.filled_by(12, 3, _ => [u8(0); 3])
  line = [Point { x: -0.5, y: 1.5 }, Point { x: 20.0, y: 1.5 }]
  stroke(edit pixels, Pen { color: [255; 3], width, dash }, line, may_ink)
  pixels.values.chunks(12).map(row => {
    row.map(pixel => if pixel[0] > 190 { "#" } else if pixel[0] > 60 { "+" } else { "." }).join("")
  })
}

expect sketch(1.0, none, _ => true) == ["............", "############", "............"]
expect sketch(2.0, none, _ => true) == ["++++++++++++", "############", "++++++++++++"]
expect sketch(2.0, none, pixel => pixel.x < 4) == ["++++........", "####........", "++++........"]
expect sketch(1.0, 6.0, _ => true)[1] == "######..+###"

test "a number is centered, and has a line for each digit" {
  lines = number_lines(1234567890, Point { x: 0.0, y: 0.0 }, 8.0)
  expect lines.size == 10
  expect lines.flatten().all(point => point.x.abs() <= 29.0 and point.y.abs() <= 4.0)
}
