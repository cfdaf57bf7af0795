import codec
import ./grid { Grid }
import ./plain_png

fn encoded(pixels: Grid<Pixel>) -> List<u8> {
  draw = pixels.values.flat_map(pixel => pixel.list())
  encode(
    pixels.width,
    pixels.height,
    (first, edit rows) => rows.copy_from(draw[3 * pixels.width * first..].first_items(rows.size)),
    List<u8>(),
    (edit file, bytes) => file.extend(bytes),
  )
}

test "a small picture makes a whole file" {
  pixels = Grid<Pixel> { width: 2, height: 1, values: [[255, 0, 0], [0, 0, 255]] }
  expect codec.hex(encoded(pixels))
    == "89504e470d0a1a0a"
      + "0000000d49484452000000020000000108020000007b40e8dd"
      + "0000000f49444154780163fccfc0c0c8f01f00070a0201806f3bc1"
      + "0000000049454e44ae426082"
}

test "a picture of several bands makes the plain version's file" (width: u8, height: u8) {
  pixels = grid.filled_by(2 + Int(width), 1 + height % 50, cell => {
    if cell.x < width and (cell.x + cell.y) % 11 < 3 {
      [u8(cell.x), u8(cell.y), 7]
    } else {
      [u8(255); 3]
    }
  })

  expect encoded(pixels) == plain_png.encode(pixels)
}
