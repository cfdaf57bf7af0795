// Writes a picture as a PNG file. It's drawn and compressed in bands, on all cores, and so is never
// all in memory.
import crc
import parallel
import ./deflate { Part, margin }

// Red, green and blue.
pub type Pixel = [u8; 3]

const band_height = 16
const max_chunk_size = 1 << 20

pub type Png { width: Size, height: Size, bands: List<Part> }

// `draw` is given the number of a row, and fills in the pixels of some whole rows from there on.
pub fn encode(width: Size, height: Size, draw: pure fn(Int, edit [u8])) -> Png {
  bands = parallel.filled_by(height.ceil_div(band_height), band => {
    first = band * band_height
    var pixels = List.filled(3 * width * min(band_height, height - first), u8(0))
    draw(first, edit pixels)
    compress_rows(pixels, 3 * width)
  })

  Png { width, height, bands }
}

pub fn Png.bytes(self) -> List<u8> {
  var file = List<u8>()
  @write(piece => file.extend(piece))
  file
}

// Passes the file to `add` in pieces.
pub fn Png.write<E>(self, add: fn([u8]) fails E) {
  var header = List<u8>()
  header.put_be32(u32(@width))
  header.put_be32(u32(@height))
  header.extend([8, 2, 0, 0, 0])  // 8 bits a channel, RGB, and no interlacing

  add([0x89, 'P', 'N', 'G', '\r', '\n', 0x1a, '\n'])
  add_chunk("IHDR", header, add)
  deflate.join(@bands, max_chunk_size, piece => add_chunk("IDAT", piece, add))
  add_chunk("IEND", [], add)
}

fn add_chunk<E>(kind: Str, contents: [u8], add: fn([u8]) fails E) {
  add(u32(contents.size).be_bytes())
  add(kind)
  add(contents)
  add(crc.crc32(crc.crc32(0, kind), contents).be_bytes())
}

// PNG's Sub filter stores each byte's difference from the pixel to its left, so that a stretch of
// one color becomes a run of zeros.
simd fn compress_rows(pixels: [u8], row_size: Size) -> Part {
  require row_size >= 3

  var part = Part(), filtered = List.filled(1 + row_size + 2 * margin, u8(0))
  for row in pixels.chunks(row_size) {
    edit out = filtered[margin + 1..margin + 1 + row.size]
    out[..3].copy_from(row[..3])
    for i in 3..row.size { out[i] = row[i] -% row[i - 3] }
    filtered[margin] = 1
    part.add(edit filtered)
  }

  part.finish()
}
