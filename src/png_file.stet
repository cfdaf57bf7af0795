// Writes a picture as a PNG file. It's drawn and compressed in bands, on all cores, and so is never
// all in memory.
import cores
import crc
import ./deflate { Part, Stream, margin }

// Red, green and blue.
pub type Pixel = [u8; 3]

const band_height = 16
const max_chunk_size = 1 << 20

// Adds the file to `output` in pieces, while later bands are still being drawn, and returns
// `output`. `draw` is given the number of a row, and fills in the pixels of some whole rows from
// there on.
pub fn encode<O: Owned, E: Copy>(
  width: Size,
  height: Size,
  draw: concurrent fn(Int, edit [u8]),
  take output: O,
  add: concurrent fn(edit O, [u8]) fails E,
) -> O {
  var header = List<u8>(), start = output
  header.put_be32(u32(width))
  header.put_be32(u32(height))
  header.extend([8, 2, 0, 0, 0])  // 8 bits a channel, RGB, and no interlacing
  add(edit start, [0x89, 'P', 'N', 'G', '\r', '\n', 0x1a, '\n'])
  add_chunk("IHDR", header, bytes => add(edit start, bytes))

  var progress = cores.fold(
    List.filled_by(height.ceil_div(band_height), band => band * band_height),
    :in_order,
    Progress { stream: Stream(), output: start },
    first => {
      var pixels = List.filled(3 * width * min(band_height, height - first), u8(0))
      draw(first, edit pixels)
      compress_rows(pixels, 3 * width)
    },
    (edit so_far, take band) => so_far.stream.add(band, max_chunk_size, piece => {
      add_chunk("IDAT", piece, bytes => add(edit so_far.output, bytes))
    }),
  )

  progress.stream.finish(max_chunk_size, piece => {
    add_chunk("IDAT", piece, bytes => add(edit progress.output, bytes))
  })

  add_chunk("IEND", [], bytes => add(edit progress.output, bytes))
  take progress.output
}

type Progress<O> { stream: Stream, output: O }

fn add_chunk<E>(kind: Str, contents: [u8], add: fn([u8]) fails E) {
  add(u32(contents.size).be_bytes())
  add(kind)
  add(contents)
  add(crc.crc32(crc.crc32(0, kind), contents).be_bytes())
}

// PNG's Sub filter stores each byte's difference from the pixel to its left, so that a stretch of
// one color becomes a run of zeros.
simd fn compress_rows(pixels: [u8], row_size: Size) -> Part {
  require row_size >= 3

  var part = Part(), filtered = List.filled(1 + row_size + 2 * margin, u8(0))
  for row in pixels.chunks(row_size) {
    edit out = filtered[margin + 1..margin + 1 + row.size]
    out[..3].copy_from(row[..3])
    for i in 3..row.size { out[i] = row[i] -% row[i - 3] }
    filtered[margin] = 1
    part.add(edit filtered)
  }

  part
}
