// Writes a PNG file the slow and obvious way, a byte at a time.
import crc
import cursor/low_bits { Writer }
import ./grid { Grid }
import ./png_file { Pixel }

pub fn encode(pixels: Grid<Pixel>) -> List<u8> {
  var header = List<u8>()
  header.put_be32(u32(pixels.width))
  header.put_be32(u32(pixels.height))
  header.extend([8, 2, 0, 0, 0])  // 8 bits a channel, RGB, and no interlacing

  var file: List<u8> = [0x89, 'P', 'N', 'G', '\r', '\n', 0x1a, '\n']
  add_chunk(edit file, "IHDR", header)
  for piece in compress(filtered(pixels)).chunks(1 << 20) { add_chunk(edit file, "IDAT", piece) }
  add_chunk(edit file, "IEND", [])
  file
}

fn add_chunk(edit file: List<u8>, kind: Str, contents: [u8]) {
  file.put_be32(u32(contents.size))
  file.extend(kind)
  file.extend(contents)
  file.put_be32(crc.crc32(crc.crc32(0, kind), contents))
}

// PNG's Sub filter stores each byte's difference from the pixel to its left, so that a stretch of
// one color becomes a run of zeros.
fn filtered(pixels: Grid<Pixel>) -> List<u8> {
  var bytes = List<u8>()
  for row in pixels.values.chunks(pixels.width) {
    bytes.push(1)
    var left: Pixel = [0; 3]
    for pixel in row {
      for channel in 0..3 { bytes.push(pixel[channel] -% left[channel]) }
      left = pixel
    }
  }

  bytes
}

// DEFLATE can repeat up to 258 bytes, but that one length has a code that follows no pattern.
const min_repeat = 3
const max_repeat = 257

// A zlib stream of one block with DEFLATE's fixed codes, whose only matches are runs of one byte.
pub fn compress(bytes: [u8]) -> List<u8> {
  var bits = Writer.append_to([0x78, 0x01]), at = 0
  bits.put(0b011, 3)  // the last block, with fixed codes
  while at < bytes.size {
    byte = bytes[at]
    put_symbol(edit bits, byte)
    at += 1

    ahead = bytes[at..].first_items(max_repeat)
    repeats = ahead.find_where(next => next != byte) else ahead.size
    if repeats >= min_repeat {
      put_repeat(edit bits, repeats)
      at += repeats
    }
  }

  put_symbol(edit bits, 256)  // the end of the block
  var stream = bits.finish()
  stream.put_be32(adler32(bytes))
  stream
}

// Repeats the last byte (RFC 1951, section 3.2.5).
fn put_repeat(edit bits: Writer, count: Int) {
  excess = count - min_repeat
  extra_bits = max(u64(excess).bit_width() - 3, 0)
  put_symbol(edit bits, 257 + 4 * extra_bits + (excess >> extra_bits))
  bits.put(excess, extra_bits)
  bits.put(0, 5)  // a distance of 1
}

// The fixed Huffman codes, which are written from their highest bit (RFC 1951, section 3.2.6).
fn put_symbol(edit bits: Writer, symbol: Int) {
  (code, size) = match symbol {
    0..=143 => (0x30 + symbol, 8)
    144..=255 => (0x190 + symbol - 144, 9)
    256..=279 => (symbol - 256, 7)
    else => (0xc0 + symbol - 280, 8)
  }

  bits.put(Int(u32(code).reverse_bits() >> (32 - size)), size)
}

fn adler32(bytes: [u8]) -> u32 {
  var low = 1, high = 0
  for block in bytes.chunks(4096) {
    for byte in block {
      low += byte
      high += low
    }

    (low, high) = (low % 65_521, high % 65_521)
  }

  u32(high * 65_536 + low)
}
