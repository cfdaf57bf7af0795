import codec
import ./plain_png

fn part_of(bytes: [u8]) -> Part {
  var part = Part(), padded = concat([[u8(0); margin], bytes, [u8(0); margin]])
  part.add(edit padded)
  part
}

fn joined(parts: [Part], size: Size) -> List<u8> {
  var pieces = List<List<u8>>()
  var stream = Stream()
  for part in parts { stream.add(part, size, piece => pieces.push(piece.list())) }
  stream.finish(size, piece => pieces.push(piece.list()))
  expect pieces[..pieces.size - 1].all(piece => piece.size == size)
  pieces.flatten()
}

fn compress(bytes: [u8]) -> List<u8> { joined([part_of(bytes)], 1000) }

expect part_of("Wikipedia").checksum.value() == 0x11e6_0398

// The expected bytes were checked with another zlib.
test "runs of each size of code are compressed" {
  bytes =
    concat(["abbccc", "d".repeat(4), "e".repeat(12), "f".repeat(130), List.filled(600, u8(200))])
  expect codec.hex(compress(bytes))
    == "78014b4c4a4a4e4e4e018254249036e0e0c4880727463c3841030000f8291145"
}

test "a run of any length is compressed as the plain version does it" {
  bytes = concat(["x".repeat(each(1, 62)), List.filled(each(0..800), u8(255)), each("", "x")])
  expect compress(bytes) == plain_png.compress(bytes)
}

test "so are parts that are joined" (runs: List<(u8, u8)>, size: u8) {
  // Each part ends with a byte that no other has, so that no run would cross into the next.
  var parts = List<List<u8>>()
  for some_runs in runs.chunks(5) {
    parts.push(some_runs.flat_map(((byte, count)) => List.filled(count % 7, byte | 1)))
    parts[parts.size - 1].push(u8(2 * (parts.size % 2)))
  }

  expect joined(parts.map(part => part_of(part)), 1 + Int(size))
    == plain_png.compress(parts.flatten())
}

test "the checksum of many large bytes is right" {
  bytes = List.filled(40_001, u8(255))
  expect compress(bytes) == plain_png.compress(bytes)
}
