import codec

expect adler32("Wikipedia") == 0x11e6_0398

// The expected bytes were checked with another zlib.
test "runs of each size of code are compressed" {
  bytes =
    concat(["abbccc", "d".repeat(4), "e".repeat(12), "f".repeat(130), List.filled(600, u8(200))])
  expect codec.hex(compress(bytes))
    == "78014b4c4a4a4e4e4e018254249036e0e0c4880727463c3841030000f8291145"
}

test "a small picture makes a whole file" {
  pixels = Grid<Pixel> { width: 2, height: 1, values: [[255, 0, 0], [0, 0, 255]] }
  expect codec.hex(encode(pixels))
    == "89504e470d0a1a0a"
      + "0000000d49484452000000020000000108020000007b40e8dd"
      + "0000000f49444154780163fccfc0c0c8f01f00070a0201806f3bc1"
      + "0000000049454e44ae426082"
}
