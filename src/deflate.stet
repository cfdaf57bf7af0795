// Makes a zlib stream of one block with DEFLATE's fixed codes, whose only matches are runs of one
// byte. Its parts are compressed separately, and then joined.
import masks

// The spare bytes that have to come before and after what's compressed.
pub const margin = 128

// DEFLATE can repeat up to 258 bytes, but that one length has a code that follows no pattern.
const min_repeat = 3
const max_repeat = 257

data Code { bits: u32, size: u8 where it <= 18 }

const literal_codes = table_of(byte => symbol_code(byte))

// A count that's too small to repeat has an empty code.
const repeat_codes = table_of(count => {
  if count < min_repeat { Code { bits: 0, size: 0 } } else { repeat_code(count) }
})

fn table_of(code_for: fn(Int) -> Code) -> [Code; 256] {
  var codes = [Code { bits: 0, size: 0 }; 256]
  for i in 0..256 { codes[i] = code_for(i) }
  codes
}

// Repeats the last byte, which is a distance whose code is five zeros (RFC 1951, section 3.2.5).
fn repeat_code(count: Int) -> Code {
  excess = count - min_repeat
  extra_size = max(u64(excess).bit_width() - 3, 0)
  symbol = symbol_code(257 + 4 * extra_size + (excess >> extra_size))
  extra = u32(excess & ((1 << extra_size) - 1))
  Code { bits: symbol.bits | (extra << symbol.size), size: u8(extra_size + 5) + symbol.size }
}

// The fixed Huffman codes, which are written from their highest bit (RFC 1951, section 3.2.6).
fn symbol_code(symbol: Int) -> Code {
  (code, size) = match symbol {
    0..=143 => (0x30 + symbol, 8)
    144..=255 => (0x190 + symbol - 144, 9)
    256..=279 => (symbol - 256, 7)
    else => (0xc0 + symbol - 280, 8)
  }

  Code { bits: u32(code).reverse_bits() >> (32 - size), size: u8(size) }
}

// A place in a stream of bits, with the bits of the byte that's under way.
data Cursor { at: Size = 0, pending: u64 = 0, count: Int where 0 <= it < 8 = 0 }

// There have to be eight bytes of room at the cursor.
inline fn Cursor.put(edit self, edit out: [u8], bits: u64, size: Int) {
  require 0 <= size <= 56

  word = @pending | (bits <<% @count)
  total = @count + size
  out.store_le64(@at, word)
  (@at, @pending, @count) = (@at + (total >> 3), word >> (total & 56), total & 7)
}

inline fn Cursor.put_code(edit self, edit out: [u8], code: Code) {
  @put(edit out, code.bits, code.size)
}

// Some compressed bytes, which needn't end on a byte's boundary.
pub type Part { out: List<u8> = [], end: Cursor = Cursor {}, checksum: Adler = Adler {} }

pub fn Part.new() -> Part { Part {} }

// Compresses what's between the margins, which it overwrites. No run goes on from an earlier call.
pub fn Part.add(edit self, edit padded: [u8]) {
  require padded.size > 2 * margin

  end = padded.size - margin
  padded[margin - 1] = ~padded[margin]
  padded[end..].fill(0)
  @checksum.add(padded[margin..], end - margin)

  padded[end] = ~padded[end - 1]
  @out.grow_to(@end.at + 9 * (end - margin) / 8 + 16, 0)
  @end = put_runs(padded, edit @out, @end)
}

simd fn put_runs(padded: [u8], edit out: [u8], start: Cursor) -> Cursor {
  require padded.size > 2 * margin

  end = padded.size - margin
  var cursor = start, covered_from = margin
  for at in margin..end by 64 {
    // A byte is covered by a repeat if it's one of three in a row that each equal the one before.
    window = padded[at - 3..at + 66]
    var same = [u64(0); 5]
    for i in 0..5 {
      same[i] = masks.bitmask_x64(k => window[k + i + 1] == window[k + i])
    }

    covered = same[2] & ((same[0] & same[1]) | (same[1] & same[3]) | (same[3] & same[4]))

    var literals = ~covered
    if end - at < 64 { literals &= (u64(1) << (end - at)) - 1 }
    if literals == 0 { continue }

    // Only the run that comes before a window's first literal can be long.
    var offset = masks.first_set_bit(literals)
    if at + offset - covered_from > 255 {
      cursor = put_long_run(padded[covered_from], at + offset - covered_from, edit out, cursor)
      covered_from = at + offset
    }

    var run_start = covered_from - at
    while literals != 0 {
      offset = masks.first_set_bit(literals)
      repeat = repeat_codes[offset - run_start]
      literal = literal_codes[window[3 + offset]]
      cursor.put(
        edit out,
        u64(repeat.bits) | (u64(literal.bits) << repeat.size),
        Int(repeat.size) + literal.size,
      )
      run_start = offset + 1
      literals = masks.clear_first_set_bit(literals)
    }

    covered_from = at + run_start
  }

  put_long_run(padded[end - 1], end - covered_from, edit out, cursor)
}

// Puts `count` more of the byte that was just put. Each repeat follows a literal of its own.
fn put_long_run(byte: u8, count: Int, edit out: [u8], start: Cursor) -> Cursor {
  var cursor = start, left = count
  while left > 0 {
    if left >= min_repeat {
      cursor.put_code(edit out, repeat_code(min(left, max_repeat)))
      left -= min(left, max_repeat)
    }

    if left > 0 {
      cursor.put_code(edit out, literal_codes[byte])
      left -= 1
    }
  }

  cursor
}

// A whole stream, as far as it has been put together and not yet passed on.
pub type Stream { out: List<u8>, end: Cursor, checksum: Adler }

pub fn Stream.new() -> Stream {
  var out = List.filled(16, u8(0)), end = Cursor {}
  end.put(edit out, 0x0178, 16)
  end.put(edit out, 0b011, 3)  // the last block, with fixed codes
  Stream { out, end, checksum: Adler {} }
}

// Passes on as many pieces of `size` bytes as are then ready.
pub fn Stream.add<E>(edit self, part: Part, size: Size, pass_on: fn([u8]) fails E) {
  require size > 0

  @out.grow_to(@end.at + part.end.at + 16, 0)
  @end = put_part(part, edit @out, @end)
  @checksum = @checksum.then(part.checksum)
  while @end.at >= size {
    pass_on(@out[..size])
    @end.at -= size
    @out.copy_items(size, 0, @end.at)
  }
}

pub fn Stream.finish<E>(edit self, size: Size, pass_on: fn([u8]) fails E) {
  require size > 0

  @end.put_code(edit @out, symbol_code(256))  // the end of the block
  @end.put(edit @out, 0, (8 - @end.count) % 8)
  @out.store_be32(@end.at, @checksum.value())
  for piece in @out[..@end.at + 4].chunks(size) { pass_on(piece) }
}

simd fn put_part(part: Part, edit out: [u8], start: Cursor) -> Cursor {
  var cursor = start
  whole = part.out[..part.end.at]
  if whole.size > 0 {
    cursor.put(edit out, whole[0], 8)
    edit rest = out[cursor.at..cursor.at + whole.size - 1]
    for i in 0..rest.size {
      rest[i] = u8.wrap((u16(whole[i]) | (u16(whole[i + 1]) << 8)) >> (8 - cursor.count))
    }

    cursor.at += whole.size - 1
    cursor.pending = u64(whole[whole.size - 1]) >> (8 - cursor.count)
  }

  cursor.put(edit out, part.end.pending, part.end.count)
  cursor
}

const adler_modulus = 65_521

// Adler-32's two sums as they'd be if both began at 0, and the count of bytes.
data Adler { low: Int = 0, high: Int = 0, count: Int = 0 }

fn Adler.then(self, next: Adler) -> Adler {
  Adler {
    low: (@low + next.low) % adler_modulus,
    high: (@high + next.count * @low + next.high).floor_mod(adler_modulus),
    count: (@count + next.count) % adler_modulus,
  }
}

fn Adler.value(self) -> u32 {
  u32((@high + @count) % adler_modulus * 65_536 + (@low + 1) % adler_modulus)
}

// Adds the first `count` bytes, which have to be followed by 15 zeros.
simd fn Adler.add(edit self, bytes: [u8], count: Size) {
  for start in 0..count by 16_384 {
    size = min(count - start, 16_384)
    block = bytes[start..start + size.round_up(16)]

    // Each lane keeps the two sums for every sixteenth byte, which in one block can't overflow.
    var lows = [u32(0); 16], highs = [u32(0); 16]
    for step in 0..block.size / 16 {
      for k in 0..16 {
        lows[k] +%= block[16 * step + k]
        highs[k] +%= lows[k]
      }
    }

    var sums = Adler { count: size }
    for k in 0..16 {
      sums.low += lows[k]
      sums.high += 16 * Int(highs[k]) - (k + block.size - size) * lows[k]
    }

    self = @then(sums)
  }
}
