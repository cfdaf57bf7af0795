// Reads a row of elevations with vector instructions, if it's written the way that programs write
// them: with spaces between the numbers, and the same count of decimals in each.
import masks
import ./elevations { Row }

// The bytes that have to be there before a row and after it. They can hold anything.
pub const margin = 72

const each_byte: u64 = 0x0101_0101_0101_0101

// Room for the row that's being read. One serves any number of rows.
pub type Scratch { words: List<u64> = [], numbers: List<i32> = [] }

pub fn Scratch.new() -> Scratch { Scratch {} }

// Reads `text[start..end]`, which has a space on each side of it. Returns none if that's anything
// but such a row, or has a number of more than seven characters.
pub fn Scratch.read_row(edit self, text: [u8], start: Size, end: Size) -> Row? {
  require margin <= start < end, end + margin <= text.size

  line = text[start..end]
  first = line[..line.find_or_end(' ')]
  decimals = if first.find('.') is some(point) { first.size - 1 - point } else { 0 }
  if decimals > 5 { return none }

  @words.grow_to(line.size / 2 + 64, 0)
  count = find_words(text, start, end + 1, edit @words)

  // The last vector is filled up with copies of the first word.
  padded = count.round_up(16)
  @words[count..padded].fill(@words[0])
  @numbers.grow_to(padded, 0)
  is_read = decode(@words[..padded], decimals, false, edit @numbers[..padded])
    or decode(@words[..padded], decimals, true, edit @numbers[..padded])

  if is_read { Row.of_decimals(@numbers[..count], decimals) } else { none }
}

// Stores the eight bytes that each word ends with, its last in the lowest, and returns the count.
simd fn find_words(text: [u8], start: Size, end: Size, edit words: [u64]) -> Size {
  require 8 <= start <= end, end + 64 <= text.size

  var count = 0
  for at in start..end by 64 {
    window = text[at - 8..at + 64]
    spaces = masks.bitmask_x64(k => window[8 + k] == ' ')
    var ends = spaces & ~masks.bitmask_x64(k => window[7 + k] == ' ')
    if end - at < 64 { ends &= (u64(1) << (end - at)) - 1 }

    // Words are taken five at a time, since a few too many cost less than a wrong guess at a
    // branch.
    found = ends.count_ones()
    edit out = words[count..count + 35]
    for group in 0..32 by 5 {
      if group >= found { break }
      for k in 0..5 {
        out[group + k] = window.load_be64(ends.trailing_zeros())
        ends &= ends -% 1
      }
    }

    count += found
  }

  count
}

// Turns each word into a whole number, by leaving out its point. Returns false unless each is
// digits with `decimals` of them after a point, and at least one before it.
simd fn decode(words: [u64], decimals: Int, allows_minus: Bool, edit numbers: [i32]) -> Bool {
  require 0 <= decimals <= 5, numbers.size == words.size

  // Most maps have no minus signs, and get a shorter loop of their own.
  if allows_minus {
    decode_each(words, decimals, true, edit numbers)
  } else {
    decode_each(words, decimals, false, edit numbers)
  }
}

inline fn decode_each(
  words: [u64],
  decimals: Int,
  allows_minus: Bool,
  edit numbers: [i32],
) -> Bool {
  require 0 <= decimals <= 5, numbers.size == words.size

  // `point` has a 1 in the byte where the point belongs. Adding `headroom` sets the top bit of a
  // byte that's over 9, or of that one if it's over 0.
  point = if decimals == 0 { 0 } else { u64(1) << (8 * decimals) }
  zeros = each_byte * '0' - point * ('0' - '.')
  headroom = each_byte * (0x7f - 9) + point * 9
  fraction = point -% 1
  shortest = max(point << 16, 1 << 8)

  var faults = [u64(0); 16]
  for at in 0..words.size / 16 {
    var joined = [u64(0); 16], signs = [u64(0); 16]
    for k in 0..16 {
      word = words[16 * at + k]
      digits = word ^ zeros
      others = ((digits +% headroom) | digits) & (each_byte << 7)

      // `stop` has a 1 in the first byte that's no part of the number, or is 0 if all eight are.
      stop = (others & (0 -% others)) >> 7
      stop_byte = (stop <<% 8) -% stop
      is_negative = allows_minus and (word ^ (each_byte * '-')) & stop_byte == 0
      space = if is_negative { stop_byte <<% 8 } else { stop_byte }
      is_misshapen = (stop < shortest) | (allows_minus and space == 0)
      faults[k] |= if is_misshapen { 1 } else { (word ^ (each_byte * ' ')) & space }

      kept = digits & (stop -% 1)
      joined[k] = (kept & fraction) | ((kept >> 8) & ~fraction)
      signs[k] = if is_negative { u64.max_value() } else { 0 }
    }

    var found = [i32(0); 16]
    for k in 0..16 {
      low = four_digits(u32.wrap(joined[k]))
      size = low +% four_digits(u32.wrap(joined[k] >> 32)) *% 10_000
      found[k] = i32.wrap((size ^ u32.wrap(signs[k])) -% u32.wrap(signs[k]))
    }

    for k in 0..16 { numbers[16 * at + k] = found[k] }
  }

  faults == [0; 16]
}

// The number whose digits are these bytes, with the last in the lowest.
inline fn four_digits(digits: u32) -> u32 {
  pairs = digits -% ((digits >> 8) & 0x00ff_00ff) *% (256 - 10)
  pairs -% (pairs >> 16) *% (65_536 - 100)
}
