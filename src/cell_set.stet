// A set of a rectangle's cells, with one bit for each.
import masks
import ./grid { Cell }

// Each row begins a new word, and has its westmost cell in the lowest bit. The bits past a row's
// end are never set.
pub type CellSet { pub readonly width: Size, pub readonly height: Size, words: List<u64> }
  where words.size == (width + 63) / 64 * height

pub fn CellSet.new(width: Size, height: Size) -> CellSet {
  claim result.width == width, result.height == height
  claim every y in 0..height {
    every x in 0..width { not result.has_at(x, y) }
  }

  CellSet { width, height, words: List.filled(width.ceil_div(64) * height, u64(0)) }
}

inline fn CellSet.row_size(self) -> Int { (@width + 63) / 64 }

// This has a value everywhere, so claims can use it freely.
pub spec fn CellSet.has_at(self, x: Int, y: Int) -> Bool {
  opaque
  if not (0 <= x < @width and 0 <= y < @height) { return false }
  word = @words.get(y * ((@width + 63) / 64) + x / 64) else return false
  has_bit(word, x % 64)
}

// It has no cell that's outside the rectangle.
pub inline fn CellSet.has(self, cell: Cell) -> Bool {
  claim result == @has_at(cell.x, cell.y)

  0 <= cell.x < @width
    and 0 <= cell.y < @height
    and ((@words[cell.y * @row_size() + cell.x / 64] >> (cell.x % 64)) & 1) == 1
}

// Adds the cells of row y from column `first` to `last`, if there are any.
pub inline fn CellSet.add_run(edit self, y: Int, first: Int, last: Int) {
  require 0 <= y < @height, 0 <= first, last < @width

  claim @width == old @width, @height == old @height
  claim every row in 0..@height {
    every x in 0..@width {
      @has_at(x, row) == ((old self).has_at(x, row) or (row == y and first <= x <= last))
    }
  }

  if first > last { return }

  start = y * @row_size()
  for i in first / 64..last / 64 + 1 {
    invariant every at in 0..@words.size {
      every k in 0..64 {
        has_bit(@words[at], k)
          == (has_bit((old @words)[at], k)
            or (at < start + i and first <= 64 * (at - start) + k <= last))
      }
    }

    @words[start + i] = with_bits(@words[start + i], max(first - 64 * i, 0), min(last - 64 * i, 63))
  }

  prove every row in 0..@height {
    every x in 0..@width {
      @has_at(x, row) == ((old self).has_at(x, row) or (row == y and first <= x <= last))
    }
  } by {
    grid.has_own_index(@row_size(), @height, x / 64, row)
    prove row == y or (row + 1) * @row_size() <= start or start + @row_size() <= row * @row_size()
  }
}

pub fn CellSet.add(edit self, cell: Cell) { @add_run(cell.y, cell.x, cell.x) }

spec fn has_bit(word: u64, k: Int) -> Bool { 0 <= k < 64 and ((word >> k) & 1) == 1 }

inline fn with_bits(word: u64, low: Int, high: Int) -> u64 {
  require 0 <= low < 64, 0 <= high < 64
  claim every k in 0..64 { has_bit(result, k) == (has_bit(word, k) or low <= k <= high) }

  word | ((u64.max_value() <<% low) & (u64.max_value() >> (63 - high)))
}

pub fn CellSet.without(take self, other: CellSet) -> CellSet {
  require other.width == @width, other.height == @height

  claim result.width == other.width, result.height == other.height
  claim every y in 0..other.height {
    every x in 0..other.width {
      result.has_at(x, y) == ((old self).has_at(x, y) and not other.has_at(x, y))
    }
  }

  for i, word in other.words { @words[i] &= ~word }
  self
}

pub fn CellSet.within(take self, other: CellSet) -> CellSet {
  require other.width == @width, other.height == @height

  for i, word in other.words { @words[i] &= word }
  self
}

pub fn CellSet.union(take self, other: CellSet) -> CellSet {
  require other.width == @width, other.height == @height

  for i, word in other.words { @words[i] |= word }
  self
}

// Visits the columns of a row's cells, from the west.
pub inline fn CellSet.for_each_in_row(self, y: Int, visit: fn(Int)) {
  for i, word in @words.chunk(y, @row_size()) {
    var left = word
    while left != 0 {
      visit(64 * i + masks.first_set_bit(left))
      left = masks.clear_first_set_bit(left)
    }
  }
}

// Its cells and those that share a side with them, or else a side or a corner.
pub fn CellSet.grown(self, with_corners: Bool) -> CellSet {
  size = @row_size()
  var words = copy @words, wide = List.filled(size, u64(0))
  for y in 0..@height {
    row = @words.chunk(y, size)
    for i, word in row { wide[i] = word | (word <<% 1) | (word >> 1) }
    for i in 1..size {
      wide[i] |= row[i - 1] >> 63
      wide[i - 1] |= row[i] <<% 63
    }

    wide[size - 1] &= u64.max_value() >> (64 * size - @width)
    for near in max(y - 1, 0)..min(y + 2, @height) {
      edit into = words.chunk(near, size)
      for i, word in if with_corners or near == y { wide[..] } else { row } { into[i] |= word }
    }
  }

  CellSet { width: @width, height: @height, words }
}

// Each cell becomes a square that's `scale` cells wide.
pub fn CellSet.enlarged(take self, scale: Int) -> CellSet {
  if scale == 1 { return self }

  var large = CellSet(@width * scale, @height * scale)
  for y in 0..large.height {
    @for_each_in_row(y / scale, x => large.add_run(y, x * scale, (x + 1) * scale - 1))
  }

  large
}
