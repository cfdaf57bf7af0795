// A set of a rectangle's cells, with one bit for each.
import ./grid { Cell }

// Each row begins a new word, and has its westmost cell in the lowest bit. The bits past a row's
// end are never set.
pub type CellSet { pub readonly width: Size, pub readonly height: Size, words: List<u64> }

pub fn CellSet.new(width: Size, height: Size) -> CellSet {
  CellSet { width, height, words: List.filled(width.ceil_div(64) * height, u64(0)) }
}

inline fn CellSet.row_size(self) -> Int { (@width + 63) / 64 }

// It has no cell that's outside the rectangle.
pub inline fn CellSet.has(self, cell: Cell) -> Bool {
  0 <= cell.x < @width
    and 0 <= cell.y < @height
    and ((@words[cell.y * @row_size() + cell.x / 64] >> (cell.x % 64)) & 1) == 1
}

// Adds the cells of row y from column `first` to `last`, if there are any.
pub inline fn CellSet.add_run(edit self, y: Int, first: Int, last: Int) {
  require 0 <= y < @height, 0 <= first, last < @width

  if first > last { return }

  edit row = @words.chunk(y, @row_size())
  var bits = u64.max_value() <<% (first % 64)
  for word in first / 64..last / 64 {
    row[word] |= bits
    bits = u64.max_value()
  }

  row[last / 64] |= bits & (u64.max_value() >> (63 - last % 64))
}

pub fn CellSet.without(take self, other: CellSet) -> CellSet {
  require other.width == @width, other.height == @height

  for i, word in other.words { @words[i] &= ~word }
  self
}
