// Stores a map in blocks of short diagonals, each of which is one vector.
//
// The map is cut into strips that are `lanes` columns wide. A cell in a strip's column k is in lane
// k of the strip's diagonal y + k, so diagonals rise to the east. A block is `lanes` diagonals in a
// row, and so covers a parallelogram of the map. Lanes that are off the map hold infinity.
//
// Two of the four sweeps need diagonals that fall to the east. Those are picked out of the same
// blocks as they're needed, since a second copy of the map wouldn't fit in the processor's cache.
import ./grid { Cell }

// That's two AVX2 vectors of F32s, or one of AVX-512.
pub const lanes = 16

pub type Vector = [F32; lanes]
pub type Block = [Vector; lanes]

pub const blank: Block = [[F32.infinity(); lanes]; lanes]

// Where a block is. Its level counts the blocks to the north of it in its strip.
pub data Place { strip: Int, level: Int }

pub inline fn Place.moved(self, strips: Int, levels: Int) -> Place {
  Place { strip: @strip + strips, level: @level + levels }
}

pub inline fn Place.cell(self, diagonal: Int, lane: Int) -> Cell {
  Cell { x: @strip * lanes + lane, y: @level * lanes + diagonal - lane }
}

// Returns a cell's block, its diagonal in that block, and its lane.
pub inline fn locate(cell: Cell) -> (Place, Int, Int) {
  lane = cell.x.floor_mod(lanes)
  diagonal = cell.y + lane
  place = Place { strip: cell.x.floor_div(lanes), level: diagonal.floor_div(lanes) }
  (place, diagonal.floor_mod(lanes), lane)
}

pub data Layout { width: Size, height: Size, strips: Size, levels: Size }

pub fn Layout.new(width: Size, height: Size) -> Layout {
  levels = (height + lanes - 1).ceil_div(lanes)
  Layout { width, height, strips: width.ceil_div(lanes), levels }
}

pub spec fn Layout.fits(self, width: Int, height: Int) -> Bool {
  @width == width
    and @height == height
    and @strips == width.ceil_div(lanes)
    and @levels == (height + lanes - 1).ceil_div(lanes)
}

// Blocks are numbered level by level. There's a border of blank ones, so that the map's edges are
// no special case. One strip of it serves both the east and the west.
pub inline fn Layout.index_of(self, place: Place) -> Int {
  (place.level + 1) * @level_size() + place.strip + 1
}

pub spec fn Layout.index_at(self, strip: Int, level: Int) -> Int {
  (level + 1) * (@strips + 1) + strip + 1
}

pub spec fn Layout.has(self, place: Place) -> Bool {
  0 <= place.strip < @strips and 0 <= place.level < @levels
}

// Only the border's blocks serve two places.
pub proof fn indexes_differ(
  layout: Layout,
  strip: Int,
  level: Int,
  other_strip: Int,
  other_level: Int,
) {
  require 0 <= strip < layout.strips, -1 <= other_strip <= layout.strips
  claim if layout.index_at(strip, level) == layout.index_at(other_strip, other_level) {
    strip == other_strip and level == other_level
  }
}

pub inline fn Layout.nearest(self, place: Place) -> Place {
  Place { ..place, level: place.level.clamp(-1, @levels) }
}

pub inline fn Layout.level_size(self) -> Int { @strips + 1 }

pub inline fn Layout.count(self) -> Int { (@levels + 2) * @level_size() + 1 }

// Slides each lane along a column of vectors by its own number, so that lane k of the result's
// vector i is from `vector_at(i + k)`. It takes a round of blends for each bit of k.
pub inline fn shear<count>(vector_at: fn(Int) -> Vector) -> [Vector; count] {
  claim every i in 0..count {
    every k in 0..lanes { identical(result[i][k], vector_at(i + k)[k]) }
  }

  var work = [[F32(0); lanes]; 2 * lanes]
  for i in 0..count + 7 {
    invariant every j in 0..i {
      every k in 0..lanes { identical(work[j][k], vector_at(j + k / 8 * 8)[k]) }
    }

    work[i] = blend(k => k & 8 != 0, vector_at(i + 8), vector_at(i))
  }

  advance(edit work, count + 3, 4)
  advance(edit work, count + 1, 2)

  var sheared = [[F32(0); lanes]; count]
  for i in 0..count {
    invariant every j in 0..i {
      every k in 0..lanes { identical(sheared[j][k], work[j + k % 2][k]) }
    }

    sheared[i] = blend(k => k & 1 != 0, work[i + 1], work[i])
  }

  sheared
}

// In the first `count` vectors, moves the lanes whose numbers have this bit earlier by that many.
inline fn advance(edit work: [Vector; 2 * lanes], count: Int, bit: Int) {
  proved require bit is 2 | 4, count + bit <= 2 * lanes
  claim every i in 0..count {
    every k in 0..lanes {
      identical(work[i][k], (old work)[if k & bit != 0 { i + bit } else { i }][k])
    }
  }

  for i in 0..count { work[i] = blend(k => k & bit != 0, work[i + bit], work[i]) }
}

// Undoes `shear` for half a block. Lane k of the result's vector i is from `vector_at(i - k)` if
// that's from 0 to 7, and is otherwise of no use.
pub inline fn unshear(vector_at: fn(Int) -> Vector) -> [Vector; 23] {
  claim every i in 0..8 {
    every k in 0..lanes { identical(result[i + k][k], vector_at(i)[k]) }
  }

  var work = [[F32(0); lanes]; 23]
  for i in 0..8 {
    invariant every j in 0..i { identical(work[j], vector_at(j)) }

    work[i] = vector_at(i)
  }

  spec start = work
  delay(edit work, 8, 1)
  prove is_delayed(start, work, 2)
  delay(edit work, 9, 2)
  prove is_delayed(start, work, 4)
  delay(edit work, 11, 4)
  prove is_delayed(start, work, 8)
  delay(edit work, 15, 8)
  work
}

spec fn is_delayed(start: [Vector; 23], work: [Vector; 23], period: Int) -> Bool {
  require period is 2 | 4 | 8 | 16

  every i in 0..8 {
    every k in 0..lanes { identical(work[i + k % period][k], start[i][k]) }
  }
}

// In the first `count` vectors, moves the lanes whose numbers have this bit later by that many.
inline fn delay(edit work: [Vector; 23], count: Int, bit: Int) {
  proved require bit is 1 | 2 | 4 | 8, bit <= count <= 23 - bit
  claim every i in 0..count {
    every k in 0..lanes {
      identical(work[if k & bit != 0 { i + bit } else { i }][k], (old work)[i][k])
    }
  }

  for i in 0..bit { work[count + i] = work[count + i - bit] }

  spec extended = work
  for i in reverse bit..count {
    invariant every j in 0..23 { i <= j < count or identical(work[j], extended[j]) }
    invariant every j in i..count {
      every k in 0..lanes {
        identical(work[j][k], extended[if k & bit != 0 { j - bit } else { j }][k])
      }
    }

    work[i] = blend(k => k & bit != 0, work[i - bit], work[i])
  }
}

pub inline fn blend(is_first: fn(Int) -> Bool, first: Vector, second: Vector) -> Vector {
  vector_of(k => if is_first(k) { first[k] } else { second[k] })
}

pub inline fn vector_of(lane: fn(Int) -> F32) -> Vector {
  var vector = [F32(0); lanes]
  for k in 0..lanes { vector[k] = lane(k) }
  vector
}

// These are one instruction each, where min and max take several to allow for NaN.
pub inline fn lesser(a: F32, b: F32) -> F32 {
  if a < b { a } else { b }
}

pub inline fn greater(a: F32, b: F32) -> F32 {
  if a > b { a } else { b }
}
