// Keeps track of which tiles a sweep has to update.
part of sweep

// The tiles in which some cell's neighbor has changed since the cell was last updated. Each has a
// 1, and those of a wave are side by side. There's room to mark the places just off the map too.
type Stale {
  now: List<u8>,   // for this sweep
  next: List<u8>,  // for the next, by the tiles of its own slant
  wave_size: Size,
}

fn Stale.new(layout: Layout) -> Stale {
  claim result.fits(layout)

  wave_size = min(layout.strips, layout.levels / 2) + 3
  size = (layout.levels + 2 * layout.strips + 4) * wave_size + layout.strips + 64
  Stale { now: List.filled(size, u8(0)), next: List.filled(size, u8(0)), wave_size }
}

inline fn Stale.index_of(self, place: Place) -> Int {
  (place.level + 2 * place.strip + 3) * @wave_size + place.strip + 1
}

fn Stale.mark_around(edit self, source: Cell) {
  claim @wave_size == old @wave_size
  claim every cell in source.neighbors() {
    is_marked(@now, @index_at(locate(cell).0.strip, locate(cell).0.level))
  }

  for neighbor in source.neighbors() { mark(edit @now, @index_of(locate(neighbor).0), true) }
}

// Which of a wave's tiles are stale, with a bit for each of `count` strips from `first`.
inline fn Stale.find(self, wave: Int, first: Int, count: Int) -> u64 {
  proved require 1 <= count <= 64
  claim @is_found_in(result, wave, first, count)

  at = @index_of(in_wave(wave, first))
  flags = @now[at..at + 64]
  masks.bitmask_x64(k => flags[k] != 0) & (u64.max_value() >> (64 - count))
}

// Records that a tile has been updated, and marks the tiles that have a neighbor of a cell whose
// time was lowered. Those that this sweep has still to come to needn't wait for the next.
inline fn Stale.record(edit self, layout: Layout, tile: Tile, sweep: Sweep) {
  claim is_recorded(old self, self, layout, tile, sweep)

  at = @index_of(tile.place)
  @now[at] = 0
  (level, strip) = (@wave_size, 2 * @wave_size + 1)
  if sweep.direction is :forward {
    mark_after(edit @now, at, level, strip, tile.changes.lowered)
  } else {
    mark_before(edit @now, at, level, strip, tile.changes.lowered)
  }

  overtaking = tile.changes.overtaking
  if sweep.next().slant == sweep.slant {
    mark_same_slant(edit @next, at, level, strip, overtaking, sweep.direction)
  } else {
    middle = @index_of(tiles.across(layout, tile.place))
    mark_other_slant(edit @next, middle, level, strip, overtaking, sweep.direction)
  }
}

// These two mark the tiles that have a neighbor which the sweep passed before one of the cells.
inline fn mark_same_slant(
  edit flags: [u8],
  at: Int,
  level: Int,
  strip: Int,
  cells: Cells,
  direction: Direction,
) {
  claim keeps_marks(old flags, flags), marks_same_slant(flags, at, level, strip, cells, direction)

  proof lanes_have_cells(cells)
  mark(edit flags, at, tiles.lanes_of(cells) != 0)
  if direction is :forward {
    mark_before(edit flags, at, level, strip, cells)
  } else {
    mark_after(edit flags, at, level, strip, cells)
  }
}

inline fn mark_other_slant(
  edit flags: [u8],
  middle: Int,
  level: Int,
  strip: Int,
  cells: Cells,
  direction: Direction,
) {
  claim keeps_marks(old flags, flags),
    marks_other_slant(flags, middle, level, strip, cells, direction)

  proof lanes_have_cells(cells)
  proof finds_cells_beside(cells)
  mark(edit flags, middle, tiles.overlap(cells, beside_middle))
  mark(edit flags, middle - level, tiles.overlap(cells, beside_lower_level))
  mark(edit flags, middle + level, tiles.overlap(cells, beside_higher_level))
  if direction is :forward {
    mark(edit flags, middle - strip, tiles.lanes_of(cells) & west_lane != 0)
  } else {
    mark(edit flags, middle + strip, tiles.lanes_of(cells) & east_lane != 0)
  }
}

// Lane k of a tile's diagonal i is on diagonal 2k - i of the middle tile across it. These are the
// cells that are in or beside each of the three.
const beside_lower_level = cells_where((i, k) => 2 * k - i <= 0)
const beside_middle = cells_where((i, k) => -1 <= 2 * k - i <= lanes)
const beside_higher_level = cells_where((i, k) => 2 * k - i >= lanes - 1)

fn cells_where(is_wanted: fn(Int, Int) -> Bool) -> Cells {
  var cells = [u16(0); lanes]
  for i in 0..lanes { cells[i] = masks.bitmask_x16(k => is_wanted(i, k)) }
  cells
}

const west_lane: u16 = 1
const east_lane: u16 = 1 << (lanes - 1)

// `level` and `strip` are how far it is to the flag for the next of each.
inline fn mark_after(edit flags: [u8], at: Int, level: Int, strip: Int, cells: Cells) {
  claim keeps_marks(old flags, flags), marks_beside(flags, at, level, strip, cells, 1)

  mark(edit flags, at + level, cells[lanes - 1] != 0)
  mark(edit flags, at + strip, cells[lanes - 1] & east_lane != 0)
  mark(edit flags, at + strip - level, tiles.lanes_of(cells) & east_lane != 0)
}

inline fn mark_before(edit flags: [u8], at: Int, level: Int, strip: Int, cells: Cells) {
  claim keeps_marks(old flags, flags), marks_beside(flags, at, level, strip, cells, -1)

  proof lanes_have_cells(cells)
  mark(edit flags, at - level, cells[0] != 0)
  mark(edit flags, at - strip, cells[0] & west_lane != 0)
  mark(edit flags, at - strip + level, tiles.lanes_of(cells) & west_lane != 0)
}

inline fn mark(edit flags: [u8], at: Int, is_stale: Bool) {
  claim keeps_marks(old flags, flags), if is_stale { is_marked(flags, at) }

  flags[at] |= u8(is_stale)
}
