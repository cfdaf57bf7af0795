// The arrival times from one source. Only the blocks that the sweeps have come to take any room.
import ./blocks { Block, Layout, Place, Vector, blank, greater, lanes, locate, vector_of }
import ./grid { Cell, Grid }

pub data Times {
  layout: Layout,
  source: Cell,

  // The sweeps only worked out the times that are less than this.
  horizon: F32,

  // Where each of the layout's blocks is in `blocks`. The first of those always stays blank, and is
  // shared by all the places that have no times yet.
  slots: List<u32>,
  blocks: List<Block>,
  places: List<Place>,  // those that have blocks of their own
}

// The times before any sweep. A source that's on impassable ground doesn't even reach itself.
pub fn Times.new(layout: Layout, source: Cell, is_passable: Bool, horizon: F32) -> Times {
  proved require layout.has(locate(source).0)
  claim result.source == source,
    result.layout == layout,
    identical(result.horizon, horizon),
    result.is_sound()
  claim every x in -1..layout.strips * lanes + 1 {
    every y in -lanes..layout.levels * lanes + 1 {
      identical(
        result.time_at(x, y),
        if is_passable and x == source.x and y == source.y { 0.0 } else { F32.infinity() },
      )
    }
  }

  slots = List.filled(layout.count(), u32(0))
  var times = Times { layout, source, horizon, slots, blocks: [blank], places: [] }
  times.blocks.reserve(layout.count())
  if is_passable {
    (place, diagonal, lane) = locate(source)
    slot = times.slot_to_edit(place)
    times.blocks[slot][diagonal][lane] = 0.0
  }

  times
}

// What's stored for a place or a cell. These have a value everywhere, so claims can use them
// freely.
pub spec fn Times.block_at(self, strip: Int, level: Int) -> Block {
  @block_numbered(@layout.index_at(strip, level))
}

pub spec fn Times.block_numbered(self, index: Int) -> Block {
  slot = @slots.get(index) else return blank
  @blocks.get(slot) else blank
}

// Places share no block but the blank one, so a write to one place changes no other.
pub spec fn Times.is_sound(self) -> Bool {
  @blocks.size > 0
    and identical(@blocks[0], blank)
    and (every slot in @slots { slot < @blocks.size })
    and every a in 0..@slots.size {
      every b in 0..@slots.size { a == b or @slots[a] == 0 or @slots[a] != @slots[b] }
    }
}

pub spec fn Times.is_set_like(self, other: Times) -> Bool {
  @layout == other.layout and @source == other.source and identical(@horizon, other.horizon)
}

// It has the same times as `earlier`, and those that had blocks of their own haven't moved.
pub spec fn Times.extends(self, earlier: Times) -> Bool {
  @is_set_like(earlier)
    and @slots.size == earlier.slots.size
    and (every index in 0..@slots.size {
      earlier.slots[index] == 0 or @slots[index] == earlier.slots[index]
    })
    and every index in 0..@slots.size {
      identical(@block_numbered(index), earlier.block_numbered(index))
    }
}

pub spec fn Times.time_at(self, x: Int, y: Int) -> F32 {
  opaque
  lane = x.floor_mod(lanes)
  @block_at(x.floor_div(lanes), (y + lane).floor_div(lanes))[(y + lane).floor_mod(lanes)][lane]
}

pub spec fn Times.known_at(self, x: Int, y: Int) -> F32 {
  if @time_at(x, y) < @horizon { @time_at(x, y) } else { F32.infinity() }
}

pub inline fn Times.slot_of(self, place: Place) -> Int { @slots[@layout.index_of(place)] }

pub inline fn Times.block(self, place: Place) -> read Block { @blocks[@slot_of(place)] }

// Gives a place a block of its own, unless it has one.
pub inline fn Times.slot_to_edit(edit self, place: Place) -> Int {
  proved require @is_sound()
  claim @is_sound(), @extends(old self)
  claim result > 0,
    @slots.get(@layout.index_at(place.strip, place.level)) is some(slot) and slot == result

  index = @layout.index_of(place)
  if @slots[index] == 0 {
    @slots[index] = u32(@blocks.size)
    @blocks.push(blank)
    @places.push(place)
  }

  @slots[index]
}

// In seconds. It's infinite if the cell is beyond the horizon, or there's no way to it.
pub fn Times.at(self, cell: Cell) -> F32 {
  claim identical(result, @known_at(cell.x, cell.y))

  time = @at_most(cell)
  if time < @horizon { time } else { F32.infinity() }
}

// The best time that the sweeps have seen for a cell, which beyond the horizon may be too long.
pub inline fn Times.at_most(self, cell: Cell) -> F32 {
  claim identical(result, @time_at(cell.x, cell.y))

  (place, diagonal, lane) = locate(cell)
  @block(place)[diagonal][lane]
}

// Whether these times show that there's no way to a cell.
pub fn Times.rules_out(self, cell: Cell) -> Bool {
  not @horizon.is_finite() and not @at(cell).is_finite()
}

// The longest time that's within the horizon.
pub simd fn Times.latest(self) -> F32 {
  var latest = [F32(0); lanes]
  for block in @blocks {
    for times in block {
      latest =
        vector_of(k => if times[k] < @horizon { greater(times[k], latest[k]) } else { latest[k] })
    }
  }

  latest.max() else panic("a vector has lanes")
}

pub fn Times.to_grid(self) -> Grid<F32> {
  grid.filled_by(@layout.width, @layout.height, cell => @at(cell))
}

// The times around a block.
pub data Edges {
  // The diagonals just before its first and just after its last.
  before: Vector = [0.0; lanes],
  after: Vector = [0.0; lanes],

  // For each diagonal, the times just beyond its two ends.
  west: [F32; lanes] = [0.0; lanes],
  east: [F32; lanes] = [0.0; lanes],
}

pub inline fn Edges.load(edit self, times: Times, place: Place) {
  spec x = place.strip * lanes
  spec y = place.level * lanes
  claim every k in 0..lanes { identical(@before[k], times.time_at(x + k, y - 1 - k)) }
  claim every k in 0..lanes { identical(@after[k], times.time_at(x + k, y + lanes - k)) }
  claim every i in 0..lanes { identical(@west[i], times.time_at(x - 1, y + i)) }
  claim every i in 0..lanes {
    identical(@east[i], times.time_at(x + lanes, y + i - lanes + 1))
  }

  @before = times.block(place.moved(0, -1))[lanes - 1]
  @after = times.block(place.moved(0, 1))[0]

  west = times.block(place.moved(-1, 1))
  east = times.block(place.moved(1, -1))
  @west[0] = times.block(place.moved(-1, 0))[lanes - 1][lanes - 1]
  @east[lanes - 1] = times.block(place.moved(1, 0))[0][0]
  for i in 1..lanes {
    @west[i] = west[i - 1][lanes - 1]
    @east[i - 1] = east[i][0]
  }
}

// Lane k of a block's diagonal i, where either may be just outside the block.
pub spec fn Edges.around(self, block: Block, i: Int, k: Int) -> F32 {
  if k < 0 { return @west.get(i + 1) else F32.infinity() }
  if k >= lanes { return @east.get(i - 1) else F32.infinity() }
  if i < 0 { @before[k] } else if i >= lanes { @after[k] } else { block[i][k] }
}

// The times to the west, east, north and south of each cell on a block's diagonal i.
pub inline fn Edges.neighbors(self, block: Block, i: Int) -> [Vector; 4] {
  claim every k in 0..lanes {
    identical(result[0][k], @around(block, i - 1, k - 1))
      and identical(result[1][k], @around(block, i + 1, k + 1))
      and identical(result[2][k], @around(block, i - 1, k))
      and identical(result[3][k], @around(block, i + 1, k))
  }

  before = if i == 0 { @before } else { block[i - 1] }
  after = if i == lanes - 1 { @after } else { block[i + 1] }
  (west_end, east_end) = (@west[i], @east[i])
  west = vector_of(k => if k == 0 { west_end } else { before[k - 1] })
  east = vector_of(k => if k == lanes - 1 { east_end } else { after[k + 1] })
  [west, east, before, after]
}
