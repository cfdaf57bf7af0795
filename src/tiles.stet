// Sweeps a few tiles of the map at once. A tile is a block's worth of diagonals, of either slant.
//
// Each diagonal has to wait some 60 cycles for the one before it. So the tiles of a batch, none of
// which touches another, take turns.
import masks
import ./blocks { Block, Layout, Place, Vector, blend, greater, lanes, lesser, shear, vector_of }
import ./times { Edges, Times }

// Which way the diagonals slant, from west to east. A rising tile is a block. A falling tile is
// what a block would be if the map were upside down, so its level counts from the south.
pub type Slant = rising | falling

// Forward is toward the east, and the tile's last diagonal.
pub type Direction = forward | backward

pub const max_batch = 8

// A time is never less than those it was worked out from, so cutting off the later ones can't
// change it. That fails by one last bit if several roundings all tie, and this allows for 8,000 of
// those.
const cutoff_margin: F32 = 1.001

pub data Tile {
  place: Place = Place { strip: 0, level: 0 },

  // Where its own times and crossing times are, in the lists that `update` is given.
  times_at: Int = 0,
  crossings_at: Size = 0,

  // The blocks to fetch into the cache while it's updated, which its strip will need next.
  coming_times: Int = 0,
  coming_crossings: Size = 0,

  edges: Edges = Edges {},

  // For each diagonal, a bit for each lane whose time was lowered, to less than the cutoff.
  lowered: Cells = [0; lanes],

  // Those of them that are now no later than a neighbor that the sweep has passed. A time can't
  // lower an earlier one, so the others leave nothing for the next sweep to do.
  overtaking: Cells = [0; lanes],
}

// Some of a tile's cells, with a bit for each lane of each diagonal.
pub type Cells = [u16; lanes]

// The lanes that have any of the cells.
pub inline fn lanes_of(cells: Cells) -> u16 {
  var all: u16 = 0
  for i in 0..lanes { all |= cells[i] }
  all
}

pub inline fn overlap(first: Cells, second: Cells) -> Bool {
  var any: u16 = 0
  for i in 0..lanes { any |= first[i] & second[i] }
  any != 0
}

// Room for a batch. Rising tiles are updated where they lie, and falling ones are copied here.
pub data Batch {
  tiles: [Tile; max_batch] = [Tile {}; max_batch],
  times: [Block; max_batch] = [blocks.blank; max_batch],
  crossings: [Vector; max_batch * lanes] = [[0.0; lanes]; max_batch * lanes],
}

// Updates each cell of the batch's first `count` tiles, whose places have been set.
pub inline fn Batch.sweep(
  edit self,
  count: Int,
  edit times: Times,
  crossings: [Vector],
  slant: Slant,
  direction: Direction,
) {
  cutoff = times.horizon * cutoff_margin
  onward = if direction is :forward { 1 } else { -1 }
  match slant {
    :rising => {
      open_rising(edit @tiles[..count], edit times, onward)
      update(
        edit @tiles[..count],
        edit times.blocks,
        crossings,
        cutoff,
        direction,
        (stored, tile, i) => { tile.fetch_coming(stored, crossings, i) },
      )
    }
    :falling => {
      @copy_falling(count, times, crossings, onward)
      update(edit @tiles[..count], edit @times, @crossings, cutoff, direction, (_, tile, i) => {
        tile.fetch_coming(times.blocks, crossings, i)
      })

      @put_back_falling(count, edit times)
    }
  }
}

inline fn Tile.fetch_coming(self, times: [Block], crossings: [Vector], diagonal: Int) {
  times[@coming_times].prefetch(diagonal)
  crossings.prefetch(@coming_crossings + diagonal)
}

simd fn open_rising(edit tiles: [Tile], edit times: Times, onward: Int) {
  for edit tile in tiles {
    place = tile.place
    tile.times_at = times.slot_to_edit(place)
    tile.crossings_at = lanes * times.layout.index_of(place)
    tile.coming_times = times.slot_of(times.layout.nearest(place.moved(0, 2 * onward)))
    tile.coming_crossings = lanes * times.layout.index_of(place.moved(0, onward))
    tile.edges.load(times, place)
  }
}

// A tile of one slant lies across three of the other, in its own strip. This is the middle one.
pub inline fn across(layout: Layout, place: Place) -> Place {
  Place { strip: place.strip, level: layout.levels - 1 - place.level }
}

// Number the 48 diagonals of the three blocks from 0. Then lane k of a falling tile's diagonal i is
// in number 16 - i + 2k. So its even diagonals come from the even ones, and its odd from the odd.
simd fn Batch.copy_falling(edit self, count: Int, times: Times, crossings: [Vector], onward: Int) {
  require 0 <= count <= max_batch

  layout = times.layout
  for n in 0..count {
    edit tile = @tiles[n]
    (tile.times_at, tile.crossings_at) = (n, lanes * n)
    middle = across(layout, tile.place)
    (north, south) = (middle.moved(0, -1), middle.moved(0, 1))
    tile.coming_times = times.slot_of(layout.nearest(middle.moved(0, -3 * onward)))
    tile.coming_crossings = lanes * layout.index_of(layout.nearest(middle.moved(0, -2 * onward)))

    source = Three {
      north: times.block(north),
      middle: times.block(middle),
      south: times.block(south),
    }

    even = shear<9>(i => source.diagonal(2 * i))
    tile.edges.after = even[0]
    for i in 0..8 { @times[n][14 - 2 * i] = even[i + 1] }
    odd = shear<9>(i => source.diagonal(2 * i + 1))
    tile.edges.before = odd[8]
    for i in 0..8 { @times[n][15 - 2 * i] = odd[i] }

    ground = Three {
      north: crossings.chunk(layout.index_of(north), lanes),
      middle: crossings.chunk(layout.index_of(middle), lanes),
      south: crossings.chunk(layout.index_of(south), lanes),
    }

    even_ground = shear<8>(i => ground.diagonal(2 * i + 2))
    for i in 0..8 { @crossings[lanes * n + 14 - 2 * i] = even_ground[i] }
    odd_ground = shear<8>(i => ground.diagonal(2 * i + 1))
    for i in 0..8 { @crossings[lanes * n + 15 - 2 * i] = odd_ground[i] }

    west = times.block(middle.moved(-1, 0))
    east = times.block(middle.moved(1, 0))
    for i in 0..lanes {
      tile.edges.west[i] = west[lanes - 1 - i][lanes - 1]
      tile.edges.east[i] = east[lanes - 1 - i][0]
    }
  }
}

data Three { north: [Vector], middle: [Vector], south: [Vector] }

inline fn Three.diagonal(self, number: Int) -> Vector {
  i = number % lanes
  if number < lanes { @north[i] } else if number < 2 * lanes { @middle[i] } else { @south[i] }
}

simd fn Batch.put_back_falling(self, count: Int, edit times: Times) {
  require 0 <= count <= max_batch

  for n in 0..count {
    if lanes_of(@tiles[n].lowered) == 0 { continue }

    middle = across(times.layout, @tiles[n].place)
    var slots = [0; 3]
    for third in 0..3 {
      slots[third] = times.slot_to_edit(middle.moved(0, third - 1))
    }

    edit stored = times.blocks[..]
    for first in 1..=2 {
      spread = blocks.unshear(i => @times[n][lanes - first - 2 * i])
      for third in 0..3 {
        edit block = stored[slots[third]]
        for i in 0..23 {
          number = first + 2 * i
          if number / lanes == third {
            edit diagonal = block[number % lanes]
            diagonal = blend(k => k <= i and i < k + 8, spread[i], diagonal)
          }
        }
      }
    }
  }
}

inline fn update(
  edit tiles: [Tile],
  edit times: [Block],
  crossings: [Vector],
  cutoff: F32,
  direction: Direction,
  meanwhile: fn([Block], Tile, Int),
) {
  match direction {
    :forward => for i in 0..lanes {
      update_diagonal(edit tiles, edit times, crossings, cutoff, direction, i, meanwhile)
    }
    :backward => for i in reverse 0..lanes {
      update_diagonal(edit tiles, edit times, crossings, cutoff, direction, i, meanwhile)
    }
  }
}

inline fn update_diagonal(
  edit tiles: [Tile],
  edit times: [Block],
  crossings: [Vector],
  cutoff: F32,
  direction: Direction,
  i: Int,
  meanwhile: fn([Block], Tile, Int),
) {
  for edit tile in tiles {
    meanwhile(times, tile, i)
    edit own = times[tile.times_at]
    crossing = crossings[tile.crossings_at + i]
    [west, east, north, south] = tile.edges.neighbors(own, i)
    previous = copy own[i]
    next = vector_of(k => {
      arrival(lesser(west[k], east[k]), lesser(north[k], south[k]), crossing[k])
    })

    own[i] = vector_of(k => lesser(next[k], previous[k]))
    tile.lowered[i] = masks.bitmask_x16(k => next[k] < lesser(previous[k], cutoff))
    tile.overtaking[i] = masks.bitmask_x16(k => {
      passed = if direction is :forward {
        greater(west[k], north[k])
      } else {
        greater(east[k], south[k])
      }

      (next[k] < lesser(previous[k], cutoff)) & (next[k] <= passed)
    })
  }
}

// Godunov's upwind rule, which plain_sweep.arrival explains. Keep the roundings the same. Doubling
// and halving are exact, so they can be fused with the next step.
inline fn arrival(across: F32, down: F32, crossing: F32) -> F32 {
  early = lesser(across, down)
  gap = greater(across, down) - early
  root = (crossing * crossing).mul_add(2.0, -(gap * gap)).sqrt()
  time = if gap < crossing { (gap + root).mul_add(0.5, early) } else { early + crossing }
  greater(time, early * (1.0 + F32.epsilon()))
}
