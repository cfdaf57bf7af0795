// Sweeps a batch of the map's tiles at once. A tile is a block's worth of diagonals, of either
// slant.
//
// Each diagonal has to wait some 60 cycles for the one before it. So the tiles of a batch, none of
// which touches another, take turns.
part tile_rules, proofs/tiles

import masks
import ./blocks {
  Block, Layout, Place, Vector, blank, blend, greater, lanes, lesser, shear, vector_of,
}
import ./crossings { Crossings }
import ./plain_sweep
import ./sweep_model { is_time }
import ./times { Edges, Times }

// Which way the diagonals slant, from west to east. A rising tile is a block. A falling tile is
// what a block would be if the map were upside down, so its level counts from the south.
pub type Slant = rising | falling

// Forward is toward the east, and the tile's last diagonal.
pub type Direction = forward | backward

inline fn Direction.onward(self) -> Int {
  if self is :forward { 1 } else { -1 }
}

// The diagonal of a tile that's updated after `step` others.
inline fn Direction.diagonal(self, step: Int) -> Int {
  if self is :forward { step } else { lanes - 1 - step }
}

// Some of a tile's cells, with a bit for each lane of each diagonal.
pub type Cells = [u16; lanes]

pub spec fn has_cell(cells: Cells, i: Int, k: Int) -> Bool {
  opaque
  0 <= i < lanes and 0 <= k < lanes and has_bit(cells[i], k)
}

// The lanes that have any of the cells.
pub inline fn lanes_of(cells: Cells) -> u16 {
  claim every i in 0..lanes { result & cells[i] == cells[i] }

  var all: u16 = 0
  for i in 0..lanes { all |= cells[i] }
  all
}

pub inline fn overlap(first: Cells, second: Cells) -> Bool {
  var any: u16 = 0
  for i in 0..lanes { any |= first[i] & second[i] }
  any != 0
}

pub data Changes {
  // The cells whose times were lowered, to less than the horizon.
  lowered: Cells = [0; lanes],

  // Those of them that are now no later than a neighbor that the sweep has passed. A time can't
  // lower an earlier one, so the others leave nothing for the next sweep to do.
  overtaking: Cells = [0; lanes],
}

pub data Tile {
  place: Place = Place { strip: 0, level: 0 },
  edges: Edges = Edges {},
  changes: Changes = Changes {},

  // A rising tile is updated where it lies, and a falling one is copied here.
  stored: Stored = Stored {},
  times: Block = blank,
  crossings: Block = blank,

  // What its strip will need next, which is fetched into the cache while it's updated.
  coming: Stored = Stored {},
}

// Where a block is among the times' blocks, and where it starts among the crossing times'
// diagonals.
pub data Stored { times: u32 = 0, crossings: Size = 0 }

// A tile of one slant lies across three of the other, in its own strip. This is the middle one.
pub inline fn across(layout: Layout, place: Place) -> Place {
  Place { strip: place.strip, level: layout.levels - 1 - place.level }
}

// Updates each cell of some tiles, whose places have been set.
pub inline fn sweep(
  edit batch: [Tile],
  edit times: Times,
  crossings: Crossings,
  slant: Slant,
  direction: Direction,
) {
  proved require times.is_sound(), times.layout == crossings.layout, are_apart(batch, times.layout)
  claim times.is_sound(), times.layout == old times.layout

  match slant {
    :rising => sweep_rising(edit batch, edit times, crossings, direction)
    :falling => sweep_falling(edit batch, edit times, crossings, direction)
  }
}

inline fn sweep_rising(
  edit batch: [Tile],
  edit times: Times,
  crossings: Crossings,
  direction: Direction,
) {
  spec pass = Pass { before: old times, crossings, slant: :rising, direction }
  proved require times.is_sound(), times.layout == crossings.layout, are_apart(batch, times.layout)
  claim times.is_sound(), times.layout == old times.layout
  claim every n in 0..batch.size { batch[n].place == (old batch)[n].place }
  claim every n in 0..batch.size { pass.has_noted(batch[n].place, batch[n].changes, lanes) }
  claim every n in 0..batch.size { pass.has_swept(times, batch[n].place) }
  claim pass.has_kept_the_rest(times, batch)

  open_rising(edit batch, edit times, direction.onward())
  spec opened = times
  prove every n in 0..batch.size { pass.is_ready_in_place(batch[n], times.blocks) } by {
    rising_is_ready(pass, times, batch[n])
  }

  (horizon, ground) = (times.horizon, crossings.diagonals[..])
  match direction {
    :forward => take_turns_in_place(
      edit batch,
      edit times.blocks[..],
      ground,
      horizon,
      :forward,
      proof_only(pass),
    )
    :backward => take_turns_in_place(
      edit batch,
      edit times.blocks[..],
      ground,
      horizon,
      :backward,
      proof_only(pass),
    )
  }

  prove every n in 0..batch.size { pass.has_swept(times, batch[n].place) } by {
    rising_is_swept(pass, times, batch[n])
  }

  prove every place: Place {
    if is_outside(place, batch, crossings.layout) { pass.has_kept(times, place) }
  } by {
    rising_is_kept(pass, opened, times, batch, place)
  }
}

inline fn sweep_falling(
  edit batch: [Tile],
  edit times: Times,
  crossings: Crossings,
  direction: Direction,
) {
  copy_falling(edit batch, times, crossings, direction.onward())
  (horizon, ground) = (times.horizon, crossings.diagonals[..])
  match direction {
    :forward => take_turns_in_copies(edit batch, times.blocks, ground, horizon, :forward)
    :backward => take_turns_in_copies(edit batch, times.blocks, ground, horizon, :backward)
  }

  put_back_falling(batch, edit times)
}

// These two are given the direction as a constant.
inline fn take_turns_in_place(
  edit batch: [Tile],
  edit all_times: [Block],
  all_crossings: [Vector],
  horizon: F32,
  direction: Direction,
  pass: ProofOnly<Pass>,
) {
  proved require pass.direction == direction, identical(pass.crossings.diagonals[..], all_crossings)
  proved require identical(pass.before.horizon, horizon)
  proved require every n in 0..batch.size { pass.is_ready_in_place(batch[n], all_times) }
  proved require every a in 0..batch.size {
    every b in 0..batch.size { a == b or batch[a].stored.times != batch[b].stored.times }
  }

  claim every n in 0..batch.size { batch[n].is_set_like((old batch)[n]) }
  claim every n in 0..batch.size { pass.is_done_in_place(batch[n], all_times, lanes) }
  claim changes_only(old batch, old all_times, all_times)

  for step in 0..lanes {
    invariant every n in 0..batch.size { batch[n].is_set_like((old batch)[n]) }
    invariant every n in 0..batch.size { pass.is_done_in_place(batch[n], all_times, step) }
    invariant changes_only(old batch, old all_times, all_times)

    i = direction.diagonal(step)
    for turn, edit tile in batch {
      invariant every n in 0..batch.size { batch[n].is_set_like((old batch)[n]) }
      invariant every n in 0..turn { pass.is_done_in_place(batch[n], all_times, step + 1) }
      invariant every n in turn..batch.size { pass.is_done_in_place(batch[n], all_times, step) }

      invariant changes_only(old batch, old all_times, all_times)

      tile.coming.fetch(all_times, all_crossings, i)
      crossing = all_crossings[tile.stored.crossings + i]
      edit block = all_times[tile.stored.times]
      spec before = block
      spec noted = tile.changes
      update(edit block, tile.edges, crossing, horizon, direction, i, edit tile.changes)
      proof one_more_diagonal(pass, tile.place, before, block, tile.edges, crossing, step, i)
      proof one_more_note(pass, tile, before, block, noted, step, i)
    }
  }
}

inline fn take_turns_in_copies(
  edit batch: [Tile],
  all_times: [Block],
  all_crossings: [Vector],
  horizon: F32,
  direction: Direction,
) {
  for step in 0..lanes {
    i = direction.diagonal(step)
    for edit tile in batch {
      tile.coming.fetch(all_times, all_crossings, i)
      update(
        edit tile.times,
        tile.edges,
        tile.crossings[i],
        horizon,
        direction,
        i,
        edit tile.changes,
      )
    }
  }
}

inline fn Stored.fetch(self, times: [Block], crossings: [Vector], diagonal: Int) {
  times[@times].prefetch(diagonal)
  crossings.prefetch(@crossings + diagonal)
}

inline fn stored_at(times: Times, for_times: Place, for_crossings: Place) -> Stored {
  layout = times.layout
  Stored {
    times: times.slots[layout.index_of(layout.nearest(for_times))],
    crossings: lanes * layout.index_of(layout.nearest(for_crossings)),
  }
}

// Updates a tile's diagonal i.
inline fn update(
  edit times: Block,
  edges: Edges,
  crossings: Vector,
  horizon: F32,
  direction: Direction,
  i: Int,
  edit changes: Changes,
) {
  proved require 0 <= i < lanes
  claim is_update(old times, times, edges, crossings, i)
  claim notes_update(old changes, changes, old times, times, edges, horizon, direction, i)

  [west, east, north, south] = edges.neighbors(times, i)
  previous = copy times[i]
  next = vector_of(k => arrival(lesser(west[k], east[k]), lesser(north[k], south[k]), crossings[k]))
  times[i] = vector_of(k => lesser(next[k], previous[k]))

  to_beat = vector_of(k => lesser(previous[k], horizon))
  passed = vector_of(k => {
    if direction is :forward { greater(west[k], north[k]) } else { greater(east[k], south[k]) }
  })

  changes.lowered[i] = masks.bitmask_x16(k => next[k] < to_beat[k])
  changes.overtaking[i] = masks.bitmask_x16(k => (next[k] < to_beat[k]) & (next[k] <= passed[k]))
}

// Each cell of diagonal i has been relaxed, and the other diagonals are as they were.
spec fn is_update(before: Block, after: Block, edges: Edges, crossings: Vector, i: Int) -> Bool {
  0 <= i < lanes
    and (every other in 0..lanes { other == i or identical(after[other], before[other]) })
    and every k in 0..lanes {
      sideways = lesser(edges.around(before, i - 1, k - 1), edges.around(before, i + 1, k + 1))
      upward = lesser(edges.around(before, i - 1, k), edges.around(before, i + 1, k))
      identical(after[i][k], relaxed(before[i][k], sideways, upward, crossings[k]))
    }
}

// The changes to diagonal i are noted, and the notes on the other diagonals are as they were.
spec fn notes_update(
  earlier: Changes,
  changes: Changes,
  before: Block,
  after: Block,
  edges: Edges,
  horizon: F32,
  direction: Direction,
  i: Int,
) -> Bool {
  on = direction.onward()
  0 <= i < lanes
    and (every other in 0..lanes {
      other == i
        or changes.lowered[other] == earlier.lowered[other]
          and changes.overtaking[other] == earlier.overtaking[other]
    })
    and every k in 0..lanes {
      passed = greater(edges.around(before, i - on, k - on), edges.around(before, i - on, k))
      if after[i][k] < before[i][k] and after[i][k] < horizon {
        has_cell(changes.lowered, i, k)
          and (if after[i][k] <= passed { has_cell(changes.overtaking, i, k) })
      }
    }
}

// A cell's new time, given its old one and its earlier neighbor's on each axis.
spec fn relaxed(own: F32, sideways: F32, upward: F32, crossing: F32) -> F32 {
  opaque
  lesser(arrival(sideways, upward, crossing), own)
}

// A lane gives its cell the plain version's time, to the last bit, whatever the ground.
pub proof fn each_lane_is_plain(
  own: F32,
  west: F32,
  east: F32,
  north: F32,
  south: F32,
  crossing: F32,
) {
  spec time = relaxed(own, lesser(west, east), lesser(north, south), crossing)

  require is_time(own), is_time(west), is_time(east), is_time(north), is_time(south)

  claim identical(time, plain_sweep.relaxed(own, min(west, east), min(north, south), crossing))
  claim is_time(time)

  same_order(west, east)
  same_order(north, south)
  same_arrival(lesser(west, east), lesser(north, south), crossing)
}

// Godunov's upwind rule, which plain_sweep.arrival explains.
inline fn arrival(sideways: F32, upward: F32, crossing: F32) -> F32 {
  (early, late) = (lesser(sideways, upward), greater(sideways, upward))
  gap = late - early
  root = (2.0 * crossing * crossing - gap * gap).sqrt()
  time = early + if gap < crossing { 0.5 * (gap + root) } else { crossing }
  soonest = early * (1.0 + F32.epsilon())

  // On an obstacle, `time` is NaN if the gap's square overflows. In this order it stays NaN, which
  // lowers nothing.
  greater(if gap < crossing { greater(late, soonest) } else { soonest }, time)
}

simd fn open_rising(edit batch: [Tile], edit times: Times, onward: Int) {
  proved require times.is_sound(), are_apart(batch, times.layout)
  claim times.is_sound(), times.extends(old times)
  claim every n in 0..batch.size { batch[n].place == (old batch)[n].place }
  claim every n in 0..batch.size { batch[n].is_stored_in(times) }
  claim every n in 0..batch.size {
    surrounds(batch[n].edges, old times, :rising, batch[n].place)
  }

  for turn, edit tile in batch {
    invariant times.is_sound(), times.extends(old times)
    invariant every n in 0..batch.size { batch[n].place == (old batch)[n].place }
    invariant every n in 0..turn { batch[n].is_stored_in(times) }
    invariant every n in 0..turn {
      surrounds(batch[n].edges, old times, :rising, batch[n].place)
    }

    place = tile.place
    _ = times.slot_to_edit(place)
    tile.stored = stored_at(times, place, place)
    tile.coming = stored_at(times, place.moved(0, 2 * onward), place.moved(0, onward))
    tile.edges.load(times, place)
    proof still_surrounds(tile.edges, old times, times, place)
  }
}

// Number the 48 diagonals of the three blocks from 0. Then lane k of a falling tile's diagonal i is
// in number 16 - i + 2k. So its even diagonals come from the even ones, and its odd from the odd.
simd fn copy_falling(edit batch: [Tile], times: Times, crossings: Crossings, onward: Int) {
  for edit tile in batch {
    middle = across(times.layout, tile.place)
    (north, south) = (middle.moved(0, -1), middle.moved(0, 1))
    tile.coming = stored_at(times, middle.moved(0, -3 * onward), middle.moved(0, -2 * onward))

    source = Three {
      north: times.block(north),
      middle: times.block(middle),
      south: times.block(south),
    }

    even = shear<9>(i => source.diagonal(2 * i))
    tile.edges.after = even[0]
    for i in 0..8 { tile.times[14 - 2 * i] = even[i + 1] }
    odd = shear<9>(i => source.diagonal(2 * i + 1))
    tile.edges.before = odd[8]
    for i in 0..8 { tile.times[15 - 2 * i] = odd[i] }

    ground = Three {
      north: crossings.block(north),
      middle: crossings.block(middle),
      south: crossings.block(south),
    }

    even_ground = shear<8>(i => ground.diagonal(2 * i + 2))
    for i in 0..8 { tile.crossings[14 - 2 * i] = even_ground[i] }
    odd_ground = shear<8>(i => ground.diagonal(2 * i + 1))
    for i in 0..8 { tile.crossings[15 - 2 * i] = odd_ground[i] }

    west = times.block(middle.moved(-1, 0))
    east = times.block(middle.moved(1, 0))
    for i in 0..lanes {
      tile.edges.west[i] = west[lanes - 1 - i][lanes - 1]
      tile.edges.east[i] = east[lanes - 1 - i][0]
    }
  }
}

data Three { north: [Vector], middle: [Vector], south: [Vector] }

inline fn Three.diagonal(self, number: Int) -> Vector {
  i = number % lanes
  if number < lanes { @north[i] } else if number < 2 * lanes { @middle[i] } else { @south[i] }
}

simd fn put_back_falling(batch: [Tile], edit times: Times) {
  proved require times.is_sound()
  claim times.is_sound(), times.layout == old times.layout

  for tile in batch {
    if lanes_of(tile.changes.lowered) == 0 { continue }

    middle = across(times.layout, tile.place)
    var slots = [0; 3]
    for third in 0..3 {
      slots[third] = times.slot_to_edit(middle.moved(0, third - 1))
    }

    edit stored = times.blocks[..]
    for first in 1..=2 {
      spread = blocks.unshear(i => tile.times[lanes - first - 2 * i])
      for third in 0..3 {
        edit block = stored[slots[third]]
        for i in 0..23 {
          number = first + 2 * i
          if number / lanes == third {
            edit diagonal = block[number % lanes]
            diagonal = blend(k => k <= i and i < k + 8, spread[i], diagonal)
          }
        }
      }
    }
  }
}
