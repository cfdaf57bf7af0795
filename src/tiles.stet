// Sweeps a batch of the map's tiles at once. A tile is a block's worth of diagonals, of either
// slant.
//
// Each diagonal has to wait some 60 cycles for the one before it. So the tiles of a batch, none of
// which touches another, take turns.
part falling_tiles, tile_rules, proofs/tiles, proofs/falling_tiles

import masks
import ./blocks {
  Block, Layout, Place, Vector, blank, blend, greater, lanes, lesser, shear, vector_of,
}
import ./crossings { Crossings }
import ./plain_sweep
import ./sweep_model { is_time }
import ./times { Edges, Times }

// Which way the diagonals slant, from west to east. A rising tile is a block. A falling tile is
// what a block would be if the map were upside down, so its level counts from the south.
pub type Slant = rising | falling

// Forward is toward the east, and the tile's last diagonal.
pub type Direction = forward | backward

pub inline fn Direction.onward(self) -> Int {
  if self is :forward { 1 } else { -1 }
}

// The diagonal of a tile that's updated after `step` others.
inline fn Direction.diagonal(self, step: Int) -> Int {
  if self is :forward { step } else { lanes - 1 - step }
}

// Some of a tile's cells, with a bit for each lane of each diagonal.
pub type Cells = [u16; lanes]

pub spec fn has_cell(cells: Cells, i: Int, k: Int) -> Bool {
  opaque
  0 <= i < lanes and 0 <= k < lanes and has_bit(cells[i], k)
}

// The lanes that have any of the cells.
pub inline fn lanes_of(cells: Cells) -> u16 {
  claim every i in 0..lanes { result & cells[i] == cells[i] }

  var all: u16 = 0
  for i in 0..lanes { all |= cells[i] }
  all
}

pub inline fn overlap(first: Cells, second: Cells) -> Bool {
  claim result or every i in 0..lanes { first[i] & second[i] == 0 }

  var any: u16 = 0
  for i in 0..lanes { any |= first[i] & second[i] }
  any != 0
}

pub data Changes {
  // The cells whose times were lowered, to less than the horizon.
  lowered: Cells = [0; lanes],

  // Those of them that are now no later than a neighbor that the sweep has passed. A time can't
  // lower an earlier one, so the others leave nothing for the next sweep to do.
  overtaking: Cells = [0; lanes],
}

pub data Tile {
  place: Place = Place { strip: 0, level: 0 },
  edges: Edges = Edges {},
  changes: Changes = Changes {},

  // A rising tile is updated where it lies, and a falling one is copied here.
  stored: Stored = Stored {},
  times: Block = blank,
  crossings: Block = blank,

  // What its strip will need next, which is fetched into the cache while it's updated.
  coming: Stored = Stored {},
}

// Where a block is among the times' blocks, and where it starts among the crossing times'
// diagonals.
pub data Stored { times: u32 = 0, crossings: Size = 0 }

// A tile of one slant lies across three of the other, in its own strip. This is the middle one.
pub inline fn across(layout: Layout, place: Place) -> Place {
  Place { strip: place.strip, level: layout.levels - 1 - place.level }
}

// Updates each cell of some tiles, whose places have been set.
pub inline fn sweep(
  edit batch: [Tile],
  edit times: Times,
  crossings: Crossings,
  slant: Slant,
  direction: Direction,
) {
  proved require times.is_sound(), times.layout == crossings.layout, are_apart(batch, times.layout)
  claim Pass { before: old times, crossings, slant, direction }.is_done(times, batch)
  claim every n in 0..batch.size { batch[n].place == (old batch)[n].place }

  match slant {
    :rising => sweep_rising(edit batch, edit times, crossings, direction)
    :falling => sweep_falling(edit batch, edit times, crossings, direction)
  }
}

inline fn sweep_rising(
  edit batch: [Tile],
  edit times: Times,
  crossings: Crossings,
  direction: Direction,
) {
  spec pass = Pass { before: old times, crossings, slant: :rising, direction }
  proved require times.is_sound(), times.layout == crossings.layout, are_apart(batch, times.layout)
  claim pass.is_done(times, batch)
  claim every n in 0..batch.size { batch[n].place == (old batch)[n].place }

  open_rising(edit batch, edit times, direction.onward())
  spec opened = times
  prove every n in 0..batch.size { pass.is_ready_in_place(batch[n], times.blocks) } by {
    rising_is_ready(pass, times, batch[n])
  }

  (horizon, ground) = (times.horizon, crossings.diagonals[..])
  match direction {
    :forward => take_turns_in_place(
      edit batch,
      edit times.blocks[..],
      ground,
      horizon,
      :forward,
      proof_only(pass),
    )
    :backward => take_turns_in_place(
      edit batch,
      edit times.blocks[..],
      ground,
      horizon,
      :backward,
      proof_only(pass),
    )
  }

  prove every n in 0..batch.size { pass.has_swept(times, batch[n].place) } by {
    rising_is_swept(pass, times, batch[n])
  }

  prove every place: Place {
    if is_outside(place, batch, crossings.layout) { pass.has_kept(times, place) }
  } by {
    rising_is_kept(pass, opened, times, batch, place)
  }
}

inline fn sweep_falling(
  edit batch: [Tile],
  edit times: Times,
  crossings: Crossings,
  direction: Direction,
) {
  spec pass = Pass { before: old times, crossings, slant: :falling, direction }
  proved require times.is_sound(), times.layout == crossings.layout, are_apart(batch, times.layout)
  claim pass.is_done(times, batch)
  claim every n in 0..batch.size { batch[n].place == (old batch)[n].place }

  copy_falling(edit batch, times, crossings, direction.onward(), proof_only(pass))
  (all_times, ground, horizon) = (times.blocks[..], crossings.diagonals[..], times.horizon)
  match direction {
    :forward =>
      take_turns_in_copies(edit batch, all_times, ground, horizon, :forward, proof_only(pass))
    :backward =>
      take_turns_in_copies(edit batch, all_times, ground, horizon, :backward, proof_only(pass))
  }

  put_back_falling(batch, edit times, proof_only(pass))
}

// These two are given the direction as a constant.
inline fn take_turns_in_place(
  edit batch: [Tile],
  edit all_times: [Block],
  all_crossings: [Vector],
  horizon: F32,
  direction: Direction,
  pass: ProofOnly<Pass>,
) {
  proved require pass.direction == direction, identical(pass.crossings.diagonals[..], all_crossings)
  proved require identical(pass.before.horizon, horizon)
  proved require every n in 0..batch.size { pass.is_ready_in_place(batch[n], all_times) }
  proved require every a in 0..batch.size {
    every b in 0..batch.size { a == b or batch[a].stored.times != batch[b].stored.times }
  }

  claim every n in 0..batch.size { batch[n].is_set_like((old batch)[n]) }
  claim every n in 0..batch.size { pass.is_done_in_place(batch[n], all_times, lanes) }
  claim changes_only(old batch, old all_times, all_times)

  for step in 0..lanes {
    i = direction.diagonal(step)
    for turn, edit tile in batch {
      invariant every n in 0..turn { pass.is_done_in_place(batch[n], all_times, step + 1) }
      invariant every n in turn..batch.size { pass.is_done_in_place(batch[n], all_times, step) }

      tile.coming.fetch(all_times, all_crossings, i)
      crossing = all_crossings[tile.stored.crossings + i]
      edit block = all_times[tile.stored.times]
      spec before = block
      spec noted = tile.changes
      update(edit block, tile.edges, crossing, horizon, direction, i, edit tile.changes)
      proof one_more_diagonal(pass, tile.place, before, block, tile.edges, crossing, step, i)
      proof one_more_note(pass, tile, before, block, noted, step, i)
    }
  }
}

inline fn take_turns_in_copies(
  edit batch: [Tile],
  all_times: [Block],
  all_crossings: [Vector],
  horizon: F32,
  direction: Direction,
  pass: ProofOnly<Pass>,
) {
  proved require pass.direction == direction, identical(pass.before.horizon, horizon)
  proved require every n in 0..batch.size { pass.is_ready_in_copy(batch[n]) }
  claim every n in 0..batch.size { batch[n].is_set_like((old batch)[n]) }
  claim every n in 0..batch.size { pass.is_done_in_copy(batch[n], lanes) }

  for step in 0..lanes {
    invariant every n in 0..batch.size { pass.is_done_in_copy(batch[n], step) }

    i = direction.diagonal(step)
    for turn, edit tile in batch {
      invariant every n in 0..turn { pass.is_done_in_copy(batch[n], step + 1) }

      tile.coming.fetch(all_times, all_crossings, i)
      crossing = tile.crossings[i]
      spec before = tile.times
      spec noted = tile.changes
      update(edit tile.times, tile.edges, crossing, horizon, direction, i, edit tile.changes)
      proof one_more_diagonal(pass, tile.place, before, tile.times, tile.edges, crossing, step, i)
      proof one_more_note(pass, tile, before, tile.times, noted, step, i)
    }
  }
}

inline fn Stored.fetch(self, times: [Block], crossings: [Vector], diagonal: Int) {
  times[@times].prefetch(diagonal)
  crossings.prefetch(@crossings + diagonal)
}

inline fn stored_at(times: Times, for_times: Place, for_crossings: Place) -> Stored {
  layout = times.layout
  Stored {
    times: times.slots[layout.index_of(layout.nearest(for_times))],
    crossings: lanes * layout.index_of(layout.nearest(for_crossings)),
  }
}

// Updates a tile's diagonal i.
inline fn update(
  edit times: Block,
  edges: Edges,
  crossings: Vector,
  horizon: F32,
  direction: Direction,
  i: Int,
  edit changes: Changes,
) {
  proved require 0 <= i < lanes
  claim is_update(old times, times, edges, crossings, i)
  claim notes_update(old changes, changes, old times, times, edges, horizon, direction, i)

  [west, east, north, south] = edges.neighbors(times, i)
  previous = copy times[i]
  next = vector_of(k => arrival(lesser(west[k], east[k]), lesser(north[k], south[k]), crossings[k]))
  times[i] = vector_of(k => lesser(next[k], previous[k]))

  to_beat = vector_of(k => lesser(previous[k], horizon))
  passed = vector_of(k => {
    if direction is :forward { greater(west[k], north[k]) } else { greater(east[k], south[k]) }
  })

  changes.lowered[i] = masks.bitmask_x16(k => next[k] < to_beat[k])
  changes.overtaking[i] = masks.bitmask_x16(k => (next[k] < to_beat[k]) & (next[k] <= passed[k]))
}

// Each cell of diagonal i has been relaxed, and the other diagonals are as they were.
spec fn is_update(before: Block, after: Block, edges: Edges, crossings: Vector, i: Int) -> Bool {
  0 <= i < lanes
    and (every other in 0..lanes { other == i or identical(after[other], before[other]) })
    and every k in 0..lanes {
      sideways = lesser(edges.around(before, i - 1, k - 1), edges.around(before, i + 1, k + 1))
      upward = lesser(edges.around(before, i - 1, k), edges.around(before, i + 1, k))
      identical(after[i][k], relaxed(before[i][k], sideways, upward, crossings[k]))
    }
}

// The changes to diagonal i are noted, and the notes on the other diagonals are as they were.
spec fn notes_update(
  earlier: Changes,
  changes: Changes,
  before: Block,
  after: Block,
  edges: Edges,
  horizon: F32,
  direction: Direction,
  i: Int,
) -> Bool {
  on = direction.onward()
  0 <= i < lanes
    and (every other in 0..lanes {
      other == i
        or changes.lowered[other] == earlier.lowered[other]
          and changes.overtaking[other] == earlier.overtaking[other]
    })
    and every k in 0..lanes {
      passed = greater(edges.around(before, i - on, k - on), edges.around(before, i - on, k))
      if after[i][k] < before[i][k] and after[i][k] < horizon {
        has_cell(changes.lowered, i, k)
          and (if after[i][k] <= passed { has_cell(changes.overtaking, i, k) })
      }
    }
}

// A cell's new time, given its old one and its earlier neighbor's on each axis.
spec fn relaxed(own: F32, sideways: F32, upward: F32, crossing: F32) -> F32 {
  opaque
  lesser(arrival(sideways, upward, crossing), own)
}

// A lane gives its cell the plain version's time, to the last bit, whatever the ground.
pub proof fn each_lane_is_plain(
  own: F32,
  west: F32,
  east: F32,
  north: F32,
  south: F32,
  crossing: F32,
) {
  spec time = relaxed(own, lesser(west, east), lesser(north, south), crossing)

  require is_time(own), is_time(west), is_time(east), is_time(north), is_time(south)

  claim identical(time, plain_sweep.relaxed(own, min(west, east), min(north, south), crossing))
  claim is_time(time)

  same_arrival(lesser(west, east), lesser(north, south), crossing)
}

// Godunov's upwind rule, which plain_sweep.arrival explains.
inline fn arrival(sideways: F32, upward: F32, crossing: F32) -> F32 {
  (early, late) = (lesser(sideways, upward), greater(sideways, upward))
  gap = late - early
  root = (2.0 * crossing * crossing - gap * gap).sqrt()
  time = early + if gap < crossing { 0.5 * (gap + root) } else { crossing }
  soonest = early * (1.0 + F32.epsilon())

  // On an obstacle, `time` is NaN if the gap's square overflows. In this order it stays NaN, which
  // lowers nothing.
  greater(if gap < crossing { greater(late, soonest) } else { soonest }, time)
}

simd fn open_rising(edit batch: [Tile], edit times: Times, onward: Int) {
  proved require times.is_sound(), are_apart(batch, times.layout)
  claim times.is_sound(), times.extends(old times)
  claim every n in 0..batch.size { batch[n].place == (old batch)[n].place }
  claim every n in 0..batch.size { batch[n].is_stored_in(times) }
  claim every n in 0..batch.size {
    surrounds(batch[n].edges, old times, :rising, batch[n].place)
  }

  for turn, edit tile in batch {
    invariant every n in 0..turn { batch[n].is_stored_in(times) }

    place = tile.place
    _ = times.slot_to_edit(place)
    tile.stored = stored_at(times, place, place)
    tile.coming = stored_at(times, place.moved(0, 2 * onward), place.moved(0, onward))
    tile.edges.load(times, place)
    proof still_surrounds(tile.edges, old times, times, place)
  }
}
