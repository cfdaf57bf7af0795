// Copies falling tiles out of the blocks, and puts them back.
//
// Number the 48 diagonals of the three blocks from 0. Then lane k of a falling tile's diagonal i is
// in number 16 - i + 2k. So its even diagonals come from the even ones, and its odd from the odd.
part of tiles

simd fn copy_falling(
  edit batch: [Tile],
  times: Times,
  crossings: Crossings,
  onward: Int,
  pass: ProofOnly<Pass>,
) {
  proved require pass.slant is :falling,
    times.layout == crossings.layout,
    are_apart(batch, times.layout)
  proved require identical(pass.before, times), identical(pass.crossings, crossings)
  claim every n in 0..batch.size { batch[n].place == (old batch)[n].place }
  claim every n in 0..batch.size { pass.is_ready_in_copy(batch[n]) }

  for edit tile in batch {
    invariant every n in 0..batch.size { batch[n].place == (old batch)[n].place }

    middle = across(times.layout, tile.place)
    (north, south) = (middle.moved(0, -1), middle.moved(0, 1))
    tile.coming = stored_at(times, middle.moved(0, -3 * onward), middle.moved(0, -2 * onward))

    source = Three {
      north: times.block(north),
      middle: times.block(middle),
      south: times.block(south),
    }

    ground = Three {
      north: crossings.block(north),
      middle: crossings.block(middle),
      south: crossings.block(south),
    }

    (west, east) = (times.block(middle.moved(-1, 0)), times.block(middle.moved(1, 0)))
    source.copy_times(edit tile.times, edit tile.edges.before, edit tile.edges.after)
    ground.copy_crossings(edit tile.crossings)
    copy_lane(west, lanes - 1, edit tile.edges.west)
    copy_lane(east, 0, edit tile.edges.east)
    proof falling_is_ready(pass, tile, source, ground, west, east)
  }
}

data Three { north: [Vector], middle: [Vector], south: [Vector] }

inline fn Three.diagonal(self, number: Int) -> Vector {
  i = number % lanes
  if number < lanes { @north[i] } else if number < 2 * lanes { @middle[i] } else { @south[i] }
}

inline fn Three.copy_times(self, edit times: Block, edit before: Vector, edit after: Vector) {
  proved require @is_whole()
  claim every i in 0..lanes { @has_falling(i, times[i]) }
  claim @has_falling(-1, before), @has_falling(lanes, after)

  even = shear<9>(i => @diagonal(2 * i))
  after = even[0]
  for i in 0..8 { times[14 - 2 * i] = even[i + 1] }
  odd = shear<9>(i => @diagonal(2 * i + 1))
  before = odd[8]
  for i in 0..8 { times[15 - 2 * i] = odd[i] }
}

inline fn Three.copy_crossings(self, edit crossings: Block) {
  proved require @is_whole()
  claim every i in 0..lanes { @has_falling(i, crossings[i]) }

  even = shear<8>(i => @diagonal(2 * i + 2))
  for i in 0..8 { crossings[14 - 2 * i] = even[i] }
  odd = shear<8>(i => @diagonal(2 * i + 1))
  for i in 0..8 { crossings[15 - 2 * i] = odd[i] }
}

// Copies one lane of a block, from its last diagonal to its first.
inline fn copy_lane(block: Block, lane: Int, edit into: [F32; lanes]) {
  claim every i in 0..lanes { identical(into[i], block[lanes - 1 - i][lane]) }

  for i in 0..lanes { into[i] = block[lanes - 1 - i][lane] }
}

simd fn put_back_falling(batch: [Tile], edit times: Times, pass: ProofOnly<Pass>) {
  proved require pass.slant is :falling, identical(pass.before, times)
  proved require times.is_sound(), are_apart(batch, times.layout)
  proved require every n in 0..batch.size { pass.is_done_in_copy(batch[n], lanes) }
  claim pass.is_done(times, batch)

  for turn, tile in batch {
    spec earlier = times
    if lanes_of(tile.changes.lowered) != 0 { put_back(tile, edit times) }
    proof one_more_tile(pass, earlier, times, batch, turn)
  }
}

inline fn put_back(tile: Tile, edit times: Times) {
  proved require times.is_sound(), times.layout.has(tile.place)
  claim times.is_sound(), is_put_back(tile, old times, times)

  middle = across(times.layout, tile.place)
  slots = [
    times.slot_to_edit(middle.moved(0, -1)),
    times.slot_to_edit(middle),
    times.slot_to_edit(middle.moved(0, 1)),
  ]

  spec opened = times

  put_back_half(tile.times, 1, slots, edit times.blocks[..])
  spec halfway = times.blocks
  put_back_half(tile.times, 2, slots, edit times.blocks[..])
  proof halves_make_a_tile(tile, old times, opened, halfway, times, slots)
}

// Writes every other diagonal of a tile, from the one whose lane 0 goes in number `first`.
inline fn put_back_half(tile: Block, first: Int, slots: [Int; 3], edit stored: [Block]) {
  proved require 1 <= first <= 2, slots[0] != slots[1], slots[1] != slots[2], slots[0] != slots[2]
  proved require every third in 0..3 { 0 <= slots[third] < stored.size }
  claim every third in 0..3 {
    is_blended(tile, first, third, (old stored)[slots[third]], stored[slots[third]])
  }

  claim every slot in 0..stored.size {
    slots.has(slot) or identical(stored[slot], (old stored)[slot])
  }

  spread = blocks.unshear(i => tile[lanes - first - 2 * i])
  for third in 0..3 {
    invariant every slot in 0..stored.size {
      slots[..third].has(slot) or identical(stored[slot], (old stored)[slot])
    }

    blend_in(spread, first, third, edit stored[slots[third]], proof_only(tile))
  }
}

inline fn blend_in(
  spread: [Vector; 23],
  first: Int,
  third: Int,
  edit block: Block,
  tile: ProofOnly<Block>,
) {
  proved require 1 <= first <= 2, 0 <= third < 3
  proved require every i in 0..8 {
    every k in 0..lanes { identical(spread[i + k][k], tile[lanes - first - 2 * i][k]) }
  }

  claim is_blended(tile, first, third, old block, block)

  for i in 0..23 {
    invariant every d in 0..lanes {
      every k in 0..lanes {
        identical(
          block[d][k],
          if third * lanes + d < first + 2 * i {
            blended(tile, first, third, old block, d, k)
          } else {
            (old block)[d][k]
          },
        )
      }
    }

    number = first + 2 * i
    if number / lanes == third {
      edit diagonal = block[number % lanes]
      diagonal = blend(k => k <= i and i < k + 8, spread[i], diagonal)
    }
  }
}
