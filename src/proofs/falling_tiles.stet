// The lemmas behind the claims about falling tiles.
part of tiles

spec fn Pass.is_done_in_copy(self, tile: Tile, count: Int) -> Bool {
  @is_done_to(tile.place, tile.times, count) and @has_noted(tile.place, tile.changes, count)
}

spec fn Pass.is_ready_in_copy(self, tile: Tile) -> Bool {
  @is_done_in_copy(tile, 0)
    and surrounds(tile.edges, @before, @slant, tile.place)
    and every i in 0..lanes { @is_ground(tile.place, i, tile.crossings[i]) }
}

spec fn Three.is_whole(self) -> Bool {
  @north.size == lanes and @middle.size == lanes and @south.size == lanes
}

spec fn Three.at(self, number: Int, k: Int) -> F32 {
  third = if number < lanes { @north } else if number < 2 * lanes { @middle } else { @south }
  diagonal = third.get(number % lanes) else return F32.infinity()
  diagonal.get(k) else F32.infinity()
}

// `vector` is diagonal i of the falling tile that lies across the three.
spec fn Three.has_falling(self, i: Int, vector: Vector) -> Bool {
  every k in 0..lanes { identical(vector[k], @at(lanes - i + 2 * k, k)) }
}

spec fn Three.holds_times(self, times: Times, middle: Place) -> Bool {
  identical(@north, times.block_at(middle.strip, middle.level - 1)[..])
    and identical(@middle, times.block_at(middle.strip, middle.level)[..])
    and identical(@south, times.block_at(middle.strip, middle.level + 1)[..])
}

spec fn is_ground_block(block: [Vector], crossings: Crossings, strip: Int, level: Int) -> Bool {
  block.size == lanes and every i in 0..lanes {
    identical(
      crossings.diagonals.get(lanes * crossings.layout.index_at(strip, level) + i),
      block[i],
    )
  }
}

spec fn Three.holds_crossings(self, crossings: Crossings, middle: Place) -> Bool {
  is_ground_block(@north, crossings, middle.strip, middle.level - 1)
    and is_ground_block(@middle, crossings, middle.strip, middle.level)
    and is_ground_block(@south, crossings, middle.strip, middle.level + 1)
}

proof fn falling_is_ready(
  pass: Pass,
  tile: Tile,
  source: Three,
  ground: Three,
  west: Block,
  east: Block,
) {
  spec times = pass.before
  spec place = tile.place
  spec middle = across(times.layout, place)

  require pass.slant is :falling, times.layout.has(place)
  require source.holds_times(times, middle), ground.holds_crossings(pass.crossings, middle)
  require identical(west, times.block_at(middle.strip - 1, middle.level))
  require identical(east, times.block_at(middle.strip + 1, middle.level))
  require every i in 0..lanes { source.has_falling(i, tile.times[i]) }
  require every i in 0..lanes { ground.has_falling(i, tile.crossings[i]) }
  require source.has_falling(-1, tile.edges.before), source.has_falling(lanes, tile.edges.after)
  require every i in 0..lanes {
    identical(tile.edges.west[i], west[lanes - 1 - i][lanes - 1])
  }

  require every i in 0..lanes { identical(tile.edges.east[i], east[lanes - 1 - i][0]) }

  claim pass.is_ready_in_copy(tile)

  prove every i in -1..lanes + 1 {
    every k in 0..lanes {
      identical(time_in(times, :falling, place, i, k), source.at(lanes - i + 2 * k, k))
    }
  }

  prove every i in 0..lanes {
    every k in 0..lanes { identical(tile.crossings[i][k], pass.crossing(place, i, k)) }
  }
}

// Lane k of diagonal d in one of the three blocks, once half of a falling tile is written over it.
spec fn blended(tile: Block, first: Int, third: Int, block: Block, d: Int, k: Int) -> F32 {
  require 0 <= d < lanes, 0 <= k < lanes

  i = lanes + 2 * k - (third * lanes + d)
  if 0 <= i < lanes and (d + first) % 2 == 0 { tile[i][k] } else { block[d][k] }
}

spec fn is_blended(tile: Block, first: Int, third: Int, before: Block, after: Block) -> Bool {
  opaque
  every d in 0..lanes {
    every k in 0..lanes {
      identical(after[d][k], blended(tile, first, third, before, d, k))
    }
  }
}

// A falling tile's cells have its times, and no other tile's have changed.
spec fn is_put_back(tile: Tile, before: Times, after: Times) -> Bool {
  opaque
  after.is_set_like(before) and every place: Place {
    if -1 <= place.strip <= before.layout.strips {
      every i in 0..lanes {
        every k in 0..lanes { is_cell_put_back(tile, before, after, place, i, k) }
      }
    }
  }
}

spec fn is_cell_put_back(
  tile: Tile,
  before: Times,
  after: Times,
  place: Place,
  i: Int,
  k: Int,
) -> Bool {
  require 0 <= i < lanes, 0 <= k < lanes

  identical(
    time_in(after, :falling, place, i, k),
    if place == tile.place { tile.times[i][k] } else { time_in(before, :falling, place, i, k) },
  )
}

proof fn halves_make_a_tile(
  tile: Tile,
  before: Times,
  opened: Times,
  halfway: [Block],
  after: Times,
  slots: [Int; 3],
) {
  spec layout = before.layout
  spec north = layout.levels - 2 - tile.place.level

  require layout.has(tile.place), opened.is_sound(), opened.extends(before)
  require after.is_set_like(opened), after.slots == opened.slots
  require halfway.size == opened.blocks.size, after.blocks.size == opened.blocks.size
  require every third in 0..3 {
    opened.slots.get(layout.index_at(tile.place.strip, north + third)) is some(slot)
      and slot == slots[third]
      and slot > 0
  }

  require every third in 0..3 {
    slot = slots[third]
    is_blended(tile.times, 1, third, opened.blocks[slot], halfway[slot])
      and is_blended(tile.times, 2, third, halfway[slot], after.blocks[slot])
  }

  require every slot in 0..opened.blocks.size {
    slots.has(slot) or identical(after.blocks[slot], opened.blocks[slot])
  }

  claim is_put_back(tile, before, after)

  prove every place: Place {
    if -1 <= place.strip <= layout.strips {
      every i in 0..lanes {
        every k in 0..lanes { is_cell_put_back(tile, before, after, place, i, k) }
      }
    }
  } by {
    prove every i in 0..lanes {
      every k in 0..lanes { is_cell_put_back(tile, before, after, place, i, k) }
    } by {
      number = lanes - i + 2 * k
      (level, d) = (layout.levels - 2 - place.level + number / lanes, number % lanes)
      falling_in_its_block(after, place, i, k)
      prove identical(opened.block_at(place.strip, level), before.block_at(place.strip, level))
      third = level - north
      if place.strip == tile.place.strip and 0 <= third < 3 {
        slot = slots[third]
        prove identical(
          halfway[slot][d][k],
          blended(tile.times, 1, third, opened.blocks[slot], d, k),
        )
        prove identical(
          after.blocks[slot][d][k],
          blended(tile.times, 2, third, halfway[slot], d, k),
        )
      } else {
        blocks.indexes_differ(layout, tile.place.strip, north, place.strip, level)
        blocks.indexes_differ(layout, tile.place.strip, north + 1, place.strip, level)
        blocks.indexes_differ(layout, tile.place.strip, north + 2, place.strip, level)
        prove if opened.slots.get(layout.index_at(place.strip, level)) is some(slot) {
          not slots.has(slot)
        }
      }
    }
  }
}

proof fn falling_in_its_block(times: Times, place: Place, i: Int, k: Int) {
  spec number = lanes - i + 2 * k
  spec level = times.layout.levels - 2 - place.level + number / lanes

  require -1 <= i <= lanes, 0 <= k < lanes

  claim identical(
    time_in(times, :falling, place, i, k),
    times.block_at(place.strip, level)[number % lanes][k],
  )
}

proof fn one_more_tile(pass: Pass, earlier: Times, times: Times, batch: [Tile], turn: Int) {
  require pass.slant is :falling, 0 <= turn < batch.size, are_apart(batch, pass.before.layout)
  require pass.is_done(earlier, batch[..turn]),
    pass.is_done_in_copy(batch[turn], lanes),
    times.is_sound()
  require if lanes_of(batch[turn].changes.lowered) == 0 {
    identical(times, earlier)
  } else {
    is_put_back(batch[turn], earlier, times)
  }

  claim pass.is_done(times, batch[..turn + 1])

  tile = batch[turn]
  if lanes_of(tile.changes.lowered) == 0 {
    prove every i in 0..lanes {
      every k in 0..lanes { not has_cell(tile.changes.lowered, i, k) }
    }
  }
}
