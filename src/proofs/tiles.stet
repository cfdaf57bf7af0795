// The lemmas behind the claims about tiles.
part of tiles

proof fn nudge_keeps_a_time(time: F32) {
  claim if time > 0.0 { time * (1.0 + F32.epsilon()) > 0.0 }
}

proof fn no_negative_zero(delay: F32) {
  claim if F32(0) + delay == 0.0 { identical(F32(0) + delay, F32(0)) }
}

proof fn same_arrival(sideways: F32, upward: F32, crossing: F32) {
  spec time = arrival(sideways, upward, crossing)

  require is_time(sideways), is_time(upward)

  claim identical(time, plain_sweep.arrival(min(sideways, upward), max(sideways, upward), crossing))
  claim is_time(time) or time != time

  (early, late) = (lesser(sideways, upward), greater(sideways, upward))
  gap = late - early
  root = (2.0 * crossing * crossing - gap * gap).sqrt()
  delay = if gap < crossing { 0.5 * (gap + root) } else { crossing }
  soonest = early * (1.0 + F32.epsilon())
  prove is_time(soonest)
  nudge_keeps_a_time(early)
  no_negative_zero(delay)
}

pub proof fn new_time_is_plain(pass: Pass, place: Place, i: Int, k: Int) {
  spec on = pass.direction.onward()
  spec own = pass.old_time(place, i, k)
  spec behind = (pass.new_time(place, i - on, k - on), pass.new_time(place, i - on, k))
  spec ahead = (pass.old_time(place, i + on, k + on), pass.old_time(place, i + on, k))

  require 0 <= i < lanes, 0 <= k < lanes
  require is_time(own), is_time(behind.0), is_time(behind.1), is_time(ahead.0), is_time(ahead.1)

  claim identical(
    pass.new_time(place, i, k),
    plain_sweep.relaxed(
      own,
      min(behind.0, ahead.0),
      min(behind.1, ahead.1),
      pass.crossing(place, i, k),
    ),
  )

  each_lane_is_plain(own, behind.0, ahead.0, behind.1, ahead.1, pass.crossing(place, i, k))
}

spec fn surrounds(edges: Edges, times: Times, slant: Slant, place: Place) -> Bool {
  opaque
  (every k in 0..lanes {
    identical(edges.before[k], time_in(times, slant, place, -1, k))
  })
    and (every k in 0..lanes {
      identical(edges.after[k], time_in(times, slant, place, lanes, k))
    })
    and (every i in 0..lanes {
      identical(edges.west[i], time_in(times, slant, place, i - 1, -1))
    })
    and every i in 0..lanes {
      identical(edges.east[i], time_in(times, slant, place, i + 1, lanes))
    }
}

// A block has a tile's times, of which this many diagonals are new.
spec fn Pass.is_done_to(self, place: Place, block: Block, count: Int) -> Bool {
  opaque
  every i in 0..lanes {
    every k in 0..lanes {
      identical(
        block[i][k],
        if rank(@direction, i) < count { @new_time(place, i, k) } else { @old_time(place, i, k) },
      )
    }
  }
}

spec fn Pass.is_ground(self, place: Place, i: Int, crossings: Vector) -> Bool {
  opaque
  every k in 0..lanes { identical(crossings[k], @crossing(place, i, k)) }
}

proof fn one_more_diagonal(
  pass: Pass,
  place: Place,
  before: Block,
  after: Block,
  edges: Edges,
  crossings: Vector,
  step: Int,
  i: Int,
) {
  require step == rank(pass.direction, i), is_update(before, after, edges, crossings, i)
  require surrounds(edges, pass.before, pass.slant, place), pass.is_ground(place, i, crossings)
  require pass.is_done_to(place, before, step)
  claim pass.is_done_to(place, after, step + 1)

  prove every k in 0..lanes { identical(after[i][k], pass.new_time(place, i, k)) } by {
    neighbor_is_right(pass, place, before, edges, step, i - 1, k - 1)
    neighbor_is_right(pass, place, before, edges, step, i + 1, k + 1)
  }
}

proof fn one_more_note(
  pass: Pass,
  tile: Tile,
  before: Block,
  after: Block,
  earlier: Changes,
  step: Int,
  i: Int,
) {
  spec place = tile.place

  require step == rank(pass.direction, i), surrounds(tile.edges, pass.before, pass.slant, place)
  require pass.is_done_to(place, before, step), pass.is_done_to(place, after, step + 1)
  require notes_update(
    earlier, tile.changes, before, after, tile.edges, pass.before.horizon, pass.direction, i,
  )
  require pass.has_noted(place, earlier, step)

  claim pass.has_noted(place, tile.changes, step + 1)

  on = pass.direction.onward()
  prove every k in 0..lanes {
    (if pass.lowers(place, i, k) { has_cell(tile.changes.lowered, i, k) })
      and if pass.overtakes(place, i, k) { has_cell(tile.changes.overtaking, i, k) }
  } by {
    neighbor_is_right(pass, place, before, tile.edges, step, i - on, k - on)
  }
}

proof fn neighbor_is_right(
  pass: Pass,
  place: Place,
  block: Block,
  edges: Edges,
  count: Int,
  i: Int,
  k: Int,
) {
  require surrounds(edges, pass.before, pass.slant, place), pass.is_done_to(place, block, count)
  require -1 <= i <= lanes, -1 <= k <= lanes, k >= 0 or i < lanes - 1, k < lanes or i > 0
  claim identical(
    edges.around(block, i, k),
    if rank(pass.direction, i) < count {
      pass.new_time(place, i, k)
    } else {
      pass.old_time(place, i, k)
    },
  )
}

spec fn Tile.is_set_like(self, other: Tile) -> Bool {
  @place == other.place
    and @stored == other.stored
    and identical(@edges, other.edges)
    and identical(@crossings, other.crossings)
}

// The rest is about rising tiles.

spec fn Tile.is_stored_in(self, times: Times) -> Bool {
  index = times.layout.index_at(@place.strip, @place.level)
  @stored.times > 0
    and times.slots.get(index) == @stored.times
    and @stored.crossings == lanes * index
}

spec fn Pass.is_done_in_place(self, tile: Tile, blocks: [Block], count: Int) -> Bool {
  tile.stored.times < blocks.size
    and @is_done_to(tile.place, blocks[tile.stored.times], count)
    and @has_noted(tile.place, tile.changes, count)
}

spec fn Pass.is_ready_in_place(self, tile: Tile, blocks: [Block]) -> Bool {
  @is_done_in_place(tile, blocks, 0)
    and surrounds(tile.edges, @before, @slant, tile.place)
    and every i in 0..lanes {
      if @crossings.diagonals.get(tile.stored.crossings + i) is some(ground) {
        @is_ground(tile.place, i, ground)
      }
    }
}

spec fn changes_only(batch: [Tile], before: [Block], after: [Block]) -> Bool {
  after.size == before.size and every slot in 0..after.size {
    identical(after[slot], before[slot]) or any n in 0..batch.size { batch[n].stored.times == slot }
  }
}

proof fn still_surrounds(edges: Edges, earlier: Times, later: Times, place: Place) {
  require later.extends(earlier), surrounds(edges, later, :rising, place)
  claim surrounds(edges, earlier, :rising, place)

  prove every i in -1..lanes + 1 {
    every k in -1..lanes + 1 {
      identical(time_in(later, :rising, place, i, k), time_in(earlier, :rising, place, i, k))
    }
  }
}

proof fn rising_is_ready(pass: Pass, times: Times, tile: Tile) {
  require pass.slant is :rising, times.is_sound(), times.extends(pass.before)
  require pass.crossings.layout == times.layout
  require tile.is_stored_in(times), surrounds(tile.edges, pass.before, :rising, tile.place)
  claim pass.is_ready_in_place(tile, times.blocks)
}

proof fn rising_is_swept(pass: Pass, times: Times, tile: Tile) {
  require pass.slant is :rising,
    tile.is_stored_in(times),
    pass.is_done_in_place(tile, times.blocks, lanes)
  claim pass.has_swept(times, tile.place)
}

proof fn rising_is_kept(pass: Pass, opened: Times, times: Times, batch: [Tile], place: Place) {
  require pass.slant is :rising, opened.extends(pass.before), opened.is_sound()
  require times.layout == opened.layout, times.slots == opened.slots
  require changes_only(batch, opened.blocks, times.blocks), is_outside(place, batch, times.layout)
  require every n in 0..batch.size {
    batch[n].is_stored_in(opened) and times.layout.has(batch[n].place)
  }

  claim pass.has_kept(times, place)

  prove every n in 0..batch.size {
    opened.slots.get(times.layout.index_at(place.strip, place.level)) != batch[n].stored.times
  }
}
