// What sweeping a batch of tiles has to do, in terms of the map's cells.
part of tiles

// The map's row for lane k of a tile's diagonal i.
pub spec fn row_of(layout: Layout, slant: Slant, level: Int, i: Int, k: Int) -> Int {
  y = level * lanes + i - k
  if slant is :rising { y } else { (layout.levels - 1) * lanes - y }
}

pub spec fn time_in(times: Times, slant: Slant, place: Place, i: Int, k: Int) -> F32 {
  opaque
  times.time_at(place.strip * lanes + k, row_of(times.layout, slant, place.level, i, k))
}

// One batch's part of a sweep.
pub spec data Pass { before: Times, crossings: Crossings, slant: Slant, direction: Direction }

pub spec fn Pass.old_time(self, place: Place, i: Int, k: Int) -> F32 {
  time_in(@before, @slant, place, i, k)
}

pub spec fn Pass.crossing(self, place: Place, i: Int, k: Int) -> F32 {
  @crossings.time_at(place.strip * lanes + k, row_of(@before.layout, @slant, place.level, i, k))
}

// How many of a tile's diagonals come before diagonal i.
pub spec fn rank(direction: Direction, i: Int) -> Int {
  if direction is :forward { i } else { lanes - 1 - i }
}

// Sweeps a tile one cell at a time. A cell has the new times of its two neighbors on the diagonal
// before, and the old times of the two on the diagonal after.
pub spec fn Pass.new_time(self, place: Place, i: Int, k: Int) -> F32 {
  opaque

  decreases max(rank(@direction, i) + 1, 0)

  if not (0 <= i < lanes and 0 <= k < lanes) { return @old_time(place, i, k) }

  on = @direction.onward()
  sideways = (@new_time(place, i - on, k - on), @old_time(place, i + on, k + on))
  upward = (@new_time(place, i - on, k), @old_time(place, i + on, k))
  relaxed(@old_time(place, i, k), @earlier(sideways), @earlier(upward), @crossing(place, i, k))
}

// The order only matters for NaN and -0, which no time is.
spec fn Pass.earlier(self, pair: (F32, F32)) -> F32 {
  if @direction is :forward { lesser(pair.0, pair.1) } else { lesser(pair.1, pair.0) }
}

pub spec fn Pass.lowers(self, place: Place, i: Int, k: Int) -> Bool {
  @new_time(place, i, k) < @old_time(place, i, k) and @new_time(place, i, k) < @before.horizon
}

pub spec fn Pass.overtakes(self, place: Place, i: Int, k: Int) -> Bool {
  on = @direction.onward()
  passed = greater(@new_time(place, i - on, k - on), @new_time(place, i - on, k))
  @lowers(place, i, k) and @new_time(place, i, k) <= passed
}

// The changes leave out nothing that happens on the first `count` diagonals to be swept.
pub spec fn Pass.has_noted(self, place: Place, changes: Changes, count: Int) -> Bool {
  opaque
  every i in 0..lanes {
    every k in 0..lanes {
      if rank(@direction, i) < count {
        (if @lowers(place, i, k) { has_cell(changes.lowered, i, k) })
          and if @overtakes(place, i, k) { has_cell(changes.overtaking, i, k) }
      }
    }
  }
}

// A tile needn't be stored if none of its times was lowered to within the horizon.
pub spec fn Pass.has_swept(self, after: Times, place: Place) -> Bool {
  opaque
  every i in 0..lanes {
    every k in 0..lanes {
      time = time_in(after, @slant, place, i, k)
      identical(time, @new_time(place, i, k))
        or (identical(time, @old_time(place, i, k)) and not @lowers(place, i, k))
    }
  }
}

pub spec fn Pass.has_kept(self, after: Times, place: Place) -> Bool {
  opaque
  every i in 0..lanes {
    every k in 0..lanes {
      identical(time_in(after, @slant, place, i, k), @old_time(place, i, k))
    }
  }
}

// Each tile has been swept and has noted its changes, and nothing else has changed.
pub spec fn Pass.is_done(self, after: Times, batch: [Tile]) -> Bool {
  after.is_sound()
    and after.is_set_like(@before)
    and (every n in 0..batch.size { @has_swept(after, batch[n].place) })
    and (every n in 0..batch.size { @has_noted(batch[n].place, batch[n].changes, lanes) })
    and every place: Place {
      if is_outside(place, batch, @before.layout) { @has_kept(after, place) }
    }
}

// A place on the map or its border that isn't in the batch.
pub spec fn is_outside(place: Place, batch: [Tile], layout: Layout) -> Bool {
  -1 <= place.strip <= layout.strips and every tile in batch { tile.place != place }
}

// Each tile is on the map, in a strip of its own.
pub spec fn are_apart(batch: [Tile], layout: Layout) -> Bool {
  (every n in 0..batch.size { layout.has(batch[n].place) }) and go_east(batch)
}

pub spec fn go_east(batch: [Tile]) -> Bool {
  every b in 0..batch.size {
    every a in 0..b { batch[a].place.strip < batch[b].place.strip }
  }
}
