// No tile goes unmarked if a sweep would lower one of its times.
part of sweep

spec fn is_marked(flags: [u8], at: Int) -> Bool { 0 <= at < flags.size and flags[at] != 0 }

spec fn keeps_marks(before: [u8], after: [u8]) -> Bool {
  after.size == before.size and every at in 0..before.size { before[at] == 0 or after[at] != 0 }
}

// The tiles that are one step `on` from any of the cells are marked, apart from their own.
spec fn marks_beside(flags: [u8], at: Int, level: Int, strip: Int, cells: Cells, on: Int) -> Bool {
  last = if on == 1 { lanes - 1 } else { 0 }
  (step, across) = if on == 1 { (level, strip) } else { (-level, -strip) }
  every i in 0..lanes {
    every k in 0..lanes {
      if has_cell(cells, i, k) {
        (if i == last { is_marked(flags, at + step) })
          and if k == last {
            is_marked(flags, if i == last { at + across } else { at + across - step })
          }
      }
    }
  }
}

spec fn marks_same_slant(
  flags: [u8],
  at: Int,
  level: Int,
  strip: Int,
  cells: Cells,
  direction: Direction,
) -> Bool {
  marks_beside(flags, at, level, strip, cells, -direction.onward()) and every i in 0..lanes {
    every k in 0..lanes {
      if has_cell(cells, i, k) { is_marked(flags, at) }
    }
  }
}

spec fn marks_other_slant(
  flags: [u8],
  middle: Int,
  level: Int,
  strip: Int,
  cells: Cells,
  direction: Direction,
) -> Bool {
  every i in 0..lanes {
    every k in 0..lanes {
      if has_cell(cells, i, k) {
        (if 2 * k - i <= 0 { is_marked(flags, middle - level) })
          and (if -1 <= 2 * k - i <= lanes { is_marked(flags, middle) })
          and (if 2 * k - i >= lanes - 1 { is_marked(flags, middle + level) })
          and (if direction is :forward and k == 0 { is_marked(flags, middle - strip) })
          and if direction is :backward and k == lanes - 1 { is_marked(flags, middle + strip) }
      }
    }
  }
}

proof fn lanes_have_cells(cells: Cells) {
  claim every i in 0..lanes {
    every k in 0..lanes {
      if has_cell(cells, i, k) {
        cells[i] != 0
          and tiles.lanes_of(cells) != 0
          and (if k == 0 {
            cells[i] & west_lane != 0 and tiles.lanes_of(cells) & west_lane != 0
          })
          and if k == lanes - 1 {
            cells[i] & east_lane != 0 and tiles.lanes_of(cells) & east_lane != 0
          }
      }
    }
  }
}

proof fn finds_cells_beside(cells: Cells) {
  claim every i in 0..lanes {
    every k in 0..lanes {
      if has_cell(cells, i, k) {
        (if 2 * k - i <= 0 { tiles.overlap(cells, beside_lower_level) })
          and (if -1 <= 2 * k - i <= lanes { tiles.overlap(cells, beside_middle) })
          and if 2 * k - i >= lanes - 1 { tiles.overlap(cells, beside_higher_level) }
      }
    }
  } by {
    prove has_bit(beside_lower_level[i], k) == (2 * k - i <= 0)
    prove has_bit(beside_middle[i], k) == (-1 <= 2 * k - i <= lanes)
    prove has_bit(beside_higher_level[i], k) == (2 * k - i >= lanes - 1)
  }
}

spec fn Stale.index_at(self, strip: Int, level: Int) -> Int {
  (level + 2 * strip + 3) * @wave_size + strip + 1
}

spec fn Stale.fits(self, layout: Layout) -> Bool {
  @wave_size > min(layout.strips, layout.levels / 2)
}

// Only the tile's own mark has gone, and those that its changes call for have been made.
spec fn is_recorded(before: Stale, after: Stale, layout: Layout, tile: Tile, sweep: Sweep) -> Bool {
  at = before.index_at(tile.place.strip, tile.place.level)
  middle = before.index_at(tile.place.strip, layout.levels - 1 - tile.place.level)
  (level, strip) = (before.wave_size, 2 * before.wave_size + 1)
  after.wave_size == before.wave_size
    and (every other in 0..before.now.size {
      other == at or before.now[other] == 0 or is_marked(after.now, other)
    })
    and marks_beside(after.now, at, level, strip, tile.changes.lowered, sweep.direction.onward())
    and keeps_marks(before.next, after.next)
    and if sweep.next().slant == sweep.slant {
      marks_same_slant(after.next, at, level, strip, tile.changes.overtaking, sweep.direction)
    } else {
      marks_other_slant(after.next, middle, level, strip, tile.changes.overtaking, sweep.direction)
    }
}

proof fn has_own_flag(stale: Stale, layout: Layout, one: Place, other: Place) {
  require stale.fits(layout), layout.has(one), layout.has(other)
  claim if stale.index_at(one.strip, one.level) == stale.index_at(other.strip, other.level) {
    one == other
  }
}

// Where the flag is for a cell's tile of one slant.
spec fn Stale.index_for(self, layout: Layout, slant: Slant, x: Int, y: Int) -> Int {
  opaque
  @index_at(strip_of(x), diagonal_of(layout, slant, x, y).floor_div(lanes))
}

// If this sweep has a reason so far to come to a cell, its tile is marked.
spec fn Run.is_marked_now(self, front: Front, stale: Stale, x: Int, y: Int) -> Bool {
  opaque
  (behind_x, behind_y) = (x - eastward(@n), y - southward(@n))
  is_disturbed = not @model.is_settled(@n, x, y, @horizon)
    or (@lowers(behind_x, y) and @has_passed(front, behind_x, y))
    or (@lowers(x, behind_y) and @has_passed(front, x, behind_y))
  if is_disturbed and not @has_passed(front, x, y) {
    is_marked(stale.now, stale.index_for(@layout, @sweep.slant, x, y))
  }
}

// If a cell has been overtaken so far, its tile is marked for the next sweep.
spec fn Run.is_marked_next(self, front: Front, stale: Stale, x: Int, y: Int) -> Bool {
  opaque
  (ahead_x, ahead_y) = (x + eastward(@n), y + southward(@n))
  if (@model.is_overtaken(@n, x, y, ahead_x, y, @horizon) and @has_passed(front, ahead_x, y))
      or (@model.is_overtaken(@n, x, y, x, ahead_y, @horizon) and @has_passed(front, x, ahead_y)) {
    is_marked(stale.next, stale.index_for(@layout, @sweep.next().slant, x, y))
  }
}

spec fn Run.has_marks(self, front: Front, stale: Stale) -> Bool {
  opaque
  stale.fits(@layout) and every x in 0..@layout.width {
    every y in 0..@layout.height {
      @is_marked_now(front, stale, x, y) and @is_marked_next(front, stale, x, y)
    }
  }
}

proof fn indexes_step(stale: Stale, strip: Int, level: Int) {
  spec at = stale.index_at(strip, level)
  spec size = stale.wave_size

  claim stale.index_at(strip, level + 1) == at + size, stale.index_at(strip, level - 1) == at - size
  claim stale.index_at(strip + 1, level) == at + 2 * size + 1,
    stale.index_at(strip + 1, level - 1) == at + size + 1
  claim stale.index_at(strip - 1, level) == at - 2 * size - 1,
    stale.index_at(strip - 1, level + 1) == at - size - 1
}

// (x, y) is a cell of the tile, and the other is a neighbor that the sweep comes to after it.
proof fn marks_a_cell_ahead(
  run: Run,
  before: Stale,
  after: Stale,
  tile: Tile,
  x: Int,
  y: Int,
  to_x: Int,
  to_y: Int,
) {
  require run.is_valid(),
    is_recorded(before, after, run.layout, tile, run.sweep),
    run.is_noted(tile)
  require (to_x == x + eastward(run.n) and to_y == y)
    or (to_x == x and to_y == y + southward(run.n))
  claim if run.is_in(tile.place, x, y)
      and run.lowers(x, y)
      and not run.is_in(tile.place, to_x, to_y) {
    is_marked(after.now, after.index_for(run.layout, run.sweep.slant, to_x, to_y))
  }

  if run.is_in(tile.place, x, y) and run.lowers(x, y) and not run.is_in(tile.place, to_x, to_y) {
    goes_the_same_way(run)
    (i, k) = (diagonal_of(run.layout, run.sweep.slant, x, y).floor_mod(lanes), x.floor_mod(lanes))
    prove has_cell(tile.changes.lowered, i, k)
    indexes_step(after, tile.place.strip, tile.place.level)
  }
}

// The same for a neighbor that the sweep came to before it.
proof fn marks_a_cell_behind(
  run: Run,
  before: Stale,
  after: Stale,
  tile: Tile,
  x: Int,
  y: Int,
  to_x: Int,
  to_y: Int,
) {
  require run.is_valid(),
    is_recorded(before, after, run.layout, tile, run.sweep),
    run.is_noted(tile)
  require (x == to_x + eastward(run.n) and to_y == y)
    or (to_x == x and y == to_y + southward(run.n))
  claim if run.is_in(tile.place, x, y)
      and run.model.is_overtaken(run.n, to_x, to_y, x, y, run.horizon) {
    is_marked(after.next, after.index_for(run.layout, run.sweep.next().slant, to_x, to_y))
  }

  if run.is_in(tile.place, x, y) and run.model.is_overtaken(run.n, to_x, to_y, x, y, run.horizon) {
    goes_the_same_way(run)
    only_lowers_the_map(run, x, y)
    (i, k) = (diagonal_of(run.layout, run.sweep.slant, x, y).floor_mod(lanes), x.floor_mod(lanes))
    prove has_cell(tile.changes.overtaking, i, k)
    indexes_step(after, tile.place.strip, tile.place.level)
    indexes_step(after, tile.place.strip, run.layout.levels - 1 - tile.place.level)
    level = diagonal_of(run.layout, run.sweep.next().slant, to_x, to_y).floor_div(lanes)
    prove is_marked(after.next, after.index_at(strip_of(to_x), level))
  }
}

proof fn records_a_tile(run: Run, front: Front, before: Stale, after: Stale, tile: Tile) {
  spec next = Front { ..front, strip: front.strip + 1 }

  require run.is_valid(),
    run.layout.has(tile.place),
    is_ahead(front, tile.place),
    tile.place.strip == front.strip
  require run.has_marks(front, before),
    run.is_noted(tile),
    is_recorded(before, after, run.layout, tile, run.sweep)

  claim run.has_marks(next, after)

  (east, south) = (eastward(run.n), southward(run.n))
  prove every x in 0..run.layout.width {
    every y in 0..run.layout.height { run.is_marked_now(next, after, x, y) }
  } by {
    prove run.is_marked_now(front, before, x, y)
    has_own_flag(before, run.layout, tile.place, Place {
      strip: strip_of(x),
      level: run.level_of(x, y),
    })

    at = before.index_for(run.layout, run.sweep.slant, x, y)
    prove after.index_for(run.layout, run.sweep.slant, x, y) == at

    marks_a_cell_ahead(run, before, after, tile, x - east, y, x, y)
    marks_a_cell_ahead(run, before, after, tile, x, y - south, x, y)
  }

  prove every x in 0..run.layout.width {
    every y in 0..run.layout.height { run.is_marked_next(next, after, x, y) }
  } by {
    prove run.is_marked_next(front, before, x, y)
    at = before.index_for(run.layout, run.sweep.next().slant, x, y)
    prove after.index_for(run.layout, run.sweep.next().slant, x, y) == at
    marks_a_cell_behind(run, before, after, tile, x + east, y, x, y)
    marks_a_cell_behind(run, before, after, tile, x, y + south, x, y)
  }
}

// When the sweep comes to a tile that isn't marked, it has nothing to lower there.
proof fn lowers_only_marked_tiles(run: Run, front: Front, stale: Stale, x: Int, y: Int) {
  require run.is_valid(), run.has_marks(front, stale)
  require run.wave_of(x, y) == front.wave, strip_of(x) >= front.strip
  decreases run.model.depth(run.n, x, y)
  claim if run.lowers(x, y) {
    is_marked(stale.now, stale.index_at(strip_of(x), run.level_of(x, y)))
  }

  only_lowers_the_map(run, x, y)
  if run.lowers(x, y) {
    prove run.is_marked_now(front, stale, x, y)
    (behind_x, behind_y) = (x - eastward(run.n), y - southward(run.n))
    if not run.has_passed(front, behind_x, y) {
      lowers_only_marked_tiles(run, front, stale, behind_x, y)
    }

    if not run.has_passed(front, x, behind_y) {
      lowers_only_marked_tiles(run, front, stale, x, behind_y)
    }

    if run.model.is_settled(run.n, x, y, run.horizon)
        and not run.lowers(behind_x, y)
        and not run.lowers(x, behind_y) {
      sweep_model.stays_settled(run.model, run.n, x, y, run.horizon)
    }
  }
}
