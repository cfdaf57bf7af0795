// Takes the sweeps from one wave to the next, and from their start to their end.
part of sweep

spec fn Run.next(self) -> Run { Run { ..self, n: @n + 1, sweep: @sweep.next() } }

spec fn Run.is_for(self, solver: Solver, times: Times) -> Bool {
  @is_valid()
    and identical(@model.ground, solver.ground)
    and @layout == solver.crossings.layout
    and times.is_sound()
    and times.layout == @layout
    and times.source == @model.source
    and identical(times.horizon, @horizon)
}

spec fn Run.has_old_times(self, times: Times) -> Bool {
  opaque
  every x in -1..@layout.strips * lanes + 1 {
    every y in -lanes..@layout.levels * lanes + 1 {
      agree(times.time_at(x, y), @model.time(@n, x, y), @horizon)
    }
  }
}

spec fn Run.is_cell_ready(self, stale: Stale, x: Int, y: Int) -> Bool {
  opaque
  @model.is_settled(@n, x, y, @horizon)
    or is_marked(stale.now, stale.index_for(@layout, @sweep.slant, x, y))
}

// Before a sweep, each cell has the model's time, and is settled or in a tile that's marked.
spec fn Run.is_ready(self, times: Times, stale: Stale) -> Bool {
  @has_old_times(times) and stale.fits(@layout) and every x in 0..@layout.width {
    every y in 0..@layout.height { @is_cell_ready(stale, x, y) }
  }
}

spec fn Stale.swapped(self) -> Stale { Stale { ..self, now: @next, next: @now } }

spec fn Run.is_at(self, front: Front, times: Times, stale: Stale) -> Bool {
  @has_times(front, times) and @has_marks(front, stale)
}

spec fn Run.waves(self) -> Int { @layout.levels + 2 * (@layout.strips - 1) }

spec fn Run.front_after(self, steps: Int) -> Front {
  Front { wave: if @sweep.direction is :forward { steps } else { @waves() - 1 - steps }, strip: 0 }
}

spec fn Front.after(self, batch: [Tile], count: Int) -> Front {
  last = batch.get(count - 1) else return self
  Front { ..self, strip: last.place.strip + 1 }
}

proof fn starts_ready(run: Run, solver: Solver, times: Times, stale: Stale) {
  spec source = run.model.source
  spec is_passable = solver.crossings.time_at(source.x, source.y).is_finite()

  require run.n == 0,
    run.is_for(solver, times),
    stale.fits(run.layout),
    run.model.has(source.x, source.y)
  require every x in -1..run.layout.strips * lanes + 1 {
    every y in -lanes..run.layout.levels * lanes + 1 {
      identical(
        times.time_at(x, y),
        if is_passable and x == source.x and y == source.y { 0.0 } else { F32.infinity() },
      )
    }
  }

  require if is_passable {
    every cell in source.neighbors() {
      is_marked(stale.now, stale.index_at(locate(cell).0.strip, locate(cell).0.level))
    }
  }

  claim run.is_ready(times, stale)

  prove is_passable == grid.value_at(run.model.ground, source.x, source.y).is_finite()
  prove every x in -1..run.layout.strips * lanes + 1 {
    every y in -lanes..run.layout.levels * lanes + 1 {
      identical(times.time_at(x, y), run.model.time(0, x, y))
    }
  }

  prove run.has_old_times(times)
  prove every x in 0..run.layout.width {
    every y in 0..run.layout.height { run.is_cell_ready(stale, x, y) }
  } by {
    sweep_model.starts_settled(run.model, x, y, run.horizon)
    if not run.model.is_settled(0, x, y, run.horizon) {
      cell = Cell { x, y }
      prove source.neighbors().has(cell)
      prove is_marked(stale.now, stale.index_at(locate(cell).0.strip, locate(cell).0.level))
    }
  }
}

proof fn stays_ready(run: Run, before: Times, after: Times, stale: Stale) {
  spec nearer = Run { ..run, horizon: after.horizon }

  require run.is_ready(before, stale), identical(after, Times { ..before, horizon: after.horizon })
  require after.horizon <= run.horizon or after.horizon.is_nan()

  claim nearer.is_ready(after, stale)
}

proof fn ends_solved(run: Run, solver: Solver, times: Times) {
  require run.is_for(solver, times), run.model.has(times.source.x, times.source.y)
  require run.model.is_final(run.n, run.horizon), run.has_old_times(times)
  claim solver.has_solved(times)

  prove every y in 0..solver.ground.height {
    every x in 0..solver.ground.width {
      run.model.ends_with(x, y, times.time_at(x, y), times.horizon)
    }
  }
}

// A time that's lowered is on the map, and so is in one of the waves.
proof fn lies_between(run: Run, x: Int, y: Int) {
  require run.is_valid()
  claim if run.lowers(x, y) {
    0 <= strip_of(x) < run.layout.strips and 0 <= run.level_of(x, y) < run.layout.levels
  }

  claim if run.lowers(x, y) {
    not run.has_passed(run.front_after(0), x, y)
      and run.has_passed(run.front_after(run.waves()), x, y)
  }
}

proof fn begins(run: Run, times: Times, stale: Stale) {
  spec front = run.front_after(0)

  require run.is_valid(), run.is_ready(times, stale)

  claim run.is_at(front, times, stale)

  prove every x in -1..run.layout.strips * lanes + 1 {
    every y in -lanes..run.layout.levels * lanes + 1 { run.has_time(front, times, x, y) }
  }

  prove every x in 0..run.layout.width {
    every y in 0..run.layout.height {
      run.is_marked_now(front, stale, x, y) and run.is_marked_next(front, stale, x, y)
    }
  } by {
    prove run.is_cell_ready(stale, x, y)
    lies_between(run, x - eastward(run.n), y)
    lies_between(run, x + eastward(run.n), y)
    lies_between(run, x, y - southward(run.n))
    lies_between(run, x, y + southward(run.n))
  }
}

proof fn finishes(run: Run, times: Times, stale: Stale) {
  spec front = run.front_after(run.waves())

  require run.is_valid(), run.is_at(front, times, stale)

  claim run.next().is_ready(times, stale.swapped())

  prove every x in -1..run.layout.strips * lanes + 1 {
    every y in -lanes..run.layout.levels * lanes + 1 {
      agree(times.time_at(x, y), run.model.time(run.n + 1, x, y), run.horizon)
    }
  } by {
    lies_between(run, x, y)
  }

  prove every x in 0..run.layout.width {
    every y in 0..run.layout.height { run.next().is_cell_ready(stale.swapped(), x, y) }
  } by {
    (ahead_x, ahead_y) = (x + eastward(run.n), y + southward(run.n))
    prove run.is_marked_next(front, stale, x, y)
    lies_between(run, ahead_x, y)
    lies_between(run, x, ahead_y)
    prove stale.swapped().index_for(run.layout, run.sweep.next().slant, x, y)
      == stale.index_for(run.layout, run.sweep.next().slant, x, y)
    if not run.model.is_overtaken(run.n, x, y, ahead_x, y, run.horizon)
        and not run.model.is_overtaken(run.n, x, y, x, ahead_y, run.horizon) {
      sweep_model.is_left_settled(run.model, run.n, x, y, run.horizon)
    }
  }
}

proof fn is_quiet(run: Run, times: Times) {
  require run.is_valid(), run.has_old_times(times), run.next().has_old_times(times)
  claim run.model.is_final(run.n, run.horizon)
}

// The second front is no sooner, and the sweep has no time to lower between the two.
spec fn Run.can_skip(self, from: Front, to: Front) -> Bool {
  (if from.wave == to.wave {
    from.strip <= to.strip
  } else {
    to.wave == from.wave + @sweep.direction.onward()
  })
    and every x in 0..@layout.width {
      every y in 0..@layout.height {
        if @lowers(x, y) and @has_passed(to, x, y) { @has_passed(from, x, y) }
      }
    }
}

proof fn skips_a_cell(run: Run, from: Front, to: Front, x: Int, y: Int) {
  require run.is_valid(), run.can_skip(from, to)
  claim if run.has_passed(from, x, y) { run.has_passed(to, x, y) }
  claim if run.lowers(x, y) { run.has_passed(from, x, y) == run.has_passed(to, x, y) }
}

proof fn skips_marks(run: Run, from: Front, to: Front, stale: Stale) {
  require run.is_valid(), run.can_skip(from, to), run.has_marks(from, stale)
  claim run.has_marks(to, stale)

  prove every x in 0..run.layout.width {
    every y in 0..run.layout.height {
      run.is_marked_now(to, stale, x, y) and run.is_marked_next(to, stale, x, y)
    }
  } by {
    prove run.is_marked_now(from, stale, x, y) and run.is_marked_next(from, stale, x, y)
    skips_a_cell(run, from, to, x, y + southward(run.n))
  }
}

proof fn skips(run: Run, from: Front, to: Front, times: Times, stale: Stale) {
  require run.is_valid(), run.can_skip(from, to), run.is_at(from, times, stale)
  claim run.is_at(to, times, stale)

  skips_marks(run, from, to, stale)
  prove every x in -1..run.layout.strips * lanes + 1 {
    every y in -lanes..run.layout.levels * lanes + 1 { run.has_time(to, times, x, y) }
  } by {
    prove run.has_time(from, times, x, y)
    sweep_model.never_rises(run.model, run.n, x, y, run.horizon)
  }
}

spec fn Stale.is_found_in(self, found: u64, wave: Int, first: Int, count: Int) -> Bool {
  every k in 0..64 {
    has_bit(found, k)
      == (k < count and is_marked(@now, @index_at(first + k, wave - 2 * (first + k))))
  }
}

// `found` has a bit for each strip from `first`. It has all the tiles that the sweep has to update
// from the front to `end`, and none that are elsewhere or off the map.
spec fn Run.has_left(self, front: Front, first: Int, end: Int, found: u64) -> Bool {
  0 <= first <= front.strip <= end <= first + 64
    and end <= @layout.strips
    and front.wave - 2 * first < @layout.levels
    and front.wave - 2 * (end - 1) >= 0
    and (every k in 0..64 {
      if has_bit(found, k) { front.strip <= first + k < end }
    })
    and every x in 0..@layout.width {
      every y in 0..@layout.height {
        if @lowers(x, y) and @wave_of(x, y) == front.wave and front.strip <= strip_of(x) < end {
          has_bit(found, strip_of(x) - first)
        }
      }
    }
}

proof fn finds_all(run: Run, front: Front, end: Int, stale: Stale, found: u64) {
  require run.is_valid(),
    run.has_marks(front, stale),
    stale.is_found_in(found, front.wave, front.strip, end - front.strip)
  require 0 <= front.strip <= end <= min(front.strip + 64, run.layout.strips)
  require front.wave - 2 * front.strip < run.layout.levels, front.wave - 2 * (end - 1) >= 0
  claim run.has_left(front, front.strip, end, found)

  prove every x in 0..run.layout.width {
    every y in 0..run.layout.height {
      if run.lowers(x, y) and run.wave_of(x, y) == front.wave and front.strip <= strip_of(x) < end {
        has_bit(found, strip_of(x) - front.strip)
      }
    }
  } by {
    if run.wave_of(x, y) == front.wave and front.strip <= strip_of(x) {
      lowers_only_marked_tiles(run, front, stale, x, y)
    }
  }
}

// The batch has the first few tiles that were found, and the rest are left.
spec fn is_taken(found: u64, left: u64, wave: Int, first: Int, batch: [Tile]) -> Bool {
  batch.size > 0
    and tiles.go_east(batch)
    and (every n in 0..batch.size { is_found(found, wave, first, batch[n].place) })
    and (every k in 0..64 {
      has_bit(left, k) == (has_bit(found, k) and first + k > batch[batch.size - 1].place.strip)
    })
    and every k in 0..64 {
      if has_bit(found, k) and not has_bit(left, k) {
        any n in 0..batch.size { batch[n].place.strip == first + k }
      }
    }
}

proof fn takes_a_batch(
  run: Run,
  front: Front,
  first: Int,
  end: Int,
  found: u64,
  left: u64,
  batch: [Tile],
) {
  spec next = front.after(batch, batch.size)

  require run.has_left(front, first, end, found), is_taken(found, left, front.wave, first, batch)

  claim run.is_batch(front, next.strip, batch), run.has_left(next, first, end, left)
}

proof fn has_gap(run: Run, front: Front, end: Int, batch: [Tile], turn: Int) {
  require run.is_batch(front, end, batch), 0 <= turn < batch.size
  claim run.can_skip(front.after(batch, turn), Front { ..front, strip: batch[turn].place.strip })
}

spec fn is_found(found: u64, wave: Int, first: Int, place: Place) -> Bool {
  place.level == wave - 2 * place.strip
    and first <= place.strip < first + 64
    and has_bit(found, place.strip - first)
}

proof fn one_bit_fewer(mask: u64) {
  claim (mask == 0) == (mask.count_ones() == 0)
  claim if mask != 0 {
    masks.clear_first_set_bit(mask).count_ones() == mask.count_ones() - 1
  }
}
