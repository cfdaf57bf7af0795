// Sweeping tiles in waves gives each cell the model's time.
part of sweep

// The sweep that comes after n others.
spec data Run { model: Model, n: Int, sweep: Sweep, layout: Layout, horizon: F32 }

spec fn Run.is_valid(self) -> Bool {
  @n >= 0 and Int(@sweep) == @n % 4 and @layout.fits(@model.ground.width, @model.ground.height)
}

spec fn Run.lowers(self, x: Int, y: Int) -> Bool { @model.lowers(@n, x, y, @horizon) }

// Which of its strip's diagonals a cell is on, counted from the first of level 0.
spec fn diagonal_of(layout: Layout, slant: Slant, x: Int, y: Int) -> Int {
  x.floor_mod(lanes) + if slant is :rising { y } else { (layout.levels - 1) * lanes - y }
}

spec fn strip_of(x: Int) -> Int { x.floor_div(lanes) }

spec fn Run.level_of(self, x: Int, y: Int) -> Int {
  diagonal_of(@layout, @sweep.slant, x, y).floor_div(lanes)
}

spec fn Run.wave_of(self, x: Int, y: Int) -> Int { @level_of(x, y) + 2 * strip_of(x) }

spec fn Run.is_in(self, place: Place, x: Int, y: Int) -> Bool {
  strip_of(x) == place.strip and @level_of(x, y) == place.level
}

// How far a sweep has got. It's done with all the waves before this one, and the strips before
// this.
spec data Front { wave: Int, strip: Int }

spec fn Run.has_passed(self, front: Front, x: Int, y: Int) -> Bool {
  wave = @wave_of(x, y)
  if wave == front.wave { return strip_of(x) < front.strip }
  if @sweep.direction is :forward { wave < front.wave } else { wave > front.wave }
}

spec fn is_ahead(front: Front, place: Place) -> Bool {
  place.level + 2 * place.strip == front.wave and place.strip >= front.strip
}

spec fn Run.has_time(self, front: Front, times: Times, x: Int, y: Int) -> Bool {
  opaque
  agree(
    times.time_at(x, y),
    @model.time(if @has_passed(front, x, y) { @n + 1 } else { @n }, x, y),
    @horizon,
  )
}

// The cells that the sweep has passed have their new times, and the rest have their old ones.
spec fn Run.has_times(self, front: Front, times: Times) -> Bool {
  opaque
  every x in -1..@layout.strips * lanes + 1 {
    every y in -lanes..@layout.levels * lanes + 1 { @has_time(front, times, x, y) }
  }
}

spec fn Run.can_pass(self, front: Front, pass: Pass) -> Bool {
  @is_valid()
    and pass.slant == @sweep.slant
    and pass.direction == @sweep.direction
    and pass.before.layout == @layout
    and identical(pass.before.horizon, @horizon)
    and pass.crossings.layout == @layout
    and pass.crossings.holds(@model.ground)
    and @has_times(front, pass.before)
}

// The model's time after n sweeps, for lane k of a tile's diagonal i.
spec fn Run.time_in(self, n: Int, place: Place, i: Int, k: Int) -> F32 {
  @model.time(n, place.strip * lanes + k, tiles.row_of(@layout, @sweep.slant, place.level, i, k))
}

// A tile's own cells and those that it's followed by are still old. Those that it follows are new.
proof fn sees_the_model(run: Run, front: Front, pass: Pass, place: Place, i: Int, k: Int) {
  spec is_behind = if run.sweep.direction is :forward {
    i < 0 or k < 0
  } else {
    i >= lanes or k >= lanes
  }

  require run.can_pass(front, pass), run.layout.has(place), is_ahead(front, place)
  require -1 <= i <= lanes, -1 <= k <= lanes, k >= 0 or i < lanes - 1, k < lanes or i > 0

  claim agree(
    pass.old_time(place, i, k),
    run.time_in(if is_behind { run.n + 1 } else { run.n }, place, i, k),
    run.horizon,
  )

  (x, y) = (place.strip * lanes + k, tiles.row_of(run.layout, pass.slant, place.level, i, k))
  prove run.has_passed(front, x, y) == is_behind
}

proof fn tile_follows_the_model(run: Run, front: Front, pass: Pass, place: Place, i: Int, k: Int) {
  spec on = pass.direction.onward()

  require run.can_pass(front, pass), run.layout.has(place), is_ahead(front, place)
  require (0 <= i < lanes and 0 <= k < lanes)
    or (0 <= i + on < lanes and (0 <= k < lanes or 0 <= k + on < lanes))
  decreases tiles.rank(pass.direction, i) + 1

  claim agree(pass.new_time(place, i, k), run.time_in(run.n + 1, place, i, k), run.horizon)

  sees_the_model(run, front, pass, place, i, k)
  if 0 <= i < lanes and 0 <= k < lanes {
    tile_follows_the_model(run, front, pass, place, i - on, k - on)
    tile_follows_the_model(run, front, pass, place, i - on, k)
    sees_the_model(run, front, pass, place, i + on, k + on)
    sees_the_model(run, front, pass, place, i + on, k)
    model_in_a_tile(run, pass, place, i, k)
    tiles.new_time_is_plain(pass, place, i, k)
    sweep_model.relaxes_alike(
      (pass.old_time(place, i, k), run.time_in(run.n, place, i, k)),
      [
        (pass.new_time(place, i - on, k - on), run.time_in(run.n + 1, place, i - on, k - on)),
        (pass.old_time(place, i + on, k + on), run.time_in(run.n, place, i + on, k + on)),
        (pass.new_time(place, i - on, k), run.time_in(run.n + 1, place, i - on, k)),
        (pass.old_time(place, i + on, k), run.time_in(run.n, place, i + on, k)),
      ],
      pass.crossing(place, i, k),
      run.horizon,
    )
  }
}

proof fn goes_the_same_way(run: Run) {
  spec on = run.sweep.direction.onward()

  require run.is_valid()

  claim eastward(run.n) == on, southward(run.n) == if run.sweep.slant is :rising { on } else { -on }
}

proof fn model_in_a_tile(run: Run, pass: Pass, place: Place, i: Int, k: Int) {
  spec on = run.sweep.direction.onward()
  spec across =
    min(run.time_in(run.n + 1, place, i - on, k - on), run.time_in(run.n, place, i + on, k + on))
  spec down = min(run.time_in(run.n + 1, place, i - on, k), run.time_in(run.n, place, i + on, k))

  require run.is_valid(), run.layout.has(place), 0 <= i < lanes, 0 <= k < lanes
  require pass.slant == run.sweep.slant, pass.before.layout == run.layout
  require pass.crossings.layout == run.layout, pass.crossings.holds(run.model.ground)

  claim identical(
    run.time_in(run.n + 1, place, i, k),
    plain_sweep.relaxed(run.time_in(run.n, place, i, k), across, down, pass.crossing(place, i, k)),
  )

  (x, y) = (place.strip * lanes + k, tiles.row_of(run.layout, pass.slant, place.level, i, k))
  prove identical(pass.crossing(place, i, k), grid.value_at(run.model.ground, x, y))
  sweep_model.one_step(run.model, run.n, x, y)
}

spec fn Run.notes_cell(self, tile: Tile, x: Int, y: Int) -> Bool {
  (i, k) = (diagonal_of(@layout, @sweep.slant, x, y).floor_mod(lanes), x.floor_mod(lanes))
  overtakes = @model.is_overtaken(@n, x - eastward(@n), y, x, y, @horizon)
    or @model.is_overtaken(@n, x, y - southward(@n), x, y, @horizon)
  (if @lowers(x, y) { has_cell(tile.changes.lowered, i, k) })
    and if overtakes { has_cell(tile.changes.overtaking, i, k) }
}

// A tile's changes leave out nothing that happens to its cells in the model.
spec fn Run.is_noted(self, tile: Tile) -> Bool {
  opaque
  every x in 0..@layout.width {
    every y in 0..@layout.height {
      if @is_in(tile.place, x, y) { @notes_cell(tile, x, y) }
    }
  }
}

proof fn cell_is_swept(
  run: Run,
  front: Front,
  pass: Pass,
  tile: Tile,
  times: Times,
  x: Int,
  y: Int,
) {
  require run.can_pass(front, pass), run.layout.has(tile.place), is_ahead(front, tile.place)
  require pass.has_swept(times, tile.place), pass.has_noted(tile.place, tile.changes, lanes)
  require times.layout == run.layout, run.is_in(tile.place, x, y)
  claim agree(times.time_at(x, y), run.model.time(run.n + 1, x, y), run.horizon)
  claim run.notes_cell(tile, x, y)

  (i, k) = (diagonal_of(run.layout, pass.slant, x, y).floor_mod(lanes), x.floor_mod(lanes))
  (place, on) = (tile.place, pass.direction.onward())
  prove x == place.strip * lanes + k
    and y == tiles.row_of(run.layout, pass.slant, place.level, i, k)
  sees_the_model(run, front, pass, place, i, k)
  tile_follows_the_model(run, front, pass, place, i, k)
  tile_follows_the_model(run, front, pass, place, i - on, k - on)
  tile_follows_the_model(run, front, pass, place, i - on, k)
  prove run.lowers(x, y) == pass.lowers(place, i, k)
  prove identical(times.time_at(x, y), tiles.time_in(times, pass.slant, place, i, k))
  prove if run.model.is_overtaken(run.n, x - eastward(run.n), y, x, y, run.horizon) {
    pass.overtakes(place, i, k)
  }

  prove if run.model.is_overtaken(run.n, x, y - southward(run.n), x, y, run.horizon) {
    pass.overtakes(place, i, k)
  }
}

// These are tiles of one wave between two fronts, and no other tile there has a time to lower.
spec fn Run.is_batch(self, front: Front, end: Int, batch: [Tile]) -> Bool {
  tiles.are_apart(batch, @layout)
    and front.strip <= end
    and (every n in 0..batch.size {
      is_ahead(front, batch[n].place) and batch[n].place.strip < end
    })
    and every x in 0..@layout.width {
      every y in 0..@layout.height {
        if @lowers(x, y) and @wave_of(x, y) == front.wave and front.strip <= strip_of(x) < end {
          any n in 0..batch.size { batch[n].place.strip == strip_of(x) }
        }
      }
    }
}

proof fn only_lowers_the_map(run: Run, x: Int, y: Int) {
  require run.is_valid()
  claim if run.lowers(x, y) { 0 <= x < run.layout.width and 0 <= y < run.layout.height }
}

proof fn batch_follows_the_model(
  run: Run,
  front: Front,
  end: Int,
  pass: Pass,
  batch: [Tile],
  times: Times,
) {
  spec next = Front { ..front, strip: end }

  require run.can_pass(front, pass), run.is_batch(front, end, batch), pass.is_done(times, batch)

  claim run.has_times(next, times)
  claim every n in 0..batch.size { run.is_noted(batch[n]) } by {
    prove every x in 0..run.layout.width {
      every y in 0..run.layout.height {
        if run.is_in(batch[n].place, x, y) { run.notes_cell(batch[n], x, y) }
      }
    } by {
      if run.is_in(batch[n].place, x, y) { cell_is_swept(run, front, pass, batch[n], times, x, y) }
    }
  }

  prove every x in -1..run.layout.strips * lanes + 1 {
    every y in -lanes..run.layout.levels * lanes + 1 { run.has_time(next, times, x, y) }
  } by {
    place = Place { strip: strip_of(x), level: run.level_of(x, y) }
    if batch.find_where(tile => tile.place == place) is some(n) {
      cell_is_swept(run, front, pass, batch[n], times, x, y)
    } else {
      cell_is_kept(run, pass, place, times, x, y)
      prove run.has_time(front, pass.before, x, y)
    }
  }
}

proof fn cell_is_kept(run: Run, pass: Pass, place: Place, times: Times, x: Int, y: Int) {
  require pass.slant == run.sweep.slant,
    pass.before.layout == run.layout,
    times.layout == run.layout
  require pass.has_kept(times, place), run.is_in(place, x, y)
  claim identical(times.time_at(x, y), pass.before.time_at(x, y))

  (i, k) = (diagonal_of(run.layout, pass.slant, x, y).floor_mod(lanes), x.floor_mod(lanes))
  prove x == place.strip * lanes + k
    and y == tiles.row_of(run.layout, pass.slant, place.level, i, k)
}
