// What follows from the model of the sweeps.
part of sweep_model

// A time within a horizon never depends on one beyond it. Each pair has two versions of one time.
proof fn later_times_dont_matter(
  own: (F32, F32),
  across: (F32, F32),
  down: (F32, F32),
  crossing: F32,
  horizon: F32,
) {
  require agree(own.0, own.1, horizon)
  require agree(across.0, across.1, horizon), agree(down.0, down.1, horizon)
  claim agree(
    relaxed(own.0, across.0, down.0, crossing),
    relaxed(own.1, across.1, down.1, crossing),
    horizon,
  )

  early = (min(across.0, down.0), min(across.1, down.1))
  late = (max(across.0, down.0), max(across.1, down.1))
  arrival_is_later(early.0, late.0, crossing)
  arrival_is_later(early.1, late.1, crossing)
}

// The later neighbor only counts if the cell is reached no sooner than that one.
proof fn arrival_is_later(early: F32, late: F32, crossing: F32) {
  spec time = arrival(early, late, crossing)
  spec one_sided = max(early + crossing, early * (1.0 + F32.epsilon()))

  require is_time(early), is_time(late), early <= late

  claim is_time(time) or time.is_nan()
  claim not (time < early)
  claim identical(time, one_sided) or not (time < late or one_sided < late)

  reaches_late(early, late, crossing)
}

proof fn reaches_late(early: F32, late: F32, crossing: F32) {
  require 0.0 <= early <= late
  claim if late - early < crossing { early + crossing >= late }

  if late - early < crossing <= F32.max_value() { prove late <= F32.max_value() }
}

pub proof fn has_a_time(model: Model, n: Int, x: Int, y: Int) {
  decreases (max(n, 0), model.depth(n - 1, x, y))
  claim is_time(model.time(n, x, y))

  if n > 0 and model.has(x, y) {
    (east, south) = (eastward(n - 1), southward(n - 1))
    has_a_time(model, n - 1, x, y)
    has_a_time(model, n, x - east, y)
    has_a_time(model, n - 1, x + east, y)
    has_a_time(model, n, x, y - south)
    has_a_time(model, n - 1, x, y + south)
    own = model.time(n - 1, x, y)
    across = min(model.time(n, x - east, y), model.time(n - 1, x + east, y))
    down = min(model.time(n, x, y - south), model.time(n - 1, x, y + south))
    later_times_dont_matter(
      (own, own),
      (across, across),
      (down, down),
      value_at(model.ground, x, y),
      0.0,
    )
  }
}

proof fn obstacle_has_no_time(across: F32, down: F32) {
  require is_time(across), is_time(down)
  claim identical(relaxed(F32.infinity(), across, down, F32.infinity()), F32.infinity())

  (early, late) = (min(across, down), max(across, down))
  gap = late - early
  square = 2.0 * F32.infinity() * F32.infinity() - gap * gap
  prove not (square < F32.infinity())
  prove not (square.sqrt() < F32.infinity())
  prove if gap < F32.infinity() { not (0.5 * (gap + square.sqrt()) < F32.infinity()) }
}

// The model's rule holds off the map too.
pub proof fn one_step(model: Model, n: Int, x: Int, y: Int) {
  spec own = model.time(n, x, y)
  spec behind = (model.time(n + 1, x - eastward(n), y), model.time(n + 1, x, y - southward(n)))
  spec ahead = (model.time(n, x + eastward(n), y), model.time(n, x, y + southward(n)))
  spec time = model.time(n + 1, x, y)

  require n >= 0

  claim is_time(own),
    is_time(time),
    is_time(behind.0),
    is_time(behind.1),
    is_time(ahead.0),
    is_time(ahead.1)
  claim identical(
    time,
    relaxed(own, min(behind.0, ahead.0), min(behind.1, ahead.1), value_at(model.ground, x, y)),
  )

  has_a_time(model, n, x, y)
  obstacle_has_no_time(min(behind.0, ahead.0), min(behind.1, ahead.1))
}

pub proof fn never_rises(model: Model, n: Int, x: Int, y: Int, horizon: F32) {
  require n >= 0
  claim is_time(model.time(n, x, y)), is_time(model.time(n + 1, x, y))
  claim model.time(n + 1, x, y) <= model.time(n, x, y)
  claim model.lowers(n, x, y, horizon)
    or agree(model.time(n + 1, x, y), model.time(n, x, y), horizon)

  one_step(model, n, x, y)
}

// A sweep may pass over a settled cell, unless it has just lowered one of the cell's neighbors.
pub proof fn stays_settled(model: Model, n: Int, x: Int, y: Int, horizon: F32) {
  require n >= 0, model.is_settled(n, x, y, horizon)
  require not model.lowers(n, x - eastward(n), y, horizon),
    not model.lowers(n, x, y - southward(n), horizon)
  claim not model.lowers(n, x, y, horizon)

  (east, south) = (eastward(n), southward(n))
  one_step(model, n, x, y)
  (own, beside, below) =
    (model.time(n, x, y), model.time(n, x + east, y), model.time(n, x, y + south))
  relaxes_alike(
    (own, own),
    [
      (model.time(n + 1, x - east, y), model.time(n, x - east, y)),
      (beside, beside),
      (model.time(n + 1, x, y - south), model.time(n, x, y - south)),
      (below, below),
    ],
    value_at(model.ground, x, y),
    horizon,
  )
}

// `later_times_dont_matter`, given each neighbor's times. The two across come before the two down.
pub proof fn relaxes_alike(own: (F32, F32), around: [(F32, F32); 4], crossing: F32, horizon: F32) {
  spec first =
    relaxed(own.0, min(around[0].0, around[1].0), min(around[2].0, around[3].0), crossing)
  spec second =
    relaxed(own.1, min(around[0].1, around[1].1), min(around[2].1, around[3].1), crossing)

  require agree(own.0, own.1, horizon)
  require agree(around[0].0, around[0].1, horizon), agree(around[1].0, around[1].1, horizon)
  require agree(around[2].0, around[2].1, horizon), agree(around[3].0, around[3].1, horizon)

  claim agree(first, second, horizon)

  across = (min(around[0].0, around[1].0), min(around[0].1, around[1].1))
  down = (min(around[2].0, around[3].0), min(around[2].1, around[3].1))
  later_times_dont_matter(own, across, down, crossing, horizon)
}

// A sweep leaves a cell settled, unless one of the two neighbors that come after it overtakes it.
pub proof fn is_left_settled(model: Model, n: Int, x: Int, y: Int, horizon: F32) {
  require n >= 0
  require not model.is_overtaken(n, x, y, x + eastward(n), y, horizon)
  require not model.is_overtaken(n, x, y, x, y + southward(n), horizon)
  claim model.is_settled(n + 1, x, y, horizon)

  (east, south) = (eastward(n), southward(n))
  one_step(model, n, x, y)

  // Only an earlier time could lower the cell's, so its own time serves as a horizon.
  (own, beside, above) =
    (model.time(n + 1, x, y), model.time(n + 1, x - east, y), model.time(n + 1, x, y - south))
  relaxes_alike(
    (own, own),
    [
      (beside, beside),
      (model.time(n + 1, x + east, y), model.time(n, x + east, y)),
      (above, above),
      (model.time(n + 1, x, y + south), model.time(n, x, y + south)),
    ],
    value_at(model.ground, x, y),
    min(own, horizon),
  )
}

proof fn stays_final(model: Model, n: Int, x: Int, y: Int, horizon: F32) {
  require model.is_final(n, horizon)
  decreases model.depth(n + 1, x, y)
  claim not model.lowers(n + 1, x, y, horizon)

  if model.has(x, y) {
    is_left_settled(model, n, x, y, horizon)
    stays_final(model, n, x - eastward(n + 1), y, horizon)
    stays_final(model, n, x, y - southward(n + 1), horizon)
    stays_settled(model, n + 1, x, y, horizon)
  }
}

proof fn never_changes_again(model: Model, n: Int, later: Int, x: Int, y: Int, horizon: F32) {
  require model.is_final(n, horizon), n <= later
  decreases later - n
  claim agree(model.time(n, x, y), model.time(later, x, y), horizon)

  if n < later {
    prove every row in 0..model.ground.height {
      every column in 0..model.ground.width { not model.lowers(n + 1, column, row, horizon) }
    } by {
      stays_final(model, n, column, row, horizon)
    }

    never_changes_again(model, n + 1, later, x, y, horizon)
  }
}

// Sweeps that stop once nothing changes within a horizon have the times of those that go on.
pub proof fn has_one_ending(model: Model, x: Int, y: Int, near: F32, whole: F32, horizon: F32) {
  require model.ends_with(x, y, near, horizon), model.ends_with(x, y, whole, F32.infinity())
  claim agree(near, whole, horizon)

  prove every first: Sweeps {
    every second: Sweeps {
      if model.is_final(first.count, horizon) and model.is_final(second.count, F32.infinity()) {
        agree(model.time(first.count, x, y), model.time(second.count, x, y), horizon)
      }
    }
  } by {
    if model.is_final(first.count, horizon) and model.is_final(second.count, F32.infinity()) {
      last = max(first.count, second.count)
      never_changes_again(model, first.count, last, x, y, horizon)
      never_changes_again(model, second.count, last, x, y, F32.infinity())
    }
  }
}

// At first, only the neighbors of a passable source have a time to be lowered.
pub proof fn starts_settled(model: Model, x: Int, y: Int, horizon: F32) {
  spec source = model.source

  claim model.is_settled(0, x, y, horizon)
    or ((x - source.x).abs() + (y - source.y).abs() == 1
      and value_at(model.ground, source.x, source.y).is_finite())

  arrival_is_later(F32.infinity(), F32.infinity(), value_at(model.ground, x, y))
}
