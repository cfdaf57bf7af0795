// What follows from the model of the sweeps.
part of sweep_model

// A time within a horizon never depends on one beyond it. Each pair has two versions of one time.
pub proof fn later_times_dont_matter(
  own: (F32, F32),
  across: (F32, F32),
  down: (F32, F32),
  crossing: F32,
  horizon: F32,
) {
  require agree(own.0, own.1, horizon)
  require agree(across.0, across.1, horizon), agree(down.0, down.1, horizon)
  claim agree(
    relaxed(own.0, across.0, down.0, crossing),
    relaxed(own.1, across.1, down.1, crossing),
    horizon,
  )

  early = (min(across.0, down.0), min(across.1, down.1))
  late = (max(across.0, down.0), max(across.1, down.1))
  prove agree(early.0, early.1, horizon) and agree(late.0, late.1, horizon)
  prove is_time(early.0) and is_time(late.0) and early.0 <= late.0
  prove is_time(early.1) and is_time(late.1) and early.1 <= late.1
  arrival_is_later(early.0, late.0, crossing)
  arrival_is_later(early.1, late.1, crossing)
}

// The later neighbor only counts if the cell is reached no sooner than that one.
proof fn arrival_is_later(early: F32, late: F32, crossing: F32) {
  spec time = arrival(early, late, crossing)
  spec one_sided = max(early + crossing, early * (1.0 + F32.epsilon()))

  require is_time(early), is_time(late), early <= late

  claim is_time(time) or time.is_nan()
  claim not (time < early)
  claim identical(time, one_sided) or not (time < late or one_sided < late)

  reaches_late(early, late, crossing)
  prove early * (1.0 + F32.epsilon()) >= early
}

proof fn reaches_late(early: F32, late: F32, crossing: F32) {
  require 0.0 <= early <= late
  claim if late - early < crossing { early + crossing >= late }

  if late - early < crossing <= F32.max_value() { prove late <= F32.max_value() }
}

pub proof fn min_of_times(a: F32, b: F32) {
  require is_time(a), is_time(b)
  claim is_time(min(a, b)), identical(min(a, b), min(b, a))
}

pub proof fn has_a_time(model: Model, n: Int, x: Int, y: Int) {
  decreases (max(n, 0), model.depth(n - 1, x, y))
  claim is_time(model.time(n, x, y))

  if n > 0 and model.has(x, y) {
    (east, south) = (eastward(n - 1), southward(n - 1))
    has_a_time(model, n - 1, x, y)
    has_a_time(model, n, x - east, y)
    has_a_time(model, n - 1, x + east, y)
    has_a_time(model, n, x, y - south)
    has_a_time(model, n - 1, x, y + south)
    own = model.time(n - 1, x, y)
    across = min(model.time(n, x - east, y), model.time(n - 1, x + east, y))
    down = min(model.time(n, x, y - south), model.time(n - 1, x, y + south))
    later_times_dont_matter(
      (own, own),
      (across, across),
      (down, down),
      value_at(model.ground, x, y),
      0.0,
    )
  }
}

pub proof fn ends_after(model: Model, n: Int, x: Int, y: Int, time: F32, horizon: F32) {
  require model.is_final(n, horizon), agree(time, model.time(n, x, y), horizon)
  claim model.ends_with(x, y, time, horizon)

  sweeps = Sweeps { count: n }
  prove model.is_final(sweeps.count, horizon)
    and agree(time, model.time(sweeps.count, x, y), horizon)
}
