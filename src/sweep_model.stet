// What's true of the plain sweeps' times, for proofs. None of this is ever run.
import ./plain_sweep { arrival, relaxed }

// It may be infinite, but isn't negative, -0 or NaN.
pub spec fn is_time(time: F32) -> Bool { time > 0.0 or identical(time, F32(0)) }

// Two times are the same to the last bit, unless neither is within the horizon.
pub spec fn agree(a: F32, b: F32, horizon: F32) -> Bool {
  is_time(a) and is_time(b) and (identical(a, b) or not (a < horizon or b < horizon))
}

// A time within a horizon never depends on one beyond it. Each pair has two versions of one time.
pub proof fn later_times_dont_matter(
  own: (F32, F32),
  across: (F32, F32),
  down: (F32, F32),
  crossing: F32,
  horizon: F32,
) {
  require agree(own.0, own.1, horizon)
  require agree(across.0, across.1, horizon), agree(down.0, down.1, horizon)
  claim agree(
    relaxed(own.0, across.0, down.0, crossing),
    relaxed(own.1, across.1, down.1, crossing),
    horizon,
  )

  early = (min(across.0, down.0), min(across.1, down.1))
  late = (max(across.0, down.0), max(across.1, down.1))
  prove agree(early.0, early.1, horizon) and agree(late.0, late.1, horizon)
  prove is_time(early.0) and is_time(late.0) and early.0 <= late.0
  prove is_time(early.1) and is_time(late.1) and early.1 <= late.1
  arrival_is_later(early.0, late.0, crossing)
  arrival_is_later(early.1, late.1, crossing)
}

// The later neighbor only counts if the cell is reached no sooner than that one.
proof fn arrival_is_later(early: F32, late: F32, crossing: F32) {
  spec time = arrival(early, late, crossing)
  spec one_sided = max(early + crossing, early * (1.0 + F32.epsilon()))

  require is_time(early), is_time(late), early <= late

  claim is_time(time) or time.is_nan()
  claim not (time < early)
  claim identical(time, one_sided) or not (time < late or one_sided < late)

  reaches_late(early, late, crossing)
  prove early * (1.0 + F32.epsilon()) >= early
}

proof fn reaches_late(early: F32, late: F32, crossing: F32) {
  require 0.0 <= early <= late
  claim if late - early < crossing { early + crossing >= late }

  if late - early < crossing <= F32.max_value() { prove late <= F32.max_value() }
}
