// Solves the eikonal equation by fast sweeping, a diagonal at a time, with vector instructions.
//
// A sweep toward a corner gives each cell the new times of its two neighbors on the diagonal
// before, and the old times of the two on the diagonal after. That's so whether it goes row by row,
// as plain_sweep does, or diagonal by diagonal in each of a number of tiles. With the same
// arithmetic, the times are then the same to the last bit.
//
// Updating a cell again does nothing unless a neighbor has changed since. So a sweep passes over
// tiles that aren't marked as stale, which makes the later rounds cheap and changes no time.
//
// Nor does it change the earlier times to leave the later ones unfinished. So a time beyond the
// caller's horizon marks nothing, and the sweeps never visit most of a large map.
part stale, proofs/waves, proofs/marks, proofs/sweep

import masks
import ./blocks { Layout, Place, lanes, locate }
import ./crossings { Crossings }
import ./grid { Cell, Grid }
import ./plain_sweep
import ./sweep_model { Model, agree, eastward, southward }
import ./terrain { Terrain }
import ./tiles { Cells, Direction, Pass, Slant, Tile, has_cell }
import ./times { Times }

// Enough tiles to keep the vector units busy, and few enough for the first-level cache.
const max_batch = 8

// One serves any number of sources. `ground` is what the plain version would be given.
pub type Solver { pub readonly crossings: Crossings, pub readonly ground: ProofOnly<Grid<F32>> }
  claim @crossings.holds(@ground)

// `crossing_times` has the seconds to cross each cell, and is infinite on impassable ground.
pub fn Solver.new(crossing_times: Grid<F32>) -> Solver {
  claim identical(result.ground, crossing_times)

  Solver { crossings: crossings.of_grid(crossing_times), ground: proof_only(crossing_times) }
}

pub fn Solver.on(terrain: Terrain) -> Solver {
  claim identical(result.ground, terrain.crossing_grid())

  Solver { crossings: crossings.of_terrain(terrain), ground: proof_only(terrain.crossing_grid()) }
}

// Within their horizon, these are the times that the model's sweeps from their source end with.
pub spec fn Solver.has_solved(self, times: Times) -> Bool {
  opaque
  model = Model { ground: @ground, source: times.source }
  @ground.has(times.source) and every y in 0..@ground.height {
    every x in 0..@ground.width { model.ends_with(x, y, times.time_at(x, y), times.horizon) }
  }
}

// Within their horizon, they're the plain version's times to the last bit.
pub proof fn matches_the_plain_version(solver: Solver, times: Times, cell: Cell) {
  require solver.has_solved(times), solver.ground.has(cell)
  claim if plain_sweep.arrival_times(solver.ground, times.source) returns plain {
    agree(times.time_at(cell.x, cell.y), plain.at(cell), times.horizon)
  } by {
    plain = plain_sweep.arrival_times(solver.ground, times.source)
    model = Model { ground: solver.ground, source: times.source }
    sweep_model.has_one_ending(
      model,
      cell.x,
      cell.y,
      times.time_at(cell.x, cell.y),
      grid.value_at(plain, cell.x, cell.y),
      times.horizon,
    )
  }
}

// A round has one sweep toward each corner of the map, in this order.
table Sweep | slant: Slant | direction: Direction {
  southeast | :rising      | :forward
  northwest | :rising      | :backward
  southwest | :falling     | :backward
  northeast | :falling     | :forward
}

fn Sweep.next(self) -> Sweep { Sweep.all[(Int(self) + 1) % Sweep.all.size] }

// The seconds that it takes to reach each cell from `source`, or infinity if there's no way there.
pub fn Solver.arrival_times(self, source: Cell) -> Times {
  claim result.source == source, @has_solved(result), result.horizon == F32.infinity()

  @times_within(source, F32.infinity(), _ => F32.infinity())
}

// The same, but only as far as `horizon` seconds. After each sweep, `needed` may bring that nearer.
pub fn Solver.times_within(self, source: Cell, horizon: F32, needed: fn(Times) -> F32) -> Times {
  require 0 <= source.x < @crossings.layout.width, 0 <= source.y < @crossings.layout.height
  claim result.source == source, @has_solved(result)

  is_passable = @crossings.at(source).is_finite()
  var times = Times(@crossings.layout, source, is_passable, horizon)
  var stale = Stale(@crossings.layout)
  var batch = [Tile {}; max_batch]
  if is_passable { stale.mark_around(source) }

  // With no tolerance and no limit on rounds, each cell that's within the horizon gets its time.
  var sweep = Sweep.southeast
  spec var run = Run {
    model: Model { ground: @ground, source },
    n: 0,
    sweep,
    layout: @crossings.layout,
    horizon,
  }

  proof starts_ready(run, self, times, stale)
  loop {
    // Each cell has the model's time, and is in a stale tile if a sweep could lower that.
    invariant run.sweep == sweep and run.is_for(self, times) and run.is_ready(times, stale)

    if not @run(sweep, edit times, edit stale, edit batch, proof_only(run)) {
      proof ends_solved(run, self, times)
      return times
    }

    swap(edit stale.now, edit stale.next)
    sweep = sweep.next()
    spec swept = times
    times.horizon = min(times.horizon, needed(times))
    proof stays_ready(run.next(), swept, times, stale)
    spec run = Run { ..run.next(), horizon: times.horizon }
  }
}

// Makes one sweep. Returns false if no tile was stale.
//
// A tile has to wait for the one before it in its strip, and for two in the strip before, of which
// one is a level farther on. So the tiles go in waves, and a tile's wave is level + 2 * strip.
simd fn Solver.run(
  self,
  sweep: Sweep,
  edit times: Times,
  edit stale: Stale,
  edit batch: [Tile; max_batch],
  run: ProofOnly<Run>,
) -> Bool {
  proved require run.sweep == sweep, run.is_for(self, times), run.is_ready(times, stale)
  claim run.is_for(self, times), run.next().is_ready(times, stale.swapped())
  claim result or (run.model.is_final(run.n, run.horizon) and run.has_old_times(times))

  waves = @crossings.layout.levels + 2 * (@crossings.layout.strips - 1)
  var was_stale = false
  proof begins(run, times, stale)
  for step in 0..waves {
    // The waves so far have their new times, and have marked the tiles that they disturbed.
    invariant run.is_for(self, times) and run.is_at(run.front_after(step), times, stale)
    invariant was_stale or identical(times, old times)

    wave = if sweep.direction is :forward { step } else { waves - 1 - step }
    if @run_wave(sweep, wave, edit times, edit stale, edit batch, run) { was_stale = true }
  }

  proof finishes(run, times, stale)
  prove if not was_stale { run.model.is_final(run.n, run.horizon) } by { is_quiet(run, times) }
  was_stale
}

// Looks for a wave's stale tiles 64 strips at a time. Returns false if it has none.
inline fn Solver.run_wave(
  self,
  sweep: Sweep,
  wave: Int,
  edit times: Times,
  edit stale: Stale,
  edit batch: [Tile; max_batch],
  run: ProofOnly<Run>,
) -> Bool {
  proved require run.sweep == sweep,
    run.is_for(self, times),
    wave >= 0,
    run.is_at(Front { wave, strip: 0 }, times, stale)
  claim run.is_for(self, times),
    run.is_at(Front { wave: wave + sweep.direction.onward(), strip: 0 }, times, stale)
  claim result or identical(times, old times)

  var first = max(wave - @crossings.layout.levels + 2, 0) / 2
  end = min(wave / 2 + 1, @crossings.layout.strips)
  var was_stale = false
  proof skips(run, Front { wave, strip: 0 }, Front { wave, strip: first }, times, stale)
  while first < end {
    strips = min(end - first, 64)
    var found = stale.find(wave, first, strips)
    spec var front = Front { wave, strip: first }
    proof finds_all(run, front, first + strips, stale, found)
    while found != 0 {
      invariant front.wave == wave and run.is_for(self, times) and run.is_at(front, times, stale)

      // A tile that wasn't found has no time to lower.
      invariant run.has_left(front, first, first + strips, found)

      was_stale = true
      spec waiting = found
      count = take_batch(edit found, wave, first, edit batch)
      spec next = Front { wave, strip: batch[count - 1].place.strip + 1 }
      proof takes_a_batch(run, front, first, first + strips, waiting, found, batch[..count])
      @run_batch(sweep, edit times, edit stale, edit batch[..count], run, proof_only(front))
      spec front = next
    }

    proof skips(run, front, Front { wave, strip: first + strips }, times, stale)
    first += strips
  }

  proof skips(
    run,
    Front { wave, strip: first },
    Front { wave: wave + sweep.direction.onward(), strip: 0 },
    times,
    stale,
  )
  was_stale
}

inline fn Solver.run_batch(
  self,
  sweep: Sweep,
  edit times: Times,
  edit stale: Stale,
  edit batch: [Tile],
  run: ProofOnly<Run>,
  front: ProofOnly<Front>,
) {
  spec end = front.after(old batch, batch.size)

  proved require run.sweep == sweep, run.is_for(self, times), run.is_at(front, times, stale)
  proved require run.is_batch(front, front.after(batch, batch.size).strip, batch)
  claim run.is_for(self, times), run.is_at(end, times, stale)

  spec pass = Pass {
    before: times,
    crossings: @crossings,
    slant: sweep.slant,
    direction: sweep.direction,
  }

  tiles.sweep(edit batch, edit times, @crossings, sweep.slant, sweep.direction)
  proof batch_follows_the_model(run, front, end.strip, pass, batch, times)
  for turn, tile in batch {
    spec before = stale
    spec here = Front { wave: front.wave, strip: tile.place.strip }
    proof has_gap(run, front, end.strip, batch, turn)
    proof skips_marks(run, front.after(batch, turn), here, stale)
    stale.record(@crossings.layout, tile, sweep)
    proof records_a_tile(run, here, before, stale, tile)
  }
}

inline fn in_wave(wave: Int, strip: Int) -> Place { Place { strip, level: wave - 2 * strip } }

// `found` has a bit for each of a wave's strips from `first`. This moves the first few of those
// tiles into the batch, and returns how many.
inline fn take_batch(edit found: u64, wave: Int, first: Int, edit batch: [Tile; max_batch]) -> Int {
  proved require found != 0
  claim 1 <= result <= max_batch, is_taken(old found, found, wave, first, batch[..result])

  // Two batches of the same size are quicker than a full one and a small one.
  left = found.count_ones()
  count = if left <= max_batch { left } else { min(left / 2, max_batch) }
  proof one_bit_fewer(found)
  for n in 0..count {
    invariant found.count_ones() == left - n
    invariant every done in 0..n { is_found(old found, wave, first, batch[done].place) }

    invariant every k in 0..64 {
      has_bit(found, k)
        == (has_bit(old found, k) and (n == 0 or first + k > batch[n - 1].place.strip))
    }

    invariant every k in 0..64 {
      if has_bit(old found, k) and not has_bit(found, k) {
        any done in 0..n { batch[done].place.strip == first + k }
      }
    }

    proof one_bit_fewer(found)
    batch[n].place = in_wave(wave, first + masks.first_set_bit(found))
    found = masks.clear_first_set_bit(found)
  }

  count
}
