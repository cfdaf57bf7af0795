// Solves the eikonal equation by fast sweeping, a diagonal at a time, with vector instructions.
//
// A sweep toward a corner gives each cell the new times of its two neighbors on the diagonal
// before, and the old times of the two on the diagonal after. That's so whether it goes row by row,
// as plain_sweep does, or diagonal by diagonal. With the same arithmetic in the same order, the
// times are then the same to the last bit.
//
// Updating a cell again does nothing unless a neighbor has changed since. So a sweep passes over
// blocks that aren't marked as stale, which makes the later rounds cheap and changes no time.
import masks
import ./diagonals { Layout, diagonal_of, lanes }
import ./grid { Cell, Grid }

// A map's crossing times, stored along each family of diagonals. One serves any number of sources.
pub type Solver { layout: Layout, upright: List<F32>, flipped: List<F32> }

// `crossing_times` has the seconds to cross each cell, and is infinite on impassable ground.
pub fn Solver.new(crossing_times: Grid<F32>) -> Solver {
  layout = Layout(crossing_times.width, crossing_times.height)
  upright = layout.arrange(cell => crossing_times.at(cell))
  flipped = layout.arrange(cell => crossing_times.at(layout.flip(cell)))
  Solver { layout, upright, flipped }
}

// The seconds that it takes to reach each cell from `source`, or infinity if there's no way there.
pub fn Solver.arrival_times(self, source: Cell) -> Grid<F32> {
  require 0 <= source.x < @layout.width, 0 <= source.y < @layout.height

  var upright = Field(@layout), flipped = Field(@layout)
  if @upright[@layout.index_of(source)].is_finite() {
    upright.lower(@layout, source, 0.0)
    flipped.lower(@layout, @layout.flip(source), 0.0)
  }

  // With no tolerance and no limit on rounds, a cell that's left infinite really is cut off.
  loop {
    upright.sweep(@layout, @upright, :forward)   // toward the southeast
    upright.sweep(@layout, @upright, :backward)  // toward the northwest
    upright_changed = upright.copy_changes(@layout, edit flipped)

    flipped.sweep(@layout, @flipped, :backward)  // toward the southwest
    flipped.sweep(@layout, @flipped, :forward)   // toward the northeast
    flipped_changed = flipped.copy_changes(@layout, edit upright)

    if not upright_changed and not flipped_changed { return @layout.to_grid(upright.times) }
  }
}

type Direction = forward | backward

// The arrival times so far, stored along one family of diagonals.
type Field {
  times: List<F32>,

  // Where some cell's neighbor has changed since the cell was last updated.
  stale_diagonals: List<Bool>,
  stale_blocks: List<Bool>,

  // What the other family's field hasn't been given yet. A block has a bit for each lane.
  changed_diagonals: List<Bool>,
  changed_lanes: List<u16>,
}

fn Field.new(layout: Layout) -> Field {
  Field {
    times: layout.blank(),
    stale_diagonals: List.filled(layout.diagonals.size, false),
    stale_blocks: List.filled(layout.block_count, false),
    changed_diagonals: List.filled(layout.diagonals.size, false),
    changed_lanes: List.filled(layout.block_count, u16(0)),
  }
}

simd fn Field.sweep(edit self, layout: Layout, crossing_times: [F32], direction: Direction) {
  last = layout.diagonals.size - 2
  for step in 1..=last {
    number = if direction is :forward { step } else { last + 1 - step }
    if replace(edit @stale_diagonals[number], false) {
      @update_diagonal(layout, crossing_times, number)
    }
  }
}

inline fn Field.update_diagonal(edit self, layout: Layout, crossing_times: [F32], number: Int) {
  own = layout.diagonals[number]
  (before, after) = (layout.diagonals[number - 1].origin, layout.diagonals[number + 1].origin)
  for block in own.first_block..own.end_block {
    if not replace(edit @stale_blocks[block], false) { continue }

    x = block * lanes - own.origin
    changed = update_block(edit @times, crossing_times, own.origin + x, before + x, after + x)
    if changed != 0 {
      @changed_lanes[block] |= changed
      @changed_diagonals[number] = true
      @mark_neighbors(layout, number, x + changed.trailing_zeros(), x + changed.bit_width() - 1)
    }
  }
}

// Updates the block at `at`, and returns a bit for each lane whose time it lowered. `before` and
// `after` are where the same columns start on the two diagonals beside it.
inline fn update_block(
  edit times: [F32],
  crossing_times: [F32],
  at: Size,
  before: Size,
  after: Size,
) -> u16 {
  require at + lanes <= times.size, at + lanes <= crossing_times.size
  require before >= 1, before + lanes <= times.size, after + lanes < times.size

  var previous = [F32(0); lanes], next = [F32(0); lanes]
  for k in 0..lanes {
    across = lesser(times[before + k - 1], times[after + k + 1])
    down = lesser(times[before + k], times[after + k])
    previous[k] = times[at + k]
    next[k] = lesser(arrival(across, down, crossing_times[at + k]), previous[k])
  }

  for k in 0..lanes { times[at + k] = next[k] }
  masks.bitmask_x16(k => next[k] < previous[k])
}

// Godunov's upwind rule, which plain_sweep.arrival explains. Keep the operations in the same order.
inline fn arrival(across: F32, down: F32, crossing: F32) -> F32 {
  early = lesser(across, down)
  gap = greater(across, down) - early
  slanted = 0.5 * (gap + (2.0 * crossing * crossing - gap * gap).sqrt())
  delay = if gap < crossing { slanted } else { crossing }
  greater(early + delay, early * (1.0 + F32.epsilon()))
}

// These are one instruction each, where min and max take several to allow for NaN. No time is NaN.
inline fn lesser(a: F32, b: F32) -> F32 {
  if a < b { a } else { b }
}

inline fn greater(a: F32, b: F32) -> F32 {
  if a > b { a } else { b }
}

// Brings the other family's field up to date. Returns false if there was nothing to copy.
fn Field.copy_changes(edit self, layout: Layout, edit other: Field) -> Bool {
  var has_changed = false
  for number, own in layout.diagonals {
    if not replace(edit @changed_diagonals[number], false) { continue }

    has_changed = true
    for block in own.first_block..own.end_block {
      var changed = u64(replace(edit @changed_lanes[block], 0))
      while changed != 0 {
        index = block * lanes + masks.first_set_bit(changed)
        x = index - own.origin
        other.lower(layout, layout.flip(Cell { x, y: number - 1 - x }), @times[index])
        changed = masks.clear_first_set_bit(changed)
      }
    }
  }

  has_changed
}

inline fn Field.lower(edit self, layout: Layout, cell: Cell, time: F32) {
  @times[layout.index_of(cell)] = time
  @mark_neighbors(layout, diagonal_of(cell), cell.x, cell.x)
}

// Marks as stale the neighbors of a diagonal's cells in columns `first..=last`, which share a
// block.
inline fn Field.mark_neighbors(edit self, layout: Layout, number: Int, first: Int, last: Int) {
  (before, after) = (layout.diagonals[number - 1].origin, layout.diagonals[number + 1].origin)
  @stale_diagonals[number - 1] = true
  @stale_diagonals[number + 1] = true
  @stale_blocks[(before + first - 1) / lanes] = true
  @stale_blocks[(before + last) / lanes] = true
  @stale_blocks[(after + first) / lanes] = true
  @stale_blocks[(after + last + 1) / lanes] = true
}
