// The seconds that it takes to cross each cell, stored in blocks for the sweeps.
part proofs/crossings

import parallel
import ./blocks { Layout, Place, Vector, blank, greater, lanes, locate, shear, vector_of }
import ./grid { Cell, Grid, value_at }
import ./terrain { Ground, Terrain }

pub data Crossings {
  layout: Layout,

  // Each block's diagonals. As a list of blocks, its zeros would all be written before it's filled.
  diagonals: List<Vector>,
  slowest: F32,  // the longest that any passable cell takes
}

// What's stored for a cell. This has a value everywhere, so claims can use it freely.
pub spec fn Crossings.time_at(self, x: Int, y: Int) -> F32 { stored_at(@layout, @diagonals, x, y) }

spec fn stored_at(layout: Layout, diagonals: [Vector], x: Int, y: Int) -> F32 {
  opaque
  diagonal = diagonals.get(diagonal_of(layout, x, y)) else return F32.infinity()
  diagonal[x.floor_mod(lanes)]
}

spec fn diagonal_of(layout: Layout, x: Int, y: Int) -> Int {
  diagonal = y + x.floor_mod(lanes)
  lanes * layout.index_at(x.floor_div(lanes), diagonal.floor_div(lanes)) + diagonal.floor_mod(lanes)
}

// It has this grid's values, and infinity wherever a tile reaches off the map.
pub spec fn Crossings.holds(self, ground: Grid<F32>) -> Bool {
  opaque
  @layout.fits(ground.width, ground.height) and every x in 0..@layout.strips * lanes {
    every y in -lanes..@layout.levels * lanes { identical(@time_at(x, y), value_at(ground, x, y)) }
  }
}

pub inline fn Crossings.block(self, place: Place) -> [Vector] {
  start = lanes * @layout.index_of(place)
  @diagonals[start..start + lanes]
}

// It's infinite on impassable ground, and just off the map.
pub fn Crossings.at(self, cell: Cell) -> F32 {
  claim identical(result, @time_at(cell.x, cell.y))

  (place, diagonal, lane) = locate(cell)
  @block(place)[diagonal][lane]
}

pub fn of_grid(crossing_times: Grid<F32>) -> Crossings {
  claim result.holds(crossing_times)

  layout = Layout(crossing_times.width, crossing_times.height)
  var stored = List.filled(layout.count() * lanes, blank[0])
  for y in 0..layout.height {
    invariant is_copied_to(crossing_times, layout, stored, y, 0)

    for x in 0..layout.width {
      invariant is_copied_to(crossing_times, layout, stored, y, x)

      (place, diagonal, lane) = locate(Cell { x, y })
      spec before = stored
      stored[layout.index_of(place) * lanes + diagonal][lane] = crossing_times.at(Cell { x, y })
      proof stores_one_cell(layout, before, stored, x, y, value_at(crossing_times, x, y))
    }
  }

  slowest = crossing_times.values.filter(time => time.is_finite()).max() else 0.0
  Crossings { layout, diagonals: stored, slowest }
}

// A level's blocks reach up into the rows of the level before, so each job repeats one level's
// work.
const levels_per_job = 8

// The same as `of_grid(terrain.crossing_times())`, but with vectors and on all cores.
pub fn of_terrain(terrain: Terrain) -> Crossings {
  claim result.holds(terrain.crossing_grid()) by { holds_the_plain_times(terrain, result) }

  layout = Layout(terrain.ground.width, terrain.ground.height)
  var stored = List.filled(layout.count() * lanes, [F32(0); lanes])
  job_size = levels_per_job * layout.level_size() * lanes
  var slowest = List.filled(stored.size.ceil_div(job_size), F32(0))
  parallel.each_index(slowest.size, job => {
    first_level = job * levels_per_job - 1
    slowest[job] = fill_levels(edit stored.chunk_up_to(job, job_size), terrain, layout, first_level)
  })

  proof diagonals_make_a_map(terrain, layout, stored)
  Crossings {
    layout,
    diagonals: stored,
    slowest: slowest.max() else panic("there's always a block"),
  }
}

// Fills the blocks of some levels, border and all, and returns the slowest passable cell's time.
simd fn fill_levels(
  edit stored: [Vector],
  terrain: Terrain,
  layout: Layout,
  first_level: Int,
) -> F32 {
  spec start = start_of(layout, first_level)

  proved require layout.fits(terrain.ground.width, terrain.ground.height),
    first_level >= -1,
    stored.size % lanes == 0
  claim every d in 0..stored.size { is_diagonal(terrain, layout, start + d, stored[d]) }

  // The times of the latest 32 rows. Row y is at y % 32.
  var recent = List.filled(2 * lanes * layout.strips, [F32(0); lanes])
  var y = (first_level - 1) * lanes + 1
  spec first_y = y
  var north = Survey(layout), here = Survey(layout), south = Survey(layout)
  here.load(terrain, y - 1)
  south.load(terrain, y)

  var slowest = [F32(0); lanes]
  level_size = layout.level_size() * lanes
  for number in 0..stored.size.ceil_div(level_size) {
    invariant y == if number == 0 { first_y } else { (first_level + number) * lanes }
    invariant north.is_padded(terrain), here.holds(terrain, y - 1), south.holds(terrain, y)

    last_y = (first_level + number) * lanes + lanes - 1
    while y <= last_y {
      invariant north.is_padded(terrain), here.holds(terrain, y - 1), south.holds(terrain, y)
      invariant every row in max(first_y, y - 2 * lanes)..y {
        is_recent(terrain, layout.strips, recent, row)
      }

      swap(edit north, edit here)
      swap(edit here, edit south)
      south.load(terrain, y + 1)
      edit row = recent.chunk(y.floor_mod(2 * lanes), layout.strips)
      fill_row(edit row, north, here, south, terrain, proof_only(y), edit slowest)
      y += 1
    }

    fill_level(
      edit stored.chunk_up_to(number, level_size),
      recent,
      layout,
      first_level + number,
      proof_only(terrain),
    )
  }

  slowest.max() else panic("a vector has lanes")
}

inline fn fill_row(
  edit row: [Vector],
  north: Survey,
  here: Survey,
  south: Survey,
  terrain: Terrain,
  y: ProofOnly<Int>,
  edit slowest: Vector,
) {
  proved require north.holds(terrain, y - 1), here.holds(terrain, y), south.holds(terrain, y + 1)
  claim every strip in 0..row.size { is_part_of_row(terrain, strip, y, row[strip]) }

  for strip in 0..row.size {
    times = crossing_times(north, here, south, strip * lanes, terrain.cell_size)
    prove every k in 0..lanes {
      identical(times[k], terrain.crossing_at(strip * lanes + k, y))
    } by {
      same_crossing(terrain, north, here, south, strip * lanes + k, y)
    }

    row[strip] = times
    slowest = vector_of(k => {
      if times[k] < F32.infinity() { greater(times[k], slowest[k]) } else { slowest[k] }
    })
  }
}

// Shears the 31 rows that a level's blocks reach into.
inline fn fill_level(
  edit stored: [Vector],
  recent: [Vector],
  layout: Layout,
  level: Int,
  terrain: ProofOnly<Terrain>,
) {
  spec start = start_of(layout, level)

  proved require level >= -1, stored.size % lanes == 0, stored.size <= layout.level_size() * lanes
  proved require every row in (level - 1) * lanes + 1..(level + 1) * lanes {
    is_recent(terrain, layout.strips, recent, row)
  }

  claim every d in 0..stored.size { is_diagonal(terrain, layout, start + d, stored[d]) }

  last_y = level * lanes + lanes - 1
  stored[..lanes].copy_from(blank)

  for strip in 0..stored.size / lanes - 1 {
    invariant every d in 0..(strip + 1) * lanes {
      is_diagonal(terrain, layout, start + d, stored[d])
    }

    upward = shear<16>(i => recent[(last_y - i).floor_mod(2 * lanes) * layout.strips + strip])
    prove every i in 0..lanes {
      is_diagonal(terrain, layout, start + (strip + 2) * lanes - 1 - i, upward[i])
    } by {
      prove every k in 0..lanes {
        identical(upward[i][k], terrain.crossing_at(strip * lanes + k, last_y - i - k))
      } by {
        prove is_recent(terrain, layout.strips, recent, last_y - (i + k))
      }

      finds_its_place(terrain, layout, level, strip, lanes - 1 - i, upward[i])
    }

    edit block = stored.chunk(strip + 1, lanes)
    for i in 0..lanes { block[lanes - 1 - i] = upward[i] }
  }
}

// What's needed of one row of the map. It's padded to whole vectors with impassable cells.
type Survey {
  level_times: List<F32>,  // what each cell would take if it were level
  elevations: List<F32>,   // NaN on water and cliffs, and with another vector at each end
}

fn Survey.new(layout: Layout) -> Survey {
  Survey {
    level_times: List.filled(layout.strips * lanes, F32.infinity()),
    elevations: List.filled((layout.strips + 2) * lanes, F32.nan()),
  }
}

simd fn Survey.load(edit self, terrain: Terrain, y: Int) {
  proved require @is_padded(terrain)
  claim @holds(terrain, y)

  if y < 0 or y >= terrain.ground.height {
    @level_times.fill(F32.infinity())
    @elevations.fill(F32.nan())
    return
  }

  var by_kind = [F32.infinity(); 8]
  for i, kind in Ground.all {
    if kind.is_passable() { by_kind[i] = terrain.cell_size / kind.speed }
  }

  ground = terrain.ground.row(y)
  edit level_times = @level_times[..ground.size]
  edit elevations = @elevations[lanes..lanes + ground.size]
  terrain.elevations.copy_row(y, edit elevations)
  prove every kind: Ground { identical(by_kind[Int(kind)], level_time(terrain, kind)) }
  prove every x in 0..ground.size { ground[x] == terrain.kind_at(x, y) }
  for x, kind in ground {
    invariant every done in 0..x {
      has_ground(terrain, done, y, level_times[done], elevations[done])
    }

    invariant every rest in x..ground.size {
      identical(elevations[rest], terrain.elevations.meters_at(rest, y))
    }

    level_times[x] = by_kind[Int(kind)]
    elevations[x] = if by_kind[Int(kind)] < F32.infinity() { elevations[x] } else { F32.nan() }
  }

  // A closed cell keeps its elevation, which its neighbors' slopes depend on.
  closed = terrain.closed else return
  for x in 0..ground.size {
    invariant every done in 0..x {
      is_surveyed(terrain, done, y, level_times[done], elevations[done])
    }

    invariant every rest in x..ground.size {
      has_ground(terrain, rest, y, level_times[rest], elevations[rest])
    }

    if closed.has(Cell { x, y }) { level_times[x] = F32.infinity() }
  }
}

// Follows Terrain.crossing_times, for a vector of cells from column x. Keep the roundings the same.
inline fn crossing_times(
  north: Survey,
  here: Survey,
  south: Survey,
  x: Int,
  cell_size: F32,
) -> Vector {
  claim every k in 0..lanes {
    identical(result[k], surveyed_time(north, here, south, x + k, cell_size))
  }

  level_times = here.level_times[x..x + lanes]
  own = here.elevations[x + lanes - 1..x + 2 * lanes + 1]
  above = north.elevations[x + lanes..x + 2 * lanes]
  below = south.elevations[x + lanes..x + 2 * lanes]
  vector_of(k => {
    across = mean_rise(own[k + 1], own[k], own[k + 2])
    down = mean_rise(own[k + 1], above[k], below[k])
    level_times[k] * terrain.slowdown((across * across + down * down).sqrt() / cell_size)
  })
}

inline fn mean_rise(own: F32, first: F32, second: F32) -> F32 {
  (first_rise, second_rise) = ((first - own).abs(), (second - own).abs())
  both = first_rise + second_rise
  if both.is_nan() { greater(first_rise, greater(second_rise, 0.0)) } else { 0.5 * both }
}
