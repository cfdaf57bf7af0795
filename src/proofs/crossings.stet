// The lemmas behind the claims about stored crossing times.
part of crossings

// This many rows of the grid have been stored, and this many cells of the next.
spec fn is_copied_to(
  ground: Grid<F32>,
  layout: Layout,
  stored: [Vector],
  rows: Int,
  columns: Int,
) -> Bool {
  every x in 0..layout.strips * lanes {
    every y in -lanes..layout.levels * lanes {
      is_done = y < rows or (y == rows and x < columns)
      identical(
        stored_at(layout, stored, x, y),
        if is_done { value_at(ground, x, y) } else { F32.infinity() },
      )
    }
  }
}

proof fn stores_one_cell(
  layout: Layout,
  before: [Vector],
  after: [Vector],
  column: Int,
  row: Int,
  time: F32,
) {
  spec at = diagonal_of(layout, column, row)

  require 0 <= column < layout.strips * lanes, 0 <= at < before.size, after.size == before.size
  require every index in 0..before.size { index == at or identical(after[index], before[index]) }
  require every k in 0..lanes {
    identical(after[at][k], if k == column % lanes { time } else { before[at][k] })
  }

  claim every x in 0..layout.strips * lanes {
    every y in -lanes..layout.levels * lanes {
      identical(
        stored_at(layout, after, x, y),
        if x == column and y == row { time } else { stored_at(layout, before, x, y) },
      )
    }
  }
}

// The rest is about `of_terrain`.

spec fn level_time(terrain: Terrain, kind: Ground) -> F32 {
  if kind.is_passable() { terrain.cell_size / kind.speed } else { F32.infinity() }
}

spec fn is_height(terrain: Terrain, x: Int, y: Int, elevation: F32) -> Bool {
  if terrain.kind_at(x, y).is_passable() {
    identical(elevation, terrain.elevations.meters_at(x, y))
  } else {
    elevation.is_nan()
  }
}

// What's surveyed before any closures are counted.
spec fn has_ground(terrain: Terrain, x: Int, y: Int, time: F32, elevation: F32) -> Bool {
  identical(time, level_time(terrain, terrain.kind_at(x, y)))
    and is_height(terrain, x, y, elevation)
}

spec fn is_surveyed(terrain: Terrain, x: Int, y: Int, time: F32, elevation: F32) -> Bool {
  open_time = level_time(terrain, terrain.kind_at(x, y))
  identical(time, if terrain.is_closed_at(x, y) { F32.infinity() } else { open_time })
    and is_height(terrain, x, y, elevation)
}

spec fn Survey.time_at(self, x: Int) -> F32 { @level_times.get(x) else F32.infinity() }

spec fn Survey.height_at(self, x: Int) -> F32 { @elevations.get(x + lanes) else F32.nan() }

spec fn Survey.is_padded(self, terrain: Terrain) -> Bool {
  (every x in terrain.ground.width..@level_times.size {
    identical(@level_times[x], F32.infinity())
  })
    and every i in 0..@elevations.size {
      lanes <= i < lanes + terrain.ground.width or @elevations[i].is_nan()
    }
}

spec fn Survey.holds(self, terrain: Terrain, y: Int) -> Bool {
  @is_padded(terrain) and every x in 0..terrain.ground.width {
    is_surveyed(terrain, x, y, @time_at(x), @height_at(x))
  }
}

// What one lane of `crossing_times` works out.
spec fn surveyed_time(north: Survey, here: Survey, south: Survey, x: Int, cell_size: F32) -> F32 {
  across = mean_rise(here.height_at(x), here.height_at(x - 1), here.height_at(x + 1))
  down = mean_rise(here.height_at(x), north.height_at(x), south.height_at(x))
  here.time_at(x) * terrain.slowdown((across * across + down * down).sqrt() / cell_size)
}

proof fn rise_is_a_number(own: F32, other: F32) {
  spec rise = (other - own).abs()

  claim if own.is_nan() or other.is_nan() { rise.is_nan() }
  claim if -20_000.0 <= own <= 20_000.0 and -20_000.0 <= other <= 20_000.0 {
    rise > 0.0 or identical(rise, F32(0))
  }
}

proof fn mean_of_rises(first: F32, second: F32) {
  claim if first.is_nan() or second.is_nan() { (first + second).is_nan() }
  claim if first >= 0.0 and second >= 0.0 { not (first + second).is_nan() }
  claim identical(0.5 * (first + second), (first + second) / 2.0)
}

proof fn same_rise(
  terrain: Terrain,
  x: Int,
  y: Int,
  east: Int,
  south: Int,
  own: F32,
  first: F32,
  second: F32,
) {
  require is_height(terrain, x, y, own),
    is_height(terrain, x - east, y - south, first),
    is_height(terrain, x + east, y + south, second)
  claim identical(
    mean_rise(own, first, second),
    if terrain.kind_at(x, y).is_passable() { terrain.rise_at(x, y, east, south) } else { 0.0 },
  )

  rise_is_a_number(own, first)
  rise_is_a_number(own, second)
  mean_of_rises((first - own).abs(), (second - own).abs())
}

proof fn same_crossing(
  terrain: Terrain,
  north: Survey,
  here: Survey,
  south: Survey,
  x: Int,
  y: Int,
) {
  require north.holds(terrain, y - 1), here.holds(terrain, y), south.holds(terrain, y + 1)
  claim identical(
    surveyed_time(north, here, south, x, terrain.cell_size),
    terrain.crossing_at(x, y),
  )

  same_rise(terrain, x, y, 1, 0, here.height_at(x), here.height_at(x - 1), here.height_at(x + 1))
  same_rise(terrain, x, y, 0, 1, here.height_at(x), north.height_at(x), south.height_at(x))
  obstacle_stays_impassable(terrain.cell_size)
  closed_cell_stays_impassable(terrain, x, y)
}

proof fn closed_cell_stays_impassable(map: Terrain, x: Int, y: Int) {
  spec across = map.rise_at(x, y, 1, 0)
  spec down = map.rise_at(x, y, 0, 1)
  spec slope = (across * across + down * down).sqrt() / map.cell_size

  claim identical(F32.infinity() * terrain.slowdown(slope), F32.infinity())

  prove 0.0 <= across <= 50_000.0 and 0.0 <= down <= 50_000.0
  prove 0.0 <= slope <= 1e6
  prove 1.0 <= terrain.slowdown(slope) <= 1e13
}

proof fn obstacle_stays_impassable(cell_size: F32) {
  spec zero = F32(0)

  require 0.1 <= cell_size <= 1000.0

  claim identical(
    F32.infinity() * terrain.slowdown((zero * zero + zero * zero).sqrt() / cell_size),
    F32.infinity(),
  )
}

spec fn is_part_of_row(terrain: Terrain, strip: Int, y: Int, times: Vector) -> Bool {
  opaque
  every k in 0..lanes {
    identical(times[k], terrain.crossing_at(strip * lanes + k, y))
  }
}

spec fn is_recent(terrain: Terrain, strips: Int, recent: [Vector], y: Int) -> Bool {
  opaque
  every strip in 0..strips {
    recent.get(y.floor_mod(2 * lanes) * strips + strip) is some(times)
      and is_part_of_row(terrain, strip, y, times)
  }
}

// The number of the first diagonal that's stored for a level.
spec fn start_of(layout: Layout, level: Int) -> Int { (level + 1) * (layout.strips + 1) * lanes }

// These are the crossing times for the diagonal that has this number, unless it's in the border.
spec fn is_diagonal(terrain: Terrain, layout: Layout, number: Int, times: Vector) -> Bool {
  opaque
  strip = (number / lanes) % (layout.strips + 1) - 1
  level = (number / lanes) / (layout.strips + 1) - 1
  strip < 0 or has_crossings(terrain, strip, level, number % lanes, times)
}

spec fn has_crossings(terrain: Terrain, strip: Int, level: Int, i: Int, times: Vector) -> Bool {
  every k in 0..lanes {
    identical(times[k], terrain.crossing_at(strip * lanes + k, level * lanes + i - k))
  }
}

proof fn finds_its_place(
  terrain: Terrain,
  layout: Layout,
  level: Int,
  strip: Int,
  i: Int,
  times: Vector,
) {
  spec number = start_of(layout, level) + (strip + 1) * lanes + i

  require level >= -1, -1 <= strip < layout.strips, 0 <= i < lanes

  claim is_diagonal(terrain, layout, number, times)
    == (strip < 0 or has_crossings(terrain, strip, level, i, times))

  block = (level + 1) * (layout.strips + 1) + strip + 1
  prove number / lanes == block and number % lanes == i
}

proof fn diagonals_make_a_map(terrain: Terrain, layout: Layout, stored: [Vector]) {
  require stored.size >= start_of(layout, layout.levels + 1)
  require every d in 0..stored.size { is_diagonal(terrain, layout, d, stored[d]) }
  claim every x in 0..layout.strips * lanes {
    every y in -lanes..layout.levels * lanes {
      identical(stored_at(layout, stored, x, y), terrain.crossing_at(x, y))
    }
  }
}

proof fn holds_the_plain_times(terrain: Terrain, stored: Crossings) {
  spec plain = terrain.crossing_grid()
  spec layout = stored.layout

  require layout.fits(terrain.ground.width, terrain.ground.height)
  require every x in 0..layout.strips * lanes {
    every y in -lanes..layout.levels * lanes {
      identical(stored.time_at(x, y), terrain.crossing_at(x, y))
    }
  }

  claim stored.holds(plain)
}
