// The ground, and how long it takes to run across.
import ./cell_set { CellSet }
import ./closures { Closure }
import ./elevations { Elevations }
import ./grid { Cell, Grid, value_at }

// `speed` is in meters a second, on the level.
pub table Ground | symbol: u8 | speed: F32 {
  path           | '='        | 4.0
  field          | '_'        | 3.5
  forest         | '.'        | 3.0
  marsh          | ','        | 1.5
  thicket        | '*'        | 0.8
  water          | '~'        | 0.0
  cliff          | '#'        | 0.0
}

pub fn Ground.is_passable(self) -> Bool { self is not :water | :cliff }

// In meters. This range holds any real map, and keeps the squares that the sweeps take well inside
// an F32.
pub type CellSize = F32 where 0.1 <= it <= 1000.0

pub data Terrain {
  cell_size: CellSize,
  ground: Grid<Ground>,
  elevations: Elevations,
  closed: CellSet? = none,  // the cells that a course has closed, if it has any closures
} where ground.width == elevations.width and ground.height == elevations.height()

// The same map, with just these closures in place.
pub fn Terrain.with_closures(take self, list: [Closure]) -> Terrain {
  @closed = if list.is_empty() {
    none
  } else {
    closures.closed_cells(list, @ground.width, @ground.height)
  }

  self
}

pub spec fn Terrain.is_closed_at(self, x: Int, y: Int) -> Bool {
  @closed is some(cells) and cells.has_at(x, y)
}

pub fn Terrain.is_closed(self, cell: Cell) -> Bool {
  claim result == @is_closed_at(cell.x, cell.y)

  @closed is some(cells) and cells.has(cell)
}

// Closed cells are impassable too, and so is everything off the map.
pub fn Terrain.is_passable(self, cell: Cell) -> Bool {
  claim result == (@kind_at(cell.x, cell.y).is_passable() and not @is_closed_at(cell.x, cell.y))

  @has_passable_ground(cell) and not @is_closed(cell)
}

// Whether a cell is in no square of four passable ones, as in a street that's one cell wide.
pub fn Terrain.is_narrow(self, cell: Cell) -> Bool {
  not [(-1, -1), (1, -1), (-1, 1), (1, 1)].any(((east, south)) => {
    @is_passable(cell.moved(east, south))
      and @is_passable(cell.moved(east, 0))
      and @is_passable(cell.moved(0, south))
  })
}

fn Terrain.has_passable_ground(self, cell: Cell) -> Bool {
  claim result == @kind_at(cell.x, cell.y).is_passable()

  @ground.has(cell) and @ground.at(cell).is_passable()
}

// Off the map, it's as good as water.
pub spec fn Terrain.kind_at(self, x: Int, y: Int) -> Ground {
  opaque
  if not (0 <= x < @ground.width and 0 <= y < @ground.height) { return :water }
  @ground.values.get(y * @ground.width + x) else :water
}

// The mean rise or fall from a cell to its neighbors on one axis that aren't water or a cliff.
pub spec fn Terrain.rise_at(self, x: Int, y: Int, east: Int, south: Int) -> F32 {
  own = @elevations.meters_at(x, y)
  first = (@elevations.meters_at(x - east, y - south) - own).abs()
  second = (@elevations.meters_at(x + east, y + south) - own).abs()
  match (@kind_at(x - east, y - south).is_passable(), @kind_at(x + east, y + south).is_passable()) {
    (true, true) => (first + second) / 2.0
    (true, false) => first
    (false, true) => second
    (false, false) => 0.0
  }
}

// The seconds that it takes to run one cell's width at a cell, in any direction.
pub spec fn Terrain.crossing_at(self, x: Int, y: Int) -> F32 {
  opaque
  if not @kind_at(x, y).is_passable() or @is_closed_at(x, y) { return F32.infinity() }

  (across, down) = (@rise_at(x, y, 1, 0), @rise_at(x, y, 0, 1))
  @cell_size / @kind_at(x, y).speed * slowdown((across * across + down * down).sqrt() / @cell_size)
}

pub spec fn Terrain.crossing_grid(self) -> Grid<F32> {
  opaque

  claim result.width == @ground.width, result.height == @ground.height
  claim every y in 0..@ground.height {
    every x in 0..@ground.width { identical(value_at(result, x, y), @crossing_at(x, y)) }
  } by {
    grid.has_own_index(@ground.width, @ground.height, x, y)
  }

  values =
    range_list(0, @ground.values.size).map(i => @crossing_at(i % @ground.width, i / @ground.width))
  Grid { width: @ground.width, height: @ground.height, values }
}

// No slope makes a runner quicker than on the level, and none makes passable ground impassable.
pub proof fn slopes_only_slow(terrain: Terrain, x: Int, y: Int) {
  spec kind = terrain.kind_at(x, y)
  spec time = terrain.crossing_at(x, y)

  claim time.is_finite() == (kind is not :water | :cliff and not terrain.is_closed_at(x, y))
  claim if kind.is_passable() { 0.0 < terrain.cell_size / kind.speed <= time }

  (across, down) = (terrain.rise_at(x, y, 1, 0), terrain.rise_at(x, y, 0, 1))
  prove 0.0 <= across <= 50_000.0 and 0.0 <= down <= 50_000.0
  slope = (across * across + down * down).sqrt() / terrain.cell_size
  prove 0.0 <= slope <= 1e6
  prove 1.0 <= slowdown(slope) <= 1e13
  if kind.is_passable() {
    level = terrain.cell_size / kind.speed
    prove 0.02 <= level <= 1300.0 by { cases kind }
    prove level <= level * slowdown(slope) <= 1e17
  }
}

// This is the plain version, which crossings.of_terrain has to match.
pub fn Terrain.crossing_times(self) -> Grid<F32> {
  claim identical(result, @crossing_grid()) by {
    prove every i in 0..result.values.size {
      identical(result.values[i], @crossing_at(i % @ground.width, i / @ground.width))
    }
  }

  grid.filled_by(@ground.width, @ground.height, cell => @crossing_time(cell))
}

fn Terrain.crossing_time(self, cell: Cell) -> F32 {
  claim identical(result, @crossing_at(cell.x, cell.y))

  if not @is_passable(cell) { return F32.infinity() }
  @cell_size / @ground.at(cell).speed * slowdown(@slope(cell))
}

// How many times as long it takes to cross a slope as level ground.
pub inline fn slowdown(slope: F32) -> F32 { 1.0 + 2.0 * slope + 8.0 * slope * slope }

// The rise for each meter, in the steepest direction.
fn Terrain.slope(self, cell: Cell) -> F32 {
  [west, east, north, south] = cell.neighbors()
  across = @mean_rise(cell, [west, east])
  down = @mean_rise(cell, [north, south])
  (across * across + down * down).sqrt() / @cell_size
}

// Rises and falls both count, so that a sharp ridge isn't taken for level ground. Water and cliffs
// don't, so that the foot of a cliff isn't taken for a slope. But tape doesn't flatten a hill, so
// closed neighbors do.
fn Terrain.mean_rise(self, cell: Cell, neighbors: [Cell; 2]) -> F32 {
  spec east = neighbors[1].x - cell.x
  spec south = neighbors[1].y - cell.y
  proved require neighbors[0].x == cell.x - east, neighbors[0].y == cell.y - south
  claim identical(result, @rise_at(cell.x, cell.y, east, south))

  var total = F32(0), count = 0
  for neighbor in neighbors {
    proof adds_to_zero(
      (@elevations.meters_at(neighbor.x, neighbor.y) - @elevations.meters_at(cell.x, cell.y)).abs()
    )
    if @has_passable_ground(neighbor) {
      total += (@elevations.at(neighbor) - @elevations.at(cell)).abs()
      count += 1
    }
  }

  if count == 0 { 0.0 } else { total / F32(count) }
}

proof fn adds_to_zero(rise: F32) {
  require rise > 0.0 or identical(rise, F32(0))
  claim identical(F32(0) + rise, rise), identical(rise / 1.0, rise)
}
