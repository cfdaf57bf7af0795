// The ground, and how long it takes to run across.
import ./elevations { Elevations }
import ./grid { Cell, Grid }

// `speed` is in meters a second, on the level.
pub table Ground | symbol: u8 | speed: F32 {
  path           | '='        | 4.0
  field          | '_'        | 3.5
  forest         | '.'        | 3.0
  marsh          | ','        | 1.5
  thicket        | '*'        | 0.8
  water          | '~'        | 0.0
  cliff          | '#'        | 0.0
}

pub fn Ground.is_passable(self) -> Bool { self is not :water | :cliff }

// In meters. This range holds any real map, and keeps the squares that the sweeps take well inside
// an F32.
pub type CellSize = F32 where 0.1 <= it <= 1000.0

pub data Terrain { cell_size: CellSize, ground: Grid<Ground>, elevations: Elevations }
  where ground.width == elevations.width and ground.height == elevations.height()

// Everything off the map is impassable.
pub fn Terrain.is_passable(self, cell: Cell) -> Bool {
  @ground.has(cell) and @ground.at(cell).is_passable()
}

// The seconds that it takes to run one cell's width at each cell, in any direction. It's infinite
// on impassable ground. This is the plain version, which crossings.of_terrain has to match.
pub fn Terrain.crossing_times(self) -> Grid<F32> {
  grid.filled_by(@ground.width, @ground.height, cell => {
    if not @is_passable(cell) { return F32.infinity() }
    @cell_size / @ground.at(cell).speed * slowdown(@slope(cell))
  })
}

// How many times as long it takes to cross a slope as level ground.
pub inline fn slowdown(slope: F32) -> F32 { 1.0 + 2.0 * slope + 8.0 * slope * slope }

// The rise for each meter, in the steepest direction.
fn Terrain.slope(self, cell: Cell) -> F32 {
  [west, east, north, south] = cell.neighbors()
  across = @mean_rise(cell, [west, east])
  down = @mean_rise(cell, [north, south])
  (across * across + down * down).sqrt() / @cell_size
}

// Rises and falls both count, so that a sharp ridge isn't taken for level ground. Impassable
// neighbors don't, so that the foot of a cliff isn't taken for a slope.
fn Terrain.mean_rise(self, cell: Cell, neighbors: [Cell; 2]) -> F32 {
  var total = F32(0), count = 0
  for neighbor in neighbors {
    if @is_passable(neighbor) {
      total += (@elevations.at(neighbor) - @elevations.at(cell)).abs()
      count += 1
    }
  }

  if count == 0 { 0.0 } else { total / F32(count) }
}
