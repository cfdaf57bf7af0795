// Maps for other modules' tests, and a search of them that knows nothing about sweeps.
import random
import ./closures { Closure, Kind }
import ./elevations { Elevation }
import ./grid { Cell, Grid }
import ./map_file
import ./terrain { CellSize, Ground, Terrain }

// A level map, from rows of a map file's symbols. Its forest takes 1 s a cell.
pub fn level(rows: [Str]) -> Terrain { map_file.parse("cell 3\nground\n{rows.join("\n")}") }

pub fn level_ground(cell_size: CellSize, take ground: Grid<Ground>) -> Terrain {
  heights = elevations.filled_by(ground.width, ground.height, _ => Elevation(0.0))
  Terrain { cell_size, ground, elevations: heights }
}

pub fn level_forest(cell_size: CellSize, width: Size, height: Size) -> Terrain {
  level_ground(cell_size, grid.filled_by(width, height, _ => Ground.forest))
}

// Row by row, from the northwest.
pub fn all_cells(width: Size, height: Size) -> List<Cell> {
  grid.filled_by(width, height, cell => cell).values
}

// Wide enough for diagonals of three blocks.
pub type Side = Int where 1 <= it <= 40

// At 40%, the ground is a maze with many pockets that are cut off.
pub table Obstacles | percent: Int {
  absent            | 0
  few               | 10
  many              | 30
  maze              | 40
}

// Sheer ground mixes the slowest cells that a map can have with the quickest.
pub table Relief | cell_size: F32 | meters: Int {
  level          | 5.0            | 0
  hilly          | 5.0            | 3
  sheer          | 0.1            | 10_000
}

pub data Recipe { width: Side, height: Side, obstacles: Obstacles, relief: Relief, seed: u32 }

pub fn Recipe.terrain(self) -> Terrain {
  var rng = random.new(@seed)
  ground = grid.filled_by(@width, @height, _ => {
    is_obstacle = rng.below(100) < @obstacles.percent
    rng.choice(Ground.all.filter(kind => kind.is_passable() != is_obstacle)) else panic("no ground")
  })

  heights = elevations.filled_by(@width, @height, _ => {
    Elevation(if rng.below(8) == 0 { F32(rng.below(@relief.meters + 1)) } else { 0.0 })
  })

  Terrain { cell_size: @relief.cell_size, ground, elevations: heights }
}

pub fn Recipe.closures(self) -> List<Closure> { make_closures(@width, @height, @seed) }

pub fn Recipe.closed_terrain(self) -> Terrain { @terrain().with_closures(@closures()) }

// Any cell, passable or not. Each `number` gives another.
pub fn Recipe.cell(self, number: Int) -> Cell {
  var rng = random.stream(@seed, number + 1)
  Cell { x: rng.below(@width), y: rng.below(@height) }
}

// The cells that have the first `count` numbers.
pub fn Recipe.controls(self, count: Size) -> List<Cell> {
  List.filled_by(count, number => @cell(number))
}

// A few closures of any kind, in any order. Some reach across the map, and some stay in one part.
pub fn make_closures(width: Size, height: Size, seed: u32) -> List<Closure> {
  var rng = random.stream(seed, 0)
  List.filled_by(1 + rng.below(5), _ => {
    kind = Kind.all[rng.below(Kind.all.size)]
    (columns, rows) = (1 + rng.below(width), 1 + rng.below(height))
    (west, north) = (rng.below(width - columns + 1), rng.below(height - rows + 1))
    points = List.filled_by(kind.min_points + rng.below(4), _ => {
      Cell { x: west + rng.below(columns), y: north + rng.below(rows) }
    })

    Closure { kind, points }
  })
}

pub table Shape | width: Size | height: Size {
  square        | 50          | 47
  wide          | 170         | 9
  tall          | 18          | 120
}

// The seconds to cross the quickest cell and the slowest. Even ground is full of ties, and the
// extremes are a little beyond those that a map can have.
pub table Going | least: F32 | most: F32 {
  even          | 1.0        | 1.0
  nearly_even   | 1.0        | 1.000_001
  mixed         | 1.0        | 8.0
  extreme       | 0.02       | 1e12
}

// Crossing times in square patches, on maps that are many tiles long.
pub data Patchwork {
  shape: Shape,
  going: Going,
  obstacles: Obstacles,
  patch_side: PatchSide,
  seed: u32,
}

pub type PatchSide = Int where 1 <= it <= 8

pub fn Patchwork.crossing_times(self) -> Grid<F32> {
  var rng = random.new(@seed)
  patches = grid.filled_by(@shape.width / @patch_side + 1, @shape.height / @patch_side + 1, _ => {
    if rng.below(100) < @obstacles.percent { return F32.infinity() }
    @going.least * (@going.most / @going.least).pow(F32(rng.float()))
  })

  grid.filled_by(@shape.width, @shape.height, cell => {
    patches.at(Cell { x: cell.x / @patch_side, y: cell.y / @patch_side })
  })
}

pub fn Patchwork.cell(self, number: Int) -> Cell {
  var rng = random.stream(@seed, number + 1)
  Cell { x: rng.below(@shape.width), y: rng.below(@shape.height) }
}

// Which cells can be walked to from `source`, by a flood fill.
pub fn connected_to(terrain: Terrain, source: Cell) -> Grid<Bool> {
  var is_found = grid.filled_by(terrain.ground.width, terrain.ground.height, _ => false)
  var waiting: List<Cell> = [source]
  while waiting.pop() is some(cell) {
    if terrain.ground.get(cell) is none | some(:water) | some(:cliff) { continue }
    if terrain.is_closed(cell) or is_found.at(cell) { continue }
    is_found.set(cell, true)
    for (east, south) in [(1, 0), (-1, 0), (0, 1), (0, -1)] {
      waiting.push(Cell { x: cell.x + east, y: cell.y + south })
    }
  }

  is_found
}
