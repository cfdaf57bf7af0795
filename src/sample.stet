// Makes up a map and a course, to try the program on.
import math { tau }
import shading
import ./course { Course }
import ./elevations { Elevation }
import ./grid { Cell }
import ./terrain { Ground, Terrain }

const cell_size: F32 = 4.0
const leg_count = 12

// Each layer of the landscape has its own noise, whose largest bumps are `span` cells apart.
table Layer | span: F32 | octaves: Int {
  hills     | 140.0     | 4
  wetness   | 80.0      | 4
  growth    | 55.0      | 4
  paths     | 150.0     | 2
  crags     | 70.0      | 3
  rockiness | 60.0      | 1
}

// A square map, `size` cells wide. The same seed always gives the same map.
pub fn make_terrain(size: Size, seed: u16) -> Terrain {
  Terrain {
    cell_size,
    ground: grid.filled_by(size, size, cell => ground_at(cell, seed)),
    elevations: elevations.filled_by(size, size, cell => elevation_at(cell, seed)),
  }
}

// A loop around the map that swings in and out, with each control on passable ground if any is
// near.
pub fn make_course(terrain: Terrain, seed: u16) -> Course {
  size = F32(terrain.ground.width)
  controls = List.filled_by(leg_count + 1, index => {
    angle = F32(tau) * F32(index) / F32(leg_count + 1)
    swing = if index % 2 == 0 { F32(0.36) } else { 0.17 }
    radius = swing + 0.11 * shading.random(Int(seed) * 100 + index)
    x = (size * (0.5 + radius * angle.sin())).to_int() else panic("a size is finite")
    y = (size * (0.5 + radius * angle.cos())).to_int() else panic("a size is finite")
    nearest_passable(terrain, Cell { x, y })
  })

  Course { controls }
}

// The file for the course that `make_course` gives.
pub fn course_text(terrain: Terrain, seed: u16) -> Text {
  made = make_course(terrain, seed)
  var text = "; column row\n"
  for index, control in made.controls {
    text.add("{control.x} {control.y} ; {made.label(index)}\n")
  }

  text
}

// Returns `wanted` itself if the whole map is impassable.
fn nearest_passable(terrain: Terrain, wanted: Cell) -> Cell {
  for reach in 0..terrain.ground.width {
    for (east, south) in [(1, 0), (-1, 0), (0, 1), (0, -1)] {
      cell = Cell { x: wanted.x + east * reach, y: wanted.y + south * reach }
      if terrain.is_passable(cell) { return cell }
    }
  }

  wanted
}

const lake_level: F32 = 0.32

// Rounded to a centimeter, which is all that a saved map keeps.
fn elevation_at(cell: Cell, seed: u16) -> Elevation {
  meters = 100.0 + 110.0 * max(noise(:hills, cell, seed), lake_level)
  Elevation((meters * 100.0).round() / 100.0)
}

fn ground_at(cell: Cell, seed: u16) -> Ground {
  hills = noise(:hills, cell, seed)
  if hills < lake_level { return :water }
  if is_on_line(:paths, cell, seed, 1.0) { return :path }
  if noise(:rockiness, cell, seed) > 0.68 and is_on_line(:crags, cell, seed, 1.2) { return :cliff }
  if noise(:wetness, cell, seed) > 0.25 + 0.85 * hills { return :marsh }

  growth = noise(:growth, cell, seed)
  if growth > 0.6 { :thicket } else if growth < 0.33 { :field } else { :forest }
}

// Whether a cell is within `reach` cells of the winding line where a layer's noise is one half.
fn is_on_line(layer: Layer, cell: Cell, seed: u16, reach: F32) -> Bool {
  here = noise(layer, cell, seed)
  east = noise(layer, Cell { x: cell.x + 1, y: cell.y }, seed)
  south = noise(layer, Cell { x: cell.x, y: cell.y + 1 }, seed)
  (here - 0.5).abs() < reach * (east - here).hypot(south - here)
}

// From 0 to 1. Each octave is turned from the last, so that features don't line up with the grid.
fn noise(layer: Layer, cell: Cell, seed: u16) -> F32 {
  key = 2 * (Int(seed) * Layer.all.size + Int(layer))
  var x = F32(cell.x) / layer.span, y = F32(cell.y) / layer.span
  (shift_x, shift_y) = (100.0 * shading.random(key), 100.0 * shading.random(key + 1))

  var total = F32(0), weights = F32(0), weight = F32(1)
  for _ in 0..layer.octaves {
    (x, y) = (0.8 * x - 0.6 * y, 0.6 * x + 0.8 * y)
    total += weight * shading.noise(shading.vec2(x + shift_x, y + shift_y))
    weights += weight
    (x, y, weight) = (2.0 * x, 2.0 * y, 0.45 * weight)
  }

  total / weights
}
