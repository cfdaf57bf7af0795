// Confirms that there's no way between two cells, without trusting the sweeps that say so.
//
// If each passable neighbor of a cell that has a time has one too, then no walk leads from a cell
// with a time to a cell without.
import ./blocks { Place, blank, lanes }
import ./grid { Cell }
import ./route { is_open, is_walk }
import ./terrain { Terrain }
import ./times { Edges, Times }

// No walk leads from one cell to the other, however long or winding.
pub spec fn is_cut_off(terrain: Terrain, from: Cell, to: Cell) -> Bool {
  every cells: List<Cell> { not is_walk(terrain, cells, from, to) }
}

// Whether `times` fill an enclosure that has one of the two cells in it, and not the other.
pub fn separates(terrain: Terrain, times: Times, from: Cell, to: Cell) -> Bool {
  claim if result { is_cut_off(terrain, from, to) }

  if is_reached(times.at_most(from)) == is_reached(times.at_most(to)) { return false }
  if not is_filled(terrain, times) { return false }

  prove every cells: List<Cell> { not is_walk(terrain, cells, from, to) } by {
    if is_walk(terrain, cells, from, to) { no_way_out(terrain, times, cells, cells.size - 1) }
  }

  true
}

inline fn is_reached(time: F32) -> Bool { time < F32.infinity() }

spec fn has_time(times: Times, x: Int, y: Int) -> Bool { is_reached(times.time_at(x, y)) }

// The cell has a time, unless it's impassable or off the map.
spec fn is_covered(terrain: Terrain, times: Times, x: Int, y: Int) -> Bool {
  if 0 <= x < terrain.ground.width and 0 <= y < terrain.ground.height {
    has_time(times, x, y) or not is_open(terrain, Cell { x, y })
  }
}

spec fn is_sealed(terrain: Terrain, times: Times, x: Int, y: Int) -> Bool {
  opaque
  if has_time(times, x, y) {
    is_covered(terrain, times, x - 1, y)
      and is_covered(terrain, times, x + 1, y)
      and is_covered(terrain, times, x, y - 1)
      and is_covered(terrain, times, x, y + 1)
  }
}

spec fn is_block_sealed(terrain: Terrain, times: Times, strip: Int, level: Int) -> Bool {
  every i in 0..lanes {
    every k in 0..lanes {
      is_sealed(terrain, times, strip * lanes + k, level * lanes + i - k)
    }
  }
}

spec fn is_map_sealed(terrain: Terrain, times: Times) -> Bool {
  every y in 0..terrain.ground.height {
    every x in 0..terrain.ground.width { is_sealed(terrain, times, x, y) }
  }
}

proof fn no_way_out(terrain: Terrain, times: Times, cells: [Cell], n: Int) {
  require 0 <= n < cells.size, is_walk(terrain, cells, cells[0], cells[cells.size - 1])
  require is_map_sealed(terrain, times)
  claim has_time(times, cells[n].x, cells[n].y) == has_time(times, cells[0].x, cells[0].y)

  if n > 0 {
    no_way_out(terrain, times, cells, n - 1)
    prove is_sealed(terrain, times, cells[n].x, cells[n].y)
    prove is_sealed(terrain, times, cells[n - 1].x, cells[n - 1].y)
  }
}

fn is_filled(terrain: Terrain, times: Times) -> Bool {
  claim if result { is_map_sealed(terrain, times) }

  // The places that share the first block are passed over, so it had better be blank.
  if times.blocks[0] != blank { return false }

  layout = blocks.Layout(terrain.ground.width, terrain.ground.height)
  for level in 0..layout.levels {
    invariant every done in 0..level {
      every strip in 0..layout.strips { is_block_sealed(terrain, times, strip, done) }
    }

    for strip in 0..layout.strips {
      invariant every done in 0..strip { is_block_sealed(terrain, times, done, level) }

      place = Place { strip, level }
      if times.slot_of(place) != 0 and has_leak(terrain, times, place) { return false }
    }
  }

  prove every y in 0..terrain.ground.height {
    every x in 0..terrain.ground.width { is_sealed(terrain, times, x, y) }
  } by {
    diagonal = y + x % lanes
    in_its_block(terrain, times, x / lanes, diagonal / lanes, diagonal % lanes, x % lanes)
  }

  true
}

proof fn in_its_block(terrain: Terrain, times: Times, strip: Int, level: Int, i: Int, k: Int) {
  require is_block_sealed(terrain, times, strip, level), 0 <= i < lanes, 0 <= k < lanes
  claim is_sealed(terrain, times, strip * lanes + k, level * lanes + i - k)
}

// Whether a cell of this block has a time, and a passable neighbor that has none.
simd fn has_leak(terrain: Terrain, times: Times, place: Place) -> Bool {
  claim result or is_block_sealed(terrain, times, place.strip, place.level)

  block = times.block(place)
  var edges = Edges {}
  edges.load(times, place)
  spec x = place.strip * lanes
  spec y = place.level * lanes
  for i in 0..lanes {
    [west, east, north, south] = edges.neighbors(block, i)
    for k in 0..lanes {
      prove identical(block[i][k], times.time_at(x + k, y + i - k))
      if not is_reached(block[i][k]) { continue }

      prove identical(west[k], times.time_at(x + k - 1, y + i - k))
      prove identical(east[k], times.time_at(x + k + 1, y + i - k))
      prove identical(north[k], times.time_at(x + k, y + i - k - 1))
      prove identical(south[k], times.time_at(x + k, y + i - k + 1))
      beside = place.cell(i, k).neighbors()
      if is_missed(terrain, beside[0], west[k])
          or is_missed(terrain, beside[1], east[k])
          or is_missed(terrain, beside[2], north[k])
          or is_missed(terrain, beside[3], south[k]) {
        return true
      }
    }
  }

  false
}

inline fn is_missed(terrain: Terrain, cell: Cell, time: F32) -> Bool {
  claim result == (not is_reached(time) and is_open(terrain, cell))

  not is_reached(time) and terrain.is_passable(cell)
}
