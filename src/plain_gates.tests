// Finds the gates in barriers and outlines the slow and obvious way, a cell at a time.
import math { tau }
import ./closures { Closure }
import ./grid { Cell, squared_distance }
import ./plain_closures
import ./terrain { Terrain }
import ./test_maps { all_cells }

// Returns the cells of the gates, and those where a line has to be seen.
pub fn find(terrain: Terrain, lines: [Closure], reach: Int) -> (Set<Cell>, Set<Cell>) {
  var gates = Set<Cell>(), shown = Set<Cell>()
  for closure in lines {
    cells = cells_of(terrain, closure)
    is_ring = cells.size > 1 and cells[0] == cells[cells.size - 1]

    // A ring is gone round three times, and only the middle lap's gates count.
    (lap, laps) = if is_ring { (cells.size - 1, 3) } else { (cells.size, 1) }
    line = List.filled_by(lap * laps, i => cells[i % lap])
    var gaps = Set<Int>()
    for i in laps / 2 * lap..(laps / 2 + 1) * lap {
      if not is_gate(terrain, line, i) { continue }

      gates.add(line[i])
      gaps.add(i % lap)
      for step in [-1, 1] {
        if can_walk(terrain, line, i, i + step) { continue }

        var k = i + step
        while line.get(k) is some(cell) and may_hide(terrain, cell, line[i], reach) {
          gaps.add(k % lap)
          k += step
        }
      }
    }

    for i in 0..lap {
      if not gaps.has(i) { shown.add(line[i]) }
    }
  }

  (gates, shown)
}

fn cells_of(terrain: Terrain, closure: Closure) -> List<Cell> {
  on_map = all_cells(terrain.ground.width, terrain.ground.height)
  var cells = plain_closures.lines_of(closure).flat_map(((a, b)) => {
    on_map
      .filter(cell => plain_closures.contact(a, b, cell) is :through)
      .sorted_by(cell => squared_distance(a, cell))
  })

  cells.dedup()
  cells
}

fn can_walk(terrain: Terrain, line: [Cell], from: Int, to: Int) -> Bool {
  (some(a), some(b)) = (line.get(from), line.get(to)) else return false
  terrain.is_passable(a) and terrain.is_passable(b) and squared_distance(a, b) == 1
}

// Whether a runner in this cell can walk along the line, and step off it to either side.
fn is_gate(terrain: Terrain, line: [Cell], i: Int) -> Bool {
  if not terrain.is_passable(line[i]) { return false }
  if line.all(cell => terrain.is_passable(cell)) { return true }

  var first = i, last = i, sides = Set<Bool>()
  while can_walk(terrain, line, first, first - 1) { first -= 1 }
  while can_walk(terrain, line, last, last + 1) { last += 1 }
  for k in first..=last {
    cell = line[k]
    behind = copy line.get(k - 1) else opposite(line[k + 1], cell)
    onward = copy line.get(k + 1) else behind
    ahead = if onward == behind { opposite(behind, cell) } else { onward }
    for next in cell.neighbors() {
      if terrain.is_passable(next) and next != ahead and next != behind {
        sides.add(angle(cell, ahead, next) < angle(cell, ahead, behind))
      }
    }
  }

  sides.size == 2
}

fn opposite(cell: Cell, middle: Cell) -> Cell { middle.moved(middle.x - cell.x, middle.y - cell.y) }

fn angle(middle: Cell, from: Cell, to: Cell) -> F64 {
  [start, end] = [from, to].map(cell => F64(cell.y - middle.y).atan2(F64(cell.x - middle.x)))
    else panic("there are two")
  (end - start).floor_mod(tau)
}

// A gap may hide a cell that's near its gate, if the gate leads to all the ground around that cell.
fn may_hide(terrain: Terrain, cell: Cell, gate: Cell, reach: Int) -> Bool {
  var found = Set.of([gate]), size = 0
  while found.size > size {
    size = found.size
    for next in found.keys().flat_map(own => own.neighbors().list()) {
      if terrain.is_passable(next) and is_within(next, gate, reach + 2) { found.add(next) }
    }
  }

  is_within(cell, gate, reach)
    and cell.around().all(next => found.has(next) or not terrain.is_passable(next))
}

fn is_within(a: Cell, b: Cell, reach: Int) -> Bool {
  (b.x - a.x).abs() <= reach and (b.y - a.y).abs() <= reach
}
