// Works out where a runner can get through each barrier or outline, so that it's drawn with a gap
// there and nowhere else.
import ./cell_set { CellSet }
import ./closures { Closure }
import ./grid { Cell }
import ./terrain { Terrain }

pub data Gates {
  open: CellSet,      // the cells by which a runner gets from one side of a line to the other
  unbroken: CellSet,  // the cells where some line has no gap of its own, and so has to be seen
}

// A gate's gap may spread `reach` cells along its own line.
pub fn find(terrain: Terrain, list: [Closure], reach: Int) -> Gates {
  empty = CellSet(terrain.ground.width, terrain.ground.height)
  var gates = Gates { open: empty, unbroken: empty }
  for closure in list {
    if closure.kind is not :passage { gates.add(terrain, Line(closure), reach) }
  }

  gates
}

fn Gates.add(edit self, terrain: Terrain, line: Line, reach: Int) {
  // A line that's open from end to end is gone, even if it has no sides to get between.
  if line.cells.all(cell => terrain.is_passable(cell)) {
    for cell in line.cells { @open.add(cell) }
    return
  }

  var is_gap = List.filled(line.cells.size, false)
  for first in 0..line.cells.size {
    last = line.end_of_opening(terrain, first) else continue
    if not line.lets_through(terrain, first, last) { continue }

    for i in first..=last { @open.add(line.cell(i)) }
    for i in line.widen(terrain, first, -1, reach)..=line.widen(terrain, last, 1, reach) {
      is_gap[i.floor_mod(line.cells.size)] = true
    }
  }

  for i, cell in line.cells {
    if not is_gap[i] { @unbroken.add(cell) }
  }
}

// Its cells are in order, and each touches the next. A ring's last touches its first.
type Line { cells: List<Cell>, is_ring: Bool }

fn Line.new(closure: Closure) -> Line {
  var cells = closure.cells_in_order()
  is_ring = cells.size > 1 and cells.first() == cells.last()
  if is_ring { _ = cells.pop() }
  Line { cells, is_ring }
}

// The numbers go on round a ring, in both directions.
fn Line.has(self, i: Int) -> Bool { @is_ring or 0 <= i < @cells.size }

fn Line.cell(self, i: Int) -> Cell { @cells[i.floor_mod(@cells.size)] }

// If a stretch of the line that a runner can walk along begins here, returns where it ends.
fn Line.end_of_opening(self, terrain: Terrain, first: Int) -> Int? {
  if not terrain.is_passable(@cell(first)) or @leads_on(terrain, first - 1) { return none }

  var last = first
  while @leads_on(terrain, last) { last += 1 }
  last
}

fn Line.leads_on(self, terrain: Terrain, i: Int) -> Bool {
  @has(i)
    and @has(i + 1)
    and terrain.is_passable(@cell(i))
    and terrain.is_passable(@cell(i + 1))
    and grid.squared_distance(@cell(i), @cell(i + 1)) == 1
}

// Whether an opening has passable ground to both its left and its right.
fn Line.lets_through(self, terrain: Terrain, first: Int, last: Int) -> Bool {
  var has_left = false, has_right = false
  for i in first..=last {
    (cell, (behind, ahead)) = (@cell(i), @eighths_at(i))
    for next in cell.neighbors() {
      if not terrain.is_passable(next) { continue }

      (turn, about) =
        ((eighths_toward(cell, next) - ahead).floor_mod(8), (behind - ahead).floor_mod(8))
      if 0 < turn < about { has_right = true }
      if about < turn { has_left = true }
    }
  }

  has_left and has_right
}

// The directions back along the line and on along it. Where it ends or doubles back, it's taken to
// go straight on.
fn Line.eighths_at(self, i: Int) -> (Int, Int) {
  if not @has(i - 1) {
    ahead = eighths_toward(@cell(i), @cell(i + 1))
    return (ahead + 4, ahead)
  }

  behind = eighths_toward(@cell(i), @cell(i - 1))
  goes_on = @has(i + 1) and @cell(i + 1) != @cell(i - 1)
  (behind, if goes_on { eighths_toward(@cell(i), @cell(i + 1)) } else { behind + 4 })
}

// The direction of a cell that touches this one, in eighths of a turn clockwise from east.
fn eighths_toward(from: Cell, to: Cell) -> Int {
  [(1, 0), (1, 1), (0, 1), (-1, 1), (-1, 0), (-1, -1), (0, -1), (1, -1)].find(
    (to.x - from.x, to.y - from.y)
  ) else panic("the cells touch")
}

// How far a gap may spread from one end of a gate. It stops short of any ground that the gate
// doesn't lead to, such as the far side of a barrier that joins this one.
fn Line.widen(self, terrain: Terrain, end: Int, step: Int, reach: Int) -> Int {
  (gate, nearby) = (@cell(end), reachable(terrain, @cell(end), reach + 2))
  var i = end
  while @has(i + step) and (i - end).abs() < @cells.size {
    next = @cell(i + step)
    if steps_between(gate, next) > reach
        or next.around().any(cell => terrain.is_passable(cell) and not nearby.has(cell)) {
      break
    }

    i += step
  }

  i
}

// The cells that a runner can get to without going over `reach` from the start.
fn reachable(terrain: Terrain, start: Cell, reach: Int) -> Set<Cell> {
  var found = Set.of([start]), waiting: List<Cell> = [start]
  while waiting.pop() is some(cell) {
    for next in cell.neighbors() {
      if steps_between(start, next) <= reach and terrain.is_passable(next) and found.add(next) {
        waiting.push(next)
      }
    }
  }

  found
}

// A step may be to a side or a corner.
fn steps_between(a: Cell, b: Cell) -> Int { max((b.x - a.x).abs(), (b.y - a.y).abs()) }
