// Decides whether a straight line can be run the slow and obvious way, by searching for a walk.
import ./grid { Cell }
import ./plain_closures
import ./terrain { Terrain }

// The cells that it passes through have to be passable, and joined side to side by passable cells
// that it at least touches.
pub fn is_passable(terrain: Terrain, a: Cell, b: Cell) -> Bool {
  var touched = Set<Cell>()
  for y in min(a.y, b.y)..=max(a.y, b.y) {
    for x in min(a.x, b.x)..=max(a.x, b.x) {
      cell = Cell { x, y }
      contact = plain_closures.contact(a, b, cell)
      if contact is :through and not terrain.is_passable(cell) { return false }
      if contact is not :apart and terrain.is_passable(cell) { touched.add(cell) }
    }
  }

  var waiting: List<Cell> = [a]
  while waiting.pop() is some(cell) {
    if cell == b { return true }
    if touched.has(cell) {
      _ = touched.swap_remove(cell)
      waiting.extend(cell.neighbors())
    }
  }

  false
}
