// The lemmas behind the claim that a route's cells are near its listed line.
part of route_points

spec fn exact_scale(a: Cell, b: Cell) -> Int {
  max((b.x - a.x) * (b.x - a.x) + (b.y - a.y) * (b.y - a.y), 1)
}

proof fn ends_are_near(a: Cell, b: Cell) {
  claim is_near(a, b, a), is_near(a, b, b)

  (across, down) = (b.x - a.x, b.y - a.y)
  prove is_near_place(across, down, 0, 0, Place { part: 0, whole: 1 })
    and is_near_place(across, down, across, down, Place { part: 1, whole: 1 })
}

proof fn small_gap_is_near(a: Cell, b: Cell, cell: Cell) {
  spec whole = exact_scale(a, b)
  spec ahead = (b.x - a.x) * (cell.x - a.x) + (b.y - a.y) * (cell.y - a.y)
  spec aside = (b.x - a.x) * (cell.y - a.y) - (b.y - a.y) * (cell.x - a.x)
  spec from_a = (cell.x - a.x) * (cell.x - a.x) + (cell.y - a.y) * (cell.y - a.y)
  spec from_b = (cell.x - b.x) * (cell.x - b.x) + (cell.y - b.y) * (cell.y - b.y)

  claim if from_a * whole <= 4 * whole or from_b * whole <= 4 * whole { is_near(a, b, cell) }
  claim if 0 < ahead < whole and aside * aside <= 4 * whole { is_near(a, b, cell) }

  (across, down, x, y) = (b.x - a.x, b.y - a.y, cell.x - a.x, cell.y - a.y)
  prove if from_a * whole <= 4 * whole {
    is_near_place(across, down, x, y, Place { part: 0, whole: 1 })
  }

  prove if from_b * whole <= 4 * whole {
    is_near_place(across, down, x, y, Place { part: 1, whole: 1 })
  }

  if 0 < ahead < whole and aside * aside <= 4 * whole {
    foot_is_near(across, down, x, y, whole, ahead, aside)
  }
}

// The foot of the perpendicular is `ahead / whole` of the way along a piece that starts at 0 0.
proof fn foot_is_near(across: Int, down: Int, x: Int, y: Int, whole: Int, ahead: Int, aside: Int) {
  spec east = whole * x - ahead * across
  spec south = whole * y - ahead * down

  require whole == across * across + down * down
  require ahead == across * x + down * y, aside == across * y - down * x
  require 0 < ahead < whole, aside * aside <= 4 * whole

  claim is_near_place(across, down, x, y, Place { part: ahead, whole })

  scaled_is_short(across, down, aside, whole, east, south)
}

proof fn scaled_is_short(across: Int, down: Int, aside: Int, whole: Int, east: Int, south: Int) {
  require whole == across * across + down * down, aside * aside <= 4 * whole
  require east == -down * aside, south == across * aside
  claim east * east + south * south <= 4 * whole * whole

  prove east * east + south * south == aside * aside * whole
}

// Returns the position in `kept` of the end of a piece that spans this index.
spec fn piece_over(kept: [Int], index: Int, last: Int) -> Int {
  claim if 1 <= last < kept.size and kept[0] <= index <= kept[last] {
    1 <= result <= last and kept[result - 1] <= index <= kept[result]
  }

  if not (1 < last < kept.size) or kept[last - 1] <= index { return last }
  piece_over(kept, index, last - 1)
}
