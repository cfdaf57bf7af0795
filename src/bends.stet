// Finds a way that's a valley in the cells' totals, and not a wider bend in a better route. It goes
// through a cell that's well away from the fastest route, and is a dip in its own cut.
part of second_route

fn Search.way_through_dip(self, far: [Waypoint]) -> Alternative? {
  claim @is_joined_by(result)

  for waypoint in far {
    if is_wider_bend(@ends, waypoint.cell, @spacing) { continue }

    through = @route_through(waypoint.cell) else continue
    return Alternative { route: through, loss: waypoint.loss }
  }

  none
}

// Whether a better cell on the waypoint's own cut can be reached without going over `spacing` from
// the waypoint. One that's behind a boulder can, but not one that's in the next street.
fn is_wider_bend(ends: Ends, waypoint: Cell, spacing: F64) -> Bool {
  search = BendSearch(ends, waypoint, spacing)
  search.follow_cut(ends) or search.flood(ends)
}

type BendSearch { waypoint: Cell, lead: F64, total: F64, spacing: F64 }

fn BendSearch.new(ends: Ends, waypoint: Cell, spacing: F64) -> BendSearch {
  lead = ends.lead_at(waypoint) else panic("a waypoint is within the horizons")
  BendSearch { waypoint, lead, total: ends.swept_total(waypoint), spacing }
}

fn BendSearch.is_better(self, ends: Ends, cell: Cell) -> Bool {
  ends.swept_total(cell) < @total and ends.is_on_cut(cell, @lead)
}

// Looks for a better cell among all those that can be reached.
fn BendSearch.flood(self, ends: Ends) -> Bool {
  var seen = Set.of([@waypoint]), waiting = Deque<Cell>()
  waiting.push_back(@waypoint)
  while waiting.pop_front() is some(cell) {
    if @is_better(ends, cell) { return true }

    for next in cell.neighbors() {
      if ends.crossings.at(next).is_finite()
          and is_within(next, @waypoint, @spacing)
          and seen.add(next) {
        waiting.push_back(next)
      }
    }
  }

  false
}

// Looks at just a few of those cells, and yet nearly always finds a better one if the flood would.
// It goes both ways along the edge of the ground that's behind the cut, and so round any obstacle.
fn BendSearch.follow_cut(self, ends: Ends) -> Bool {
  ahead = @waypoint.neighbors().min_by(cell => ends.inward.at(cell)) else panic("there are four")
  (east, south) = (ahead.x - @waypoint.x, ahead.y - @waypoint.y)
  var walkers = [
    Walker { cell: @waypoint, east, south, turn: 1 },
    Walker { cell: @waypoint, east, south, turn: -1 },
  ]

  while walkers.any(walker => not walker.is_done) {
    for edit walker in walkers {
      if walker.is_done { continue }

      walker.step(cell => ends.lead_at(cell) is some(lead) and lead <= @lead)
      walker.is_done = walker.cell == @waypoint or not is_within(walker.cell, @waypoint, @spacing)
      if not walker.is_done and @is_better(ends, walker.cell) { return true }
    }
  }

  false
}

// Walks with one hand on the edge of some ground, which always leads back to where it began. It
// faces that edge, and `turn` is 1 to turn away from it clockwise, or -1.
type Walker { cell: Cell, east: Int, south: Int, turn: Int, is_done: Bool = false }

fn Walker.step(edit self, is_inside: fn(Cell) -> Bool) {
  for _ in 0..4 {
    next = Cell { x: @cell.x + @east, y: @cell.y + @south }
    if is_inside(next) {
      @cell = next
      (@east, @south) = (@turn * @south, -@turn * @east)
      return
    }

    (@east, @south) = (-@turn * @south, @turn * @east)
  }
}
