// Finds the choice between going straight and going round by a path.
//
// The way by a path may be no dip in its cut, since a runner can cut in toward the straight line
// and lose less. What marks it out is that it's the best way to use that path, and keeps to it.
// Where the path is the quicker, the straight way may not be the best route through any of its
// cells, so it's drawn and timed by itself.
part of second_route

// How many spacings to follow a path from a waypoint. A cell that's just far enough to be a choice
// is a whole spacing from the fastest route, so one spacing wouldn't show that its path leads back
// there, and small swerves would count. Twice that is a judgment, and a rule in NOTES.md.
const path_reach = 2.0

// The most that one cell of path adds to a stretch, in cell widths. A route runs at most √2 in it,
// and as far again in the cell that takes it round a corner to the next. This is 2√2, rounded up.
const max_stretch_per_cell = 3.0

fn Search.way_by_path(self, on_paths: [Waypoint]) -> Alternative? {
  claim @is_joined_by(result)

  on_fastest = Set.of(@fastest.cells)
  for waypoint in on_paths {
    if not @is_best_on_path(on_fastest, waypoint.cell) { continue }

    through = @route_through(waypoint.cell) else continue
    if @long_stretches(through).has(waypoint.cell) and strays_from(through, @fastest, @spacing) {
      return Alternative { route: through, loss: waypoint.loss }
    }
  }

  none
}

// A straight line is only sure to be the best of its kind if the ground under it is all alike.
fn Search.straight_way(self) -> Alternative? {
  claim @is_joined_by(result)

  line = try route.straight(@terrain, @ends.from, @ends.to)
  off_path = line.cells.filter(cell => not is_path(@terrain, cell))
  crossing = @ends.crossings.at(try off_path.first())
  if off_path.any(cell => @ends.crossings.at(cell) != crossing)
      or @long_stretches(@fastest).is_empty()
      or not @long_stretches(line).is_empty()
      or not strays_from(line, @fastest, @spacing) {
    return none
  }

  loss = max(time_straight(@ends, line, crossing) - @ends.outward.at(@ends.to), 0.0)
  if loss <= @max_loss { Alternative { route: line, loss } } else { none }
}

// Sweeps a map with nothing beside the line, so that its time runs a little long as the leg's does.
fn time_straight(ends: Ends, line: Route, crossing: F32) -> F64 {
  end = offset(ends.from, ends.to)
  var bare = grid.filled_by(end.x + 1, end.y + 1, _ => crossing)
  for cell in line.cells { bare.set(offset(ends.from, cell), ends.crossings.at(cell)) }
  Solver(bare).arrival_times(Cell { x: 0, y: 0 }).at(end)
}

fn offset(a: Cell, b: Cell) -> Cell { Cell { x: (b.x - a.x).abs(), y: (b.y - a.y).abs() } }

// A quick first test, which saves ranking every cell where much of the ground is path.
fn Search.may_be_best_on_path(self, cell: Cell) -> Bool {
  if not is_open_path(@terrain, cell) { return false }

  rank = @rank_of(cell)
  not cell.around().any(next => is_path(@terrain, next) and @is_better(next, rank))
}

// Whether a waypoint's path leads to no better cell, and to none of the fastest route's, within its
// reach.
fn Search.is_best_on_path(self, on_fastest: Set<Cell>, waypoint: Cell) -> Bool {
  if on_fastest.has(waypoint) { return false }

  reach = path_reach * @spacing
  rank = @rank_of(waypoint)
  var seen = Set<Cell>(), waiting = Deque<Cell>(), cell = waypoint
  loop {
    for next in cell.around() {
      if not is_path(@terrain, next) or not is_within(next, waypoint, reach) { continue }

      if @is_better(next, rank) or on_fastest.has(next) { return false }
      if seen.add(next) { waiting.push_back(next) }
    }

    cell = waiting.pop_front() else break
  }

  // This saves tracing a route through each scrap of path that's too small to hold a long stretch.
  max_stretch_per_cell * F64(seen.size + 1) >= @min_stretch()
}

// A lower rank is better. Of cells whose totals tie, only the first is the best.
type Rank = (F64, Int, Int)

fn Search.rank_of(self, cell: Cell) -> Rank { (@ends.swept_total(cell), cell.y, cell.x) }

fn Search.is_better(self, cell: Cell, than: Rank) -> Bool {
  @rank_of(cell) < than and @ends.is_between(cell)
}

// In cell widths. Tracing rounds a route's corners, so one that should keep to a path for a fifth
// of the leg may do so for little over a tenth. One that only touches it is there for about a cell.
fn Search.min_stretch(self) -> F64 {
  0.1 * F64(squared_distance(@ends.from, @ends.to)).sqrt() + 1.0
}

// The cells where a route keeps to an open path for long enough to count.
fn Search.long_stretches(self, way: Route) -> List<Cell> {
  steps = List.filled_by(way.cells.size, i => i)
  var found = List<Cell>()
  for stretch in steps.chunks_by(i => is_on_path(@terrain, way.cells, i)) {
    if is_on_path(@terrain, way.cells, stretch[0])
        and stretch.map(i => way.length_in(i)).sum() >= @min_stretch() {
      for i in stretch { found.push(way.cells[i]) }
    }
  }

  found
}

// Where a path's cells only touch at a corner, a route has to take one that's beside them.
fn is_on_path(terrain: Terrain, cells: [Cell], i: Int) -> Bool {
  if is_open_path(terrain, cells[i]) { return true }

  (some(before), some(after)) = (cells.get(i - 1), cells.get(i + 1)) else return false
  squared_distance(before, after) == 2
    and is_open_path(terrain, before)
    and is_open_path(terrain, after)
}

// A runner could leave this path, unlike a street between walls.
fn is_open_path(terrain: Terrain, cell: Cell) -> Bool {
  is_path(terrain, cell) and not terrain.is_narrow(cell)
}

fn is_path(terrain: Terrain, cell: Cell) -> Bool {
  terrain.ground.get(cell) == :path and not terrain.is_closed(cell)
}
