// Plans a leg the slow and obvious way, with times for the whole map and a look at every cell.
import ./grid { Cell, Grid }
import ./legs { Choices, Leg }
import ./plain_sweep
import ./route { Route, center_of }
import ./second_route { Alternative }
import ./sweep { Solver }
import ./terrain { Terrain }
import ./test_maps { all_cells }
import ./times { Times }

data Ends { from: Cell, to: Cell, outward: Times, inward: Times, crossing_times: Grid<F32> }
data Waypoint { cell: Cell, loss: F64 }

pub fn plan_leg(terrain: Terrain, from: Cell, to: Cell) -> Leg {
  if not terrain.is_passable(to) { return :end_is_blocked }
  if not terrain.is_passable(from) { return :start_is_blocked }

  crossing_times = terrain.crossing_times()
  solver = Solver(crossing_times)
  (outward, inward) = (solver.arrival_times(from), solver.arrival_times(to))
  ends = Ends { from, to, outward, inward, crossing_times }
  seconds = ends.outward.at(to)
  if not seconds.is_finite() { return :no_way_between }

  fastest = route.trace_route(terrain, ends.outward, from, to)
  :runnable(Choices { fastest, seconds, second: find_second(terrain, ends, fastest) })
}

fn find_second(terrain: Terrain, ends: Ends, fastest: Route) -> Alternative? {
  spacing = max(0.1 * fastest.length(), 2.0)
  allowed = waypoints(ends, fastest)
    .filter(waypoint => waypoint.loss <= 0.2 * F64(ends.outward.at(ends.to)))
    .sorted_by(waypoint => waypoint.loss)
  far = allowed.filter(waypoint => is_far(waypoint.cell, fastest, spacing))

  var choices = List<Alternative>()
  for waypoint in far {
    if is_wider_bend(terrain, ends, waypoint.cell, spacing) { continue }

    through = ends.route_through(terrain, waypoint.cell) else continue
    choices.push(Alternative { route: through, loss: waypoint.loss })
    break
  }

  for waypoint in allowed {
    if not is_best_on_path(terrain, ends, fastest, waypoint.cell, 2.0 * spacing) { continue }

    through = ends.route_through(terrain, waypoint.cell) else continue
    if ends.keeps_to_path(terrain, through, through.cells.find(waypoint.cell) else -1)
        and through.cells.any(cell => is_far(cell, fastest, spacing)) {
      choices.push(Alternative { route: through, loss: waypoint.loss })
    }
  }

  choices.append(find_in_streets(terrain, ends, fastest, far, spacing))
  best = copy choices.min_by(choice => choice.loss)
  straight = find_straight(terrain, ends, fastest, spacing) else return best
  other = best else return straight
  is_new = straight.route.cells.any(cell => is_far(cell, other.route, spacing))
  if is_new and straight.loss < other.loss { straight } else { best }
}

fn find_in_streets(
  terrain: Terrain,
  ends: Ends,
  fastest: Route,
  far: [Waypoint],
  spacing: F64,
) -> List<Alternative> {
  var tried = List<Waypoint>()
  for waypoint in far {
    if waypoint.cell.around().any(cell => not terrain.is_passable(cell))
        and not is_wider_bend(terrain, ends, waypoint.cell, 1.5)
        and not tried.any(other => is_within(other.cell, waypoint.cell, spacing)) {
      tried.push(waypoint)
    }
  }

  is_too_quick = fastest.cells.any(
    cell => terrain.is_narrow(cell) and ends.running_time(cell) > ends.total(cell)
  )
  tried.filter_map(waypoint => {
    through = try ends.route_through(terrain, waypoint.cell)
    nearby = through.cells.filter(cell => is_within(cell, waypoint.cell, 2.0 * spacing))
    if street_length(terrain, through, 1.0) > street_length(terrain, fastest, 1.04)
        or 2 * nearby.count(cell => is_in_street(terrain, cell, spacing)) < nearby.size {
      return none
    }

    [own, least] = [through, fastest].map(
      way => ends.retime(terrain, way, ends.lead(waypoint.cell))
    ) else panic("there are two")
    loss = if is_too_quick { max(own - least, 0.0) } else { waypoint.loss }
    if loss <= 0.2 * F64(ends.outward.at(ends.to)) {
      Alternative { route: through, loss }
    } else {
      none
    }
  })
}

// What it runs outside narrow cells is stretched by `factor`.
fn street_length(terrain: Terrain, way: Route, factor: F64) -> F64 {
  wide = List.filled_by(way.cells.size, i => i).filter(i => not terrain.is_narrow(way.cells[i]))
  F64(way.cells.size - wide.size)
    + factor * wide.map(i => way.points[i].distance_to(way.points[i + 1])).sum()
}

fn is_in_street(terrain: Terrain, cell: Cell, spacing: F64) -> Bool {
  terrain.is_narrow(cell) or [(1, 0), (0, 1)].any(((east, south)) => {
    var first = cell, last = cell
    while terrain.is_passable(first.moved(-east, -south)) { first = first.moved(-east, -south) }
    while terrain.is_passable(last.moved(east, south)) { last = last.moved(east, south) }
    width = last.x - first.x + last.y - first.y + 1
    depth = 1 + width / 2
    F64(width) <= spacing
      and not terrain.is_passable(first.moved(-depth * east, -depth * south))
      and not terrain.is_passable(last.moved(depth * east, depth * south))
  })
}

// Adds up a route's cells from each end to the one nearest this lead, with no slant in a narrow
// one.
fn Ends.retime(self, terrain: Terrain, way: Route, lead: F64) -> F64 {
  middle = way.cells.find_min_by(cell => (@lead(cell) - lead).abs()) else panic("a route has cells")
  var there = 0.0, back = 0.0
  for i in 1..=middle {
    there += @step(terrain, @outward, way.cells[i - 1], way.cells[i])
  }

  for i in reverse middle..way.cells.size - 1 {
    back += @step(terrain, @inward, way.cells[i + 1], way.cells[i])
  }

  there + back - @crossing_times.at(way.cells[middle])
}

fn Ends.step(self, terrain: Terrain, times: Times, from: Cell, to: Cell) -> F64 {
  if terrain.is_narrow(to) { @crossing_times.at(to) } else { F64(times.at(to)) - times.at(from) }
}

fn find_straight(terrain: Terrain, ends: Ends, fastest: Route, spacing: F64) -> Alternative? {
  line = try route.straight(terrain, ends.from, ends.to)
  paces =
    line.cells.filter(cell => not is_path(terrain, cell)).map(cell => ends.crossing_times.at(cell))
  pace = try paces.max()
  if paces.min() != pace
      or not ends.uses_path(terrain, fastest)
      or ends.uses_path(terrain, line)
      or not line.cells.any(cell => is_far(cell, fastest, spacing)) {
    return none
  }

  // It's timed on a map that has the leg's first control in its northwest corner.
  (east, south) = (ends.to.x - ends.from.x, ends.to.y - ends.from.y)
  bare = grid.filled_by(east.abs() + 1, south.abs() + 1, cell => {
    real = ends.from.moved(east.sign() * cell.x, south.sign() * cell.y)
    if line.cells.has(real) { ends.crossing_times.at(real) } else { pace }
  })

  times = plain_sweep.arrival_times(bare, Cell { x: 0, y: 0 })
  seconds = F64(ends.outward.at(ends.to))
  loss = max(F64(times.at(Cell { x: east.abs(), y: south.abs() })) - seconds, 0.0)
  if loss <= 0.2 * seconds { Alternative { route: line, loss } } else { none }
}

// A trip into a dead end and back out is no choice.
fn Ends.route_through(self, terrain: Terrain, cell: Cell) -> Route? {
  through = route.meet(
    terrain,
    route.trace_route(terrain, @outward, @from, cell),
    route.trace_route(terrain, @inward, @to, cell),
  )

  if Set.of(through.cells).size == through.cells.size { through } else { none }
}

fn is_far(cell: Cell, way: Route, spacing: F64) -> Bool {
  not way.cells.any(other => is_within(cell, other, spacing))
}

fn is_path(terrain: Terrain, cell: Cell) -> Bool {
  terrain.is_passable(cell) and terrain.ground.at(cell) is :path
}

// Floods the path around a waypoint, in search of a better cell or the fastest route.
fn is_best_on_path(terrain: Terrain, ends: Ends, fastest: Route, own: Cell, reach: F64) -> Bool {
  if terrain.is_narrow(own) { return false }

  var seen = Set<Cell>(), waiting = Deque<Cell>()
  waiting.push_back(own)
  while waiting.pop_front() is some(cell) {
    if not is_path(terrain, cell) or not is_within(cell, own, reach) { continue }
    if not seen.add(cell) { continue }
    if fastest.cells.has(cell) { return false }
    if (ends.total(cell), cell.y, cell.x) < (ends.total(own), own.y, own.x)
        and ends.lead(ends.from) <= ends.lead(cell) < ends.lead(ends.to) {
      return false
    }

    for other in cell.around() { waiting.push_back(other) }
  }

  seen.has(own)
}

fn Ends.uses_path(self, terrain: Terrain, way: Route) -> Bool {
  List.filled_by(way.cells.size, i => i).any(i => @keeps_to_path(terrain, way, i))
}

// Whether the route's cell number `index` is in a long stretch of open path.
fn Ends.keeps_to_path(self, terrain: Terrain, way: Route, index: Int) -> Bool {
  var length = 0.0
  for (start, step) in [(index, -1), (index + 1, 1)] {
    var i = start
    while is_on_path(terrain, way, index) and is_on_path(terrain, way, i) {
      length += way.points[i].distance_to(way.points[i + 1])
      i += step
    }
  }

  length >= 0.1 * center_of(@from).distance_to(center_of(@to)) + 1.0
}

// A cell counts if the route only uses it to get round the corner between two that do.
fn is_on_path(terrain: Terrain, way: Route, i: Int) -> Bool {
  [before, own, after] = [i - 1, i, i + 1].map(k => {
    way.cells.get(k) is some(cell) and is_path(terrain, cell) and not terrain.is_narrow(cell)
  }) else panic("there are three")

  own or (before and after and grid.squared_distance(way.cells[i - 1], way.cells[i + 1]) == 2)
}

// Every cell between the leg's ends where the best route doesn't turn on its heel, row by row.
fn waypoints(ends: Ends, fastest: Route) -> List<Waypoint> {
  cells = all_cells(ends.crossing_times.width, ends.crossing_times.height)
    .filter(cell => ends.reaches(cell) and not ends.turns_back(cell))
  (first, last) = (ends.lead(ends.from), ends.lead(ends.to))
  starts = fastest.cells.map(cell => ends.lead(cell)).filter(lead => first <= lead < last).sorted()

  // Each stage of the leg has the best total of the cells that are in it, or on its first cut.
  spans = (fastest.cells + cells).map(
    cell => (ends.lead(cell), ends.greatest_lead_beside(cell), ends.running_time(cell))
  )
  bests = List.filled_by(starts.size, stage => {
    (start, end) = (starts[stage], starts.get(stage + 1) else last)
    var best = F64.infinity()
    for (lead, beside, total) in spans {
      if start <= lead < end or lead <= start < beside { best = min(best, total) }
    }

    best
  })

  cells.filter(cell => first <= ends.lead(cell) < last).map(cell => {
    stage = starts.partition_point(start => start <= ends.lead(cell)) - 1
    Waypoint { cell, loss: ends.running_time(cell) - bests[stage] }
  })
}

fn Ends.reaches(self, cell: Cell) -> Bool { @outward.at(cell).is_finite() }

fn Ends.lead(self, cell: Cell) -> F64 { F64(@outward.at(cell)) - @inward.at(cell) }

fn Ends.greatest_lead_beside(self, cell: Cell) -> F64 {
  cell.neighbors().filter(other => @reaches(other)).map(other => @lead(other)).max()
    else @lead(cell)
}

// Both times include crossing the cell.
fn Ends.total(self, cell: Cell) -> F64 {
  F64(@outward.at(cell)) + @inward.at(cell) - @crossing_times.at(cell)
}

// A cell is run from side to side if the sweeps came to it round both sides of an obstacle's
// corner.
fn Ends.running_time(self, cell: Cell) -> F64 {
  @time_to(@outward, cell) + @time_to(@inward, cell) - @crossing_times.at(cell)
}

fn Ends.time_to(self, times: Times, cell: Cell) -> F64 {
  before = cell.neighbors()
    .filter(other => times.at(other) < times.at(cell))
    .sorted_by(other => times.at(other))
  if before.first_where(other => other.y == cell.y) is some(across)
      and before.first_where(other => other.x == cell.x) is some(down)
      and not @reaches(Cell { x: across.x, y: down.y }) {
    max(F64(times.at(before[0])) + @crossing_times.at(cell), F64(times.at(cell)))
  } else {
    times.at(cell)
  }
}

fn Ends.turns_back(self, cell: Cell) -> Bool {
  ahead = earliest_beside(@inward, cell)
  earliest_beside(@outward, cell).any(behind => ahead.has(behind))
}

fn earliest_beside(times: Times, cell: Cell) -> List<Cell> {
  earliest = cell.neighbors().map(other => times.at(other)).min()
  cell.neighbors().filter(other => times.at(other) == earliest)
}

// Floods the ground around a waypoint, in search of a better cell on the cut at its lead.
fn is_wider_bend(terrain: Terrain, ends: Ends, waypoint: Cell, spacing: F64) -> Bool {
  (lead, total) = (ends.lead(waypoint), ends.total(waypoint))
  var seen = Set<Cell>(), waiting = Deque<Cell>()
  waiting.push_back(waypoint)
  while waiting.pop_front() is some(cell) {
    if not terrain.is_passable(cell) or not is_within(cell, waypoint, spacing) { continue }
    if not seen.add(cell) { continue }
    if ends.total(cell) < total
        and ends.lead(cell) <= lead
        and lead < ends.greatest_lead_beside(cell) {
      return true
    }

    for other in cell.neighbors() { waiting.push_back(other) }
  }

  false
}

fn is_within(a: Cell, b: Cell, distance: F64) -> Bool {
  center_of(a).distance_to(center_of(b)) <= distance
}
