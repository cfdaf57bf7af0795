// Finds a way through streets that's as long as the fastest route.
//
// The sweeps cross a junction on the slant, so each street's total is a little worse than that of
// the next one in. Where blocks are small, that makes every street seem a wider bend.
part of second_route

// Where streets are wider than a cell, a way with fewer corners to cut is a little longer.
const wide_street_slack = 1.04

// In cell widths. It takes in the cells that touch a waypoint, and no more.
const next_door = 1.5

// How many spacings from a waypoint its route has to keep to streets. The waypoint is over one
// spacing from the fastest route, so two take in the way out to it and back, and not just the alley
// that it's in. The rest of the leg may be on open ground. The exact figure is a judgment.
const street_reach = 2.0

fn Search.way_through_streets(self, far: [Waypoint]) -> Alternative? {
  claim @is_joined_by(result)

  (narrow, wide) = street_lengths(@terrain, @fastest)
  var best: Alternative? = none, tried = List<Cell>()
  for waypoint in far {
    // A way through streets hugs a wall. Tracing is slow, so each part of the town gets one try.
    cell = waypoint.cell
    if cell.around().all(next => @terrain.is_passable(next))
        or tried.any(other => is_within(other, cell, @spacing))
        or is_wider_bend(@ends, cell, next_door) {
      continue
    }

    tried.push(cell)
    through = @route_through(cell) else continue
    (own_narrow, own_wide) = street_lengths(@terrain, through)
    if own_narrow + own_wide > narrow + wide_street_slack * wide
        or not @keeps_to_streets(through, cell) {
      continue
    }

    loss = @loss_in_streets(through, waypoint)
    if loss <= @max_loss { best = better(best, Alternative { route: through, loss }) }
  }

  best
}

// How far a route runs in narrow cells, which have no corners to cut, and how far in all the
// others.
fn street_lengths(terrain: Terrain, way: Route) -> (F64, F64) {
  var narrow = 0.0, wide = 0.0
  for i, cell in way.cells {
    if terrain.is_narrow(cell) { narrow += 1.0 } else { wide += way.length_in(i) }
  }

  (narrow, wide)
}

// Whether at least half of a route's cells that are near a waypoint are in streets.
fn Search.keeps_to_streets(self, way: Route, waypoint: Cell) -> Bool {
  nearby = way.cells.filter(cell => is_within(cell, waypoint, street_reach * @spacing))
  in_streets = nearby.count(cell => {
    @terrain.is_narrow(cell)
      or is_walled_in(@terrain, cell, 1, 0, @spacing)
      or is_walled_in(@terrain, cell, 0, 1, @spacing)
  })

  2 * in_streets >= nearby.size
}

// Whether the open ground along one axis is at most `max_width` across. Its walls have to be half
// as thick as that, or any two boulders would make a street.
fn is_walled_in(terrain: Terrain, cell: Cell, east: Int, south: Int, max_width: F64) -> Bool {
  var walls = [-1, 1]
  for edit wall in walls {
    while F64(wall.abs()) <= max_width
        and terrain.is_passable(cell.moved(wall * east, wall * south)) {
      wall += wall.sign()
    }
  }

  width = walls[1] - walls[0] - 1
  backs = [walls[0] - width / 2, walls[1] + width / 2]
  F64(width) <= max_width
    and not backs.any(steps => terrain.is_passable(cell.moved(steps * east, steps * south)))
}

// If the sweeps cut a junction on the fastest route, a waypoint's loss is too large. So both routes
// are timed again, as a runner would take them.
fn Search.loss_in_streets(self, through: Route, waypoint: Waypoint) -> F64 {
  has_cut_junction = @fastest.cells.any(cell => {
    @terrain.is_narrow(cell) and @ends.runner_total(cell) > @ends.swept_total(cell)
  })

  if not has_cut_junction { return waypoint.loss }

  own = @retime_route(through, waypoint.cell)
  max(own - @retime_route(@fastest, waypoint.cell), 0.0)
}

// A route is timed from each end to the waypoint's stage, so that the sweeps' errors mostly cancel.
fn Search.retime_route(self, way: Route, waypoint: Cell) -> F64 {
  lead = @ends.lead_at(waypoint) else panic("a waypoint is within the horizons")
  middle = way.cells.find_min_by(cell => ((@ends.lead_at(cell) else F64.infinity()) - lead).abs())
    else panic("a route has cells")
  @retime_from_end(@ends.outward, way.cells[..middle + 1])
    + @retime_from_end(@ends.inward, way.cells[middle..].reversed())
    - @ends.crossings.at(way.cells[middle])
}

// The cells lead away from the source of the times. A narrow one has to be crossed from side to
// side.
fn Search.retime_from_end(self, times: Times, cells: [Cell]) -> F64 {
  var total = 0.0
  for i in 1..cells.size {
    swept = F64(times.at(cells[i])) - times.at(cells[i - 1])
    total += if @terrain.is_narrow(cells[i]) { F64(@ends.crossings.at(cells[i])) } else { swept }
  }

  total
}
