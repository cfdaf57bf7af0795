// Lists the cells that a next best route might be traced through.
part of second_route

// A cell, and the loss of the best route through it.
data Waypoint { cell: Cell, loss: F64 }

// Each list has only cells that lose no more than is allowed, best first. A cell may be in both.
data Waypoints {
  far: List<Waypoint>,       // over a spacing from the fastest route
  on_paths: List<Waypoint>,  // on an open path, which may lead that far away
}

fn Search.waypoints(self) -> Waypoints {
  first = @ends.lead_at(@ends.from) else fail HorizonTooNear {}
  last = @ends.lead_at(@ends.to) else fail HorizonTooNear {}

  // The fastest route crosses every cut, so no cut's best total is more than this.
  fastest_total =
    @fastest.cells.map(cell => @ends.runner_total(cell)).max() else panic("a route has cells")
  most = fastest_total + @max_loss
  if most > @ends.sure_total(max(-first, last)) { fail HorizonTooNear {} }

  sifted = sift(@terrain, @ends, fastest_total, most)
  leads = @fastest.cells.filter_map(cell => @ends.lead_at(cell))
  var stages = Stages(leads.filter(lead => first <= lead <= last))
  quicker = sifted.any_ground.filter(cell => @ends.swept_total(cell) < fastest_total)
  for cell in @fastest.cells + quicker { stages.add(@ends, cell) }

  var known = Clearance { cell: @ends.from, distance: 0.0 }
  far = sifted.any_ground.filter(cell => not passes_within(@fastest, cell, @spacing, edit known))
  on_paths = sifted.paths.filter(cell => @may_be_best_on_path(cell))
  Waypoints { far: @ranked(stages, far), on_paths: @ranked(stages, on_paths) }
}

// Those of the cells that are in some stage and lose no more than is allowed, best first.
fn Search.ranked(self, stages: Stages, cells: [Cell]) -> List<Waypoint> {
  var found = List<Waypoint>()
  for cell in cells {
    lead = @ends.lead_at(cell) else continue
    best_total = stages.best_total(lead) else continue
    loss = @ends.runner_total(cell) - best_total
    if loss <= @max_loss { found.push(Waypoint { cell, loss }) }
  }

  found.sort_by(waypoint => (waypoint.loss, waypoint.cell.y, waypoint.cell.x))
  found
}
