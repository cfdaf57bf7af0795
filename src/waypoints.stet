// Lists the cells that a next best route might be traced through.
part of second_route

// A cell, the loss of the best route through it, and whether it's well away from the fastest route.
data Waypoint { cell: Cell, loss: F64, is_far: Bool }

// The cells that lose no more than is allowed, best first. Each is over `spacing` from the fastest
// route, or else on an open path, which may lead that far away.
fn Search.waypoints(self) -> List<Waypoint> {
  first = @ends.lead_at(@ends.from) else fail HorizonTooNear {}
  last = @ends.lead_at(@ends.to) else fail HorizonTooNear {}

  // The fastest route crosses every cut, so no cut's best total is more than this.
  fastest_total =
    @fastest.cells.map(cell => @ends.time_through(cell)).max() else panic("a route has cells")
  most = fastest_total + @max_loss
  if most > @ends.sure_total(max(-first, last)) { fail HorizonTooNear {} }

  cells = sift(@terrain, @ends, fastest_total, most)
  leads = @fastest.cells.filter_map(cell => @ends.lead_at(cell))
  var stages = Stages(leads.filter(lead => first <= lead <= last))
  for cell in @fastest.cells + cells.filter(cell => @ends.total_through(cell) < fastest_total) {
    stages.add(@ends, cell)
  }

  var found = List<Waypoint>(), known = Clearance { cell: @ends.from, distance: 0.0 }
  for cell in cells {
    lead = @ends.lead_at(cell) else continue
    if lead < first or lead >= last { continue }

    is_far = not passes_within(@fastest, cell, @spacing, edit known)
    if not is_far and not is_open_path(@terrain, cell) { continue }

    loss = @ends.time_through(cell) - stages.best_total(lead)
    if loss <= @max_loss { found.push(Waypoint { cell, loss, is_far }) }
  }

  found.sort_by(waypoint => (waypoint.loss, waypoint.cell.y, waypoint.cell.x))
  found
}
