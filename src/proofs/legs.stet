// A leg's time and its fastest route don't depend on where its sweeps stopped.
part of legs

proof fn horizon_changes_no_leg(
  terrain: Terrain,
  solver: Solver,
  leg: Leg,
  times: Times,
  to: Cell,
) {
  about is_timed_by(terrain, leg, times, to), solver.has_solved(times)

  require are_true_times(terrain, solver, times), is_timed_by(terrain, leg, times, to)

  claim has_plain_time(terrain, leg, times.source, to)
  claim has_whole_map_route(terrain, solver, leg, times.source, to)

  if leg is :runnable(choices) {
    prove terrain.ground.has(to)
    sweep.matches_the_plain_version(solver, times, to)
    if solver.arrival_times(times.source) returns whole {
      is_part_of_the_whole(terrain, solver, times, whole)
      prove is_open(terrain, to) and whole.known_at(to.x, to.y).is_finite()
      if route.trace_route(terrain, whole, times.source, to) returns traced {
        route.horizon_changes_no_route(terrain, times, whole, choices.fastest, traced, to)
      }
    }
  }
}

proof fn is_part_of_the_whole(terrain: Terrain, solver: Solver, near: Times, whole: Times) {
  require are_true_times(terrain, solver, near), solver.has_solved(whole)
  require whole.source == near.source, whole.horizon == F32.infinity()
  claim route.is_part_of(terrain, near, whole)

  model = Model { ground: solver.ground, source: near.source }
  prove every cell: Cell {
    if terrain.ground.has(cell) {
      sweep_model.agree(near.time_at(cell.x, cell.y), whole.time_at(cell.x, cell.y), near.horizon)
    }
  } by {
    sweep_model.has_one_ending(
      model,
      cell.x,
      cell.y,
      near.time_at(cell.x, cell.y),
      whole.time_at(cell.x, cell.y),
      near.horizon,
    )
  }
}
