// Picks out the few cells of a leg that need a closer look, with vector instructions.
part of second_route

// Each list may have some cells that it needn't. But neither has one where the best route turns on
// its heel.
data Sifted {
  // Every cell whose total is good, or is allowed and no wider bend.
  any_ground: List<Cell> = [],

  // Every cell of path whose total is allowed, and the best of the path around it.
  paths: List<Cell> = [],
}

// A total is good if it's at most `good`, and allowed if it's at most `most`.
simd fn sift(terrain: Terrain, ends: Ends, good: F64, most: F64) -> Sifted {
  rounding = F32(1e-6 * (most + ends.crossings.slowest))  // No total that matters is off by more.
  (good_total, most_total) = (F32(good) + rounding, F32(most) + rounding)
  var found = Sifted {}, patch = Patch {}, outward_edges = Edges {}, inward_edges = Edges {}
  for place in ends.outward.places {
    if ends.inward.slot_of(place) == 0 { continue }

    patch.load(ends, place)
    var are_allowed = [u16(0); lanes], are_good = [u16(0); lanes]
    for i in 0..lanes {
      (_, total) = patch.beside(i, 0, 0)
      are_allowed[i] = masks.bitmask_x16(k => total[k] <= most_total)
      are_good[i] = masks.bitmask_x16(k => total[k] <= good_total)
    }

    if are_allowed == [0; lanes] { continue }

    (outward, inward) = (ends.outward.block(place), ends.inward.block(place))
    outward_edges.load(ends.outward, place)
    inward_edges.load(ends.inward, place)
    is_mixed = not is_even(ends.crossings.block(place))
    for i in 0..lanes {
      are_turns = turn_back(outward_edges.neighbors(outward, i), inward_edges.neighbors(inward, i))
      are_wanted = are_good[i] | (are_allowed[i] & ~patch.obvious_bends(i, rounding))
      for_each_cell(place, i, are_wanted & ~are_turns, cell => found.any_ground.push(cell))

      // Beside other ground, a bend may still be its path's best cell. On even ground it can't be,
      // since the better cells beside it are path too.
      may_be_best = if is_mixed { are_allowed[i] } else { are_wanted }
      for_each_cell(place, i, may_be_best & ~are_turns, cell => {
        if is_path(terrain, cell) { found.paths.push(cell) }
      })
    }
  }

  found
}

// Visits the cells in some lanes of a block's diagonal i.
inline fn for_each_cell(place: Place, i: Int, chosen: u16, visit: fn(Cell)) {
  var left = u64(chosen)
  while left != 0 {
    visit(place.cell(i, masks.first_set_bit(left)))
    left = masks.clear_first_set_bit(left)
  }
}

// Whether all of a block's passable cells take the same time to cross.
inline fn is_even(crossings: [Vector]) -> Bool {
  var least = [F32.infinity(); lanes], most = [F32(0); lanes]
  for times in crossings {
    least = vector_of(k => lesser(times[k], least[k]))
    most =
      vector_of(k => if times[k] < F32.infinity() { greater(times[k], most[k]) } else { most[k] })
  }

  least.min() == most.max()
}

// The lanes in which one side's neighbor is the earliest from both ends.
inline fn turn_back(outward: [Vector; 4], inward: [Vector; 4]) -> u16 {
  (first_out, first_in) = (earliest(outward), earliest(inward))
  var found: u16 = 0
  for side in 0..4 {
    found |= masks.bitmask_x16(
      k => (outward[side][k] == first_out[k]) & (inward[side][k] == first_in[k])
    )
  }

  found
}

inline fn earliest(sides: [Vector; 4]) -> Vector {
  vector_of(k => lesser(lesser(sides[0][k], sides[1][k]), lesser(sides[2][k], sides[3][k])))
}

// A block's leads and totals, with a border for its cells' neighbors. A total is infinite in that
// border, and beyond a horizon.
type Patch {
  leads: [[F32; lanes + 2]; lanes + 4] = [[0.0; lanes + 2]; lanes + 4],
  totals: [[F32; lanes + 2]; lanes + 4] = [[F32.infinity(); lanes + 2]; lanes + 4],
}

inline fn Patch.load(edit self, ends: Ends, place: Place) {
  (outward, inward) = (ends.outward.block(place), ends.inward.block(place))
  crossings = ends.crossings.block(place)
  for i in 0..lanes {
    @leads[i + 2][1..lanes + 1].copy_from(vector_of(k => outward[i][k] - inward[i][k]))
    @totals[i + 2][1..lanes + 1].copy_from(vector_of(k => {
      is_known = (outward[i][k] < ends.outward.horizon) & (inward[i][k] < ends.inward.horizon)
      if is_known { outward[i][k] + inward[i][k] - crossings[i][k] } else { F32.infinity() }
    }))
  }
}

// The leads and totals of the cells that are this far from those on diagonal i.
inline fn Patch.beside(self, i: Int, east: Int, south: Int) -> (Vector, Vector) {
  diagonal = i + 2 + east + south
  (vector_of(k => @leads[diagonal][k + 1 + east]), vector_of(k => @totals[diagonal][k + 1 + east]))
}

// The lanes of diagonal i whose cut passes between a neighbor at a side and one at a corner, both
// of them better by over `rounding`. One of those is on the cut, so the cell is a wider bend.
inline fn Patch.obvious_bends(self, i: Int, rounding: F32) -> u16 {
  (lead, total) = @beside(i, 0, 0)
  var found: u16 = 0
  for (east, south) in [(-1, -1), (1, -1), (-1, 1), (1, 1)] {
    (corner_lead, corner_total) = @beside(i, east, south)
    for (side_lead, side_total) in [@beside(i, east, 0), @beside(i, 0, south)] {
      found |= masks.bitmask_x16(k => {
        (greater(side_total[k], corner_total[k]) < total[k] - rounding)
          & (lesser(side_lead[k], corner_lead[k]) < lead[k])
          & (lead[k] < greater(side_lead[k], corner_lead[k]))
      })
    }
  }

  found
}
