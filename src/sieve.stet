// Picks out the few cells of a leg that need a closer look, with vector instructions.
part of second_route

// Returns every cell whose total is at most `good`, and some others. Of those whose total is at
// most `most`, it has every one that isn't a wider bend, or is the best of the path around it. But
// it leaves out all those where the best route turns on its heel.
simd fn sift(terrain: Terrain, ends: Ends, good: F64, most: F64) -> List<Cell> {
  rounding = F32(1e-6 * (most + ends.crossings.slowest))  // No total that matters is off by more.
  (good_total, most_total) = (F32(good) + rounding, F32(most) + rounding)
  var found = List<Cell>(), patch = Patch {}, outward_edges = Edges {}, inward_edges = Edges {}
  for place in ends.outward.places {
    if ends.inward.slot_of(place) == 0 { continue }

    patch.load(ends, place)
    var are_near = [u16(0); lanes], are_good = [u16(0); lanes]
    for i in 0..lanes {
      (_, total) = patch.beside(i, 0, 0)
      are_near[i] = masks.bitmask_x16(k => total[k] <= most_total)
      are_good[i] = masks.bitmask_x16(k => total[k] <= good_total)
    }

    if are_near == [0; lanes] { continue }

    (outward, inward) = (ends.outward.block(place), ends.inward.block(place))
    outward_edges.load(ends.outward, place)
    inward_edges.load(ends.inward, place)

    // A path's best cell can only seem to be a bend if there's other ground beside it.
    are_unsure = if is_even(ends.crossings.block(place)) { [u16(0); lanes] } else { are_near }
    for i in 0..lanes {
      are_turns = turn_back(outward_edges.neighbors(outward, i), inward_edges.neighbors(inward, i))
      are_wanted = are_good[i] | (are_near[i] & ~patch.obvious_bends(i, rounding))
      var left = u64((are_wanted | are_unsure[i]) & ~are_turns)
      while left != 0 {
        lane = masks.first_set_bit(left)
        cell = place.cell(i, lane)
        if ((are_wanted >> lane) & 1) == 1 or is_path(terrain, cell) { found.push(cell) }
        left = masks.clear_first_set_bit(left)
      }
    }
  }

  found
}

// Whether all of a block's passable cells take the same time to cross.
inline fn is_even(crossings: [Vector]) -> Bool {
  var least = [F32.infinity(); lanes], most = [F32(0); lanes]
  for times in crossings {
    least = vector_of(k => lesser(times[k], least[k]))
    most =
      vector_of(k => if times[k] < F32.infinity() { greater(times[k], most[k]) } else { most[k] })
  }

  least.min() == most.max()
}

// The lanes in which one side's neighbor is the earliest from both ends.
inline fn turn_back(outward: [Vector; 4], inward: [Vector; 4]) -> u16 {
  (first_out, first_in) = (earliest(outward), earliest(inward))
  var found: u16 = 0
  for side in 0..4 {
    found |= masks.bitmask_x16(
      k => (outward[side][k] == first_out[k]) & (inward[side][k] == first_in[k])
    )
  }

  found
}

inline fn earliest(sides: [Vector; 4]) -> Vector {
  vector_of(k => lesser(lesser(sides[0][k], sides[1][k]), lesser(sides[2][k], sides[3][k])))
}

// A block's leads and totals, with a border for its cells' neighbors. A total is infinite in that
// border, and beyond a horizon.
type Patch {
  leads: [[F32; lanes + 2]; lanes + 4] = [[0.0; lanes + 2]; lanes + 4],
  totals: [[F32; lanes + 2]; lanes + 4] = [[F32.infinity(); lanes + 2]; lanes + 4],
}

inline fn Patch.load(edit self, ends: Ends, place: Place) {
  (outward, inward) = (ends.outward.block(place), ends.inward.block(place))
  crossings = ends.crossings.block(place)
  for i in 0..lanes {
    @leads[i + 2][1..lanes + 1].copy_from(vector_of(k => outward[i][k] - inward[i][k]))
    @totals[i + 2][1..lanes + 1].copy_from(vector_of(k => {
      is_known = (outward[i][k] < ends.outward.horizon) & (inward[i][k] < ends.inward.horizon)
      if is_known { outward[i][k] + inward[i][k] - crossings[i][k] } else { F32.infinity() }
    }))
  }
}

// The leads and totals of the cells that are this far from those on diagonal i.
inline fn Patch.beside(self, i: Int, east: Int, south: Int) -> (Vector, Vector) {
  diagonal = i + 2 + east + south
  (vector_of(k => @leads[diagonal][k + 1 + east]), vector_of(k => @totals[diagonal][k + 1 + east]))
}

// The lanes of diagonal i whose cut passes between a neighbor at a side and one at a corner, both
// of them better by over `rounding`. One of those is on the cut, so the cell is a wider bend.
inline fn Patch.obvious_bends(self, i: Int, rounding: F32) -> u16 {
  (lead, total) = @beside(i, 0, 0)
  var found: u16 = 0
  for (east, south) in [(-1, -1), (1, -1), (-1, 1), (1, 1)] {
    (corner_lead, corner_total) = @beside(i, east, south)
    for (side_lead, side_total) in [@beside(i, east, 0), @beside(i, 0, south)] {
      found |= masks.bitmask_x16(k => {
        (greater(side_total[k], corner_total[k]) < total[k] - rounding)
          & (lesser(side_lead[k], corner_lead[k]) < lead[k])
          & (lead[k] < greater(side_lead[k], corner_lead[k]))
      })
    }
  }

  found
}
