# Notes

## Open questions
- The spec doesn't say what to do with the rest of a course when one control can't be reached. Each
  leg is planned by itself, so the other legs still get their routes, but the course gets no total.
- Should a leg take the same time both ways? It pays for its last cell and not its first, so on
  `==*` with 30 m cells it takes 0:45 eastward and 0:15 westward. On the sample's 4 m cells the gap
  is at most 2 s. Charging half of each would close most of it, but a leg's time would no longer be
  the sweeps' arrival time.
- Is it all right that narrow paths are slower on the slant? An 849 m path through thicket takes
  3:32 due east, and 5:00 as a staircase of cells to the southeast. The sweeps only use a cell's
  four sides. Using its corners too would help, and would mean new sweeps and proofs.
- Should a map have to give its size, or say that it's level? One that's cut short just before its
  elevations is read as a level map, with no warning: the sample's course then takes 56:30 and not
  72:16. A line that said so would catch that, but old maps would need it added.

## Rules that must always hold
1. The times are exactly those of a plain version that makes the same sweeps one cell at a time.
2. A route never crosses impassable ground, and never slips between two impassable cells that touch
   at a corner.
3. A route runs without a gap from its leg's first control to its second.
4. A control is reported as unreachable when there's no way to it, and only then, however winding
   the way is.
5. Marsh, thicket and steep ground slow a runner, equally in every direction.
6. A mistake in a map or a course is reported with its line, and is never guessed at.
7. Where the sweeps stop short of the whole map, every route, time and next best route is what it
   would have been if they hadn't.
8. A next best route's loss is how much longer it takes than the fastest, to within the sweeps' own
   error, and is at most 20%.
9. A `sample` that reports a failure leaves the folder's files as it found them.
10. A leg with just two ways gets its next best route whenever that counts as a choice, wherever it
    lies along the leg, and never otherwise.

## Other rules
- A control on water or a cliff isn't a mistake in the course. Both of its legs are unreachable.
- Two controls in a row may share a cell. That leg takes no time.
- A slope is measured only toward passable neighbors, so the foot of a cliff counts as level.
- A choice is the best route through some cell that's over a tenth of the fastest route's length,
  and over two cells, from the fastest route. It never doubles back, isn't just a wider bend, and
  loses at most 20%. The whole leg is searched, and the choice that loses least is the next best.
- A route is just a wider bend if a better one passes that cell at the same stage of the leg, and a
  runner could get across to it while staying within that same distance of the cell.
- Level ground of one kind, with nothing in the way, has no choice in any direction.
- Lengths are measured on the level. The total is rounded once, so it may differ from the sum of the
  rounded legs.
- A leg that can't be run is drawn as a dashed purple line. Contours are 5 m apart.
- `plan` replaces an old picture, but never its own map or course. `sample` replaces nothing, and
  makes maps up to 10,000 cells wide. Its controls may be cut off, as on an island.
