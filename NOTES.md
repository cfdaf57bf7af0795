# Notes

## Rules that must always hold
1. The times are exactly those of a plain version that makes the same sweeps one cell at a time.
2. A route never crosses impassable ground, and never slips between two impassable cells that touch
   at a corner.
3. A route runs without a gap from its leg's first control to its second.
4. A control is reported as unreachable when there's no way to it, and only then, however winding
   the way is.
5. Marsh, thicket and steep ground slow a runner, equally in every direction.
6. A mistake in a map or a course is reported with its line, and is never guessed at.
7. Where the sweeps stop short of the whole map, every route, time and next best route is what it
   would have been if they hadn't.
8. A next best route's loss is how much longer it takes than the fastest, to within the sweeps' own
   error, and is at most 20%.
9. A `sample` that reports a failure leaves the folder's files as it found them.
10. A leg with just two ways gets its next best route whenever that counts as a choice, wherever it
    lies along the leg, and never otherwise.

## Other rules
- When a control can't be reached, the other legs are still planned, and the course gets no total.
- A control on water or a cliff isn't a mistake in the course. Both of its legs are unreachable.
- Two controls in a row may share a cell. That leg takes no time.
- A slope is measured only toward passable neighbors, so the foot of a cliff counts as level.
- A choice is the best route through some cell that's over a tenth of the fastest route's length,
  and over two cells, from the fastest route. It never doubles back, isn't just a wider bend, and
  loses at most 20%. The whole leg is searched, and the choice that loses least is the next best.
- A route is just a wider bend if a better one passes that cell at the same stage of the leg, and a
  runner could get across to it while staying within that same distance of the cell.
- Where two ways tie to within the cell in which they meet, either may be drawn as the fastest. If
  that's the slower one, the other is said to lose nothing.
- Level ground of one kind, with nothing in the way, has no choice in any direction.
- Lengths are measured on the level. The total is rounded once, so it may differ from the sum of the
  rounded legs.
- A leg that can't be run is drawn as a dashed purple line. Contours are 5 m apart.
- `plan` replaces an old picture, but never its own map or course. `sample` replaces nothing, and
  makes maps up to 10,000 cells wide. Its controls may be cut off, as on an island.
