# Notes

## Open questions
- The spec doesn't say what to do with the rest of a course when one control can't be reached. Each
  leg is planned by itself, so the other legs still get their routes, but the course gets no total.

## Rules that must always hold
1. The times are exactly those of a plain version that makes the same sweeps one cell at a time.
2. A route never crosses impassable ground, and never slips between two impassable cells that touch
   at a corner.
3. A route runs without a gap from its leg's first control to its second.
4. A control is reported as unreachable when there's no way to it, and only then, however winding
   the way is.
5. Marsh, thicket and steep ground slow a runner, equally in every direction.
6. A mistake in a map or a course is reported with its line, and is never guessed at.
7. Where the sweeps stop short of the whole map, every route, time and next best route is what it
   would have been if they hadn't.

## Other rules
- A control on water or a cliff isn't a mistake in the course. Both of its legs are unreachable.
- Two controls in a row may share a cell. That leg takes no time.
- A slope is measured only toward passable neighbors, so the foot of a cliff counts as level.
- A next best route has to pass a point that's over a tenth of the fastest route's length, and over
  two cells, away from it, and never doubles back. It's looked for at five points along the leg, so
  a choice that lies wholly in the first or last fifth is missed.
- Lengths are measured on the level. The total is rounded once, so it may differ from the sum of the
  rounded legs.
- A leg that can't be run is drawn as a dashed purple line. Contours are 5 m apart.
- `plan` replaces an old picture, but never its own map or course. `sample` replaces nothing, and
  makes maps up to 10,000 cells wide. Its controls may be cut off, as on an island.
