# Notes

## Rules that must always hold
1. The times are exactly those of a plain version that makes the same sweeps one cell at a time,
   with or without closures.
2. A route never crosses impassable ground, and never slips between two impassable cells that touch
   at a corner. Closed cells count as impassable, here and below, except in measuring a slope.
3. A route runs without a gap from its leg's first control to its second.
4. A control is reported as unreachable when there's no way to it, and only then, however winding
   the way is.
5. Marsh, thicket and steep ground slow a runner, equally in every direction.
6. A mistake in a map or a course is reported with its line, and is never guessed at.
7. Where the sweeps stop short of the whole map, every route, time and next best route is what it
   would have been if they hadn't.
8. A next best route's loss is how much longer it takes than the fastest, to within the sweeps' own
   error, and is at most 20%.
9. A `sample` that reports a failure leaves the folder's files as it found them.
10. A leg with just two ways gets its next best route whenever that counts as a choice, wherever it
    lies along the leg, and never otherwise.
11. No route enters a closed area or crosses a barrier, at any slant, except through a passage. Nor
    does one seem to in the picture.
12. Closing ground never makes a leg quicker, apart from rounding. An open cell takes as long to
    cross as it would with no closures.
13. A passage always wins, whatever the order of the lines, but never opens water or a cliff.
14. On a course with no closures, the rules for closures change nothing in the report or the
    picture.
15. A route's list of points runs from its leg's first control to its second, and no cell of the
    route is more than two cells' widths from its line. Rules 2 and 11 hold for that line too.
16. `--points` changes nothing in the table, the notes, the picture or the exit code.
17. On level ground of one kind, beside a straight path, the slower of straight and by the path is
    the next best whenever it's far enough away and loses little enough, provided that the way by
    the path keeps to it for a fifth of the leg.
18. An equally long way through streets is a choice whenever it's far enough from the fastest route,
    however many blocks there are.
19. Level ground of one kind has no choice in any direction, and nor does a swerve round a lone
    boulder.
20. A passage shows as a gap in a barrier or an outline only where a runner can get through that
    line.
21. Each of a control's numbers can be read, however often it's visited. Controls that share a cell
    get one label, with their numbers in order, and no label is cut off or covers another.

## Other rules
- When a control can't be reached, the other legs are still planned, and the course gets no total.
- A control on water, a cliff or closed ground isn't a mistake in the course. Both of its legs are
  unreachable.
- A closure whose points are all the same covers that one cell. A closure's word is in lower case.
- The even-odd rule applies to each area alone, so ground where two areas overlap is closed.
- A saving is rounded before it's compared with 0:05, so one of 4.5 s gets its note.
- Two controls in a row may share a cell. That leg takes no time.
- A slope is measured only toward neighbors that aren't water or a cliff, so the foot of a cliff
  counts as level.
- A choice has some cell that's over a tenth of the fastest route's length, and over two cells, from
  the fastest route. Apart from going straight, it's the best route through one of its cells. It
  never doubles back, isn't just a wider bend, and loses at most 20%. The whole leg is searched, and
  the choice that loses least is the next best.
- A route is just a wider bend if a better one passes that cell at the same stage of the leg, and a
  runner could get across to it while staying within that same distance of the cell.
- The best route that uses a path is no wider bend, on any ground, if it keeps to that path for a
  tenth of the straight distance and one cell more. It's still a bend if the path leads to a better
  cell, or to the fastest route, within twice that same distance. A street one cell wide isn't a
  path.
- If the fastest route keeps to a path like that, the straight line is a way too, so long as it
  doesn't, and all its other cells take the same time. A control may be on the path, or across it.
- A street is one cell wide, or no wider than that distance and between walls half as thick. Where
  it's wider than a cell, a way that's up to 4% longer than the fastest counts as equally long.
- Where two ways tie to within the cell in which they meet, either may be drawn as the fastest. If
  that's the slower one, the other is said to lose nothing.
- Lengths are measured on the level. The total is rounded once, so it may differ from the sum of the
  rounded legs.
- A leg that can't be run is drawn as a dashed purple line. Contours are 5 m apart.
- A barrier or an outline is drawn 5 pixels wide, and a gate's gap at least 6. In cells under 7
  pixels wide, a line is thinner beside a route, a passage or another line's gate, down to its own
  cells. A gap is narrower where it would reach ground that its gate doesn't lead to.
- A runner gets through a line by reopened cells that have passable ground on both sides of it. So a
  passage makes no gap if water, a cliff or closed ground is right behind it, or if it only runs
  along an outline. A line that's reopened from end to end isn't drawn.
- A label goes on its control's open side, or else as near as there's room, and is drawn over the
  circles if they leave none within about 100 pixels. One that's too wide is broken after a slash.
  One that has no room within 600 pixels goes under the picture, which grows to hold it.
- The start and the finish have no numbers, even if they share a cell with a control.
- A barrier's cells are hatched too, since they're closed.
- In a list of points, a cell's distance is to the nearest place on a piece, which may be its end.
- A piece that's split to keep off impassable ground is split like any other, at the farthest cell.
  It may touch an impassable cell's corner, as a route may, and may cross slow ground.
- Where a route goes exactly through a corner, one of the two cells beside it counts as the route's,
  and may be listed.
- `plan` replaces an old picture, but never its own map or course. `sample` replaces nothing, and
  makes maps up to 10,000 cells wide. Its controls may be cut off, as on an island.
