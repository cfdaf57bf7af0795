# Notes

## Rules that must always hold
1. The times are exactly those of a plain version that makes the same sweeps one cell at a time,
   with or without closures.
2. A route never crosses water, a cliff or a closed cell, and never slips between two of those that
   touch at a corner. So it only enters an area or crosses a barrier by a passage, at any slant. Nor
   does it seem to in the picture.
3. A route runs without a gap from its leg's first control to its second.
4. So does the line through a route's list of points. It keeps to rule 2, and no cell of the route
   is more than two cells' widths from it.
5. A control is reported as unreachable when there's no way to it, and only then, however winding
   the way is.
6. Marsh, thicket and steep ground slow a runner, equally in every direction.
7. Where the sweeps stop short of the whole map, every route, time and next best route is what it
   would have been if they hadn't.
8. A next best route's loss is how much longer it takes than the fastest, to within the sweeps' own
   error, and is at most 20%.
9. Level ground of one kind has no choice in any direction, and nor does a swerve round a lone
   boulder. But these ways are found whenever they count as a choice, and never otherwise:
   - the slower of a leg's only two ways, wherever it lies along the leg
   - an equally long way through streets, however many blocks there are
   - the slower of straight and by the path, on level ground of one kind beside a straight path,
     provided that the way by the path keeps to it for a fifth of the leg
10. Closing ground never makes a leg quicker, apart from rounding. An open cell takes as long to
    cross as it would with no closures.
11. A passage always wins, whatever the order of the lines, but never opens water or a cliff. It
    shows as a gap in a barrier or an outline only where a runner can get through that line.
12. Each of a control's numbers can be read, however often it's visited. Controls that share a cell
    get one label, with their numbers in order, and no label is cut off or covers another.
13. A mistake in a map or a course is reported with its line, and is never guessed at.
14. A `sample` that reports a failure leaves the folder's files as it found them.

## Other rules
These are the ones that neither SPEC.md nor README.md gives.

### Legs and the report
- A control on water, a cliff or closed ground isn't a mistake in the course. Both of its legs are
  unreachable.
- Two controls in a row may share a cell. That leg takes no time.
- A slope is measured only toward neighbors that aren't water or a cliff, so the foot of a cliff
  counts as level.
- Lengths are measured on the level. The total is rounded once, so it may differ from the sum of the
  rounded legs.
- A sample is up to 10,000 cells wide. Its controls may be cut off, as on an island.

### Closures
- A closure's word is in lower case. One whose points are all the same covers that one cell.
- The even-odd rule applies to each area alone, so ground where two areas overlap is closed.
- A saving is rounded before it's compared with 0:05, so one of 4.5 s gets its note.

### Choices
Here the *spacing* is how far a choice has to get from the fastest route: a tenth of that route's
length, and at least two cells.
- A route through a cell is just a wider bend if a better one passes that cell at the same stage of
  the leg, and a runner could get across to it while staying within the spacing of the cell.
- The best route that uses a path is no wider bend, on any ground, if it keeps to that path for a
  tenth of the straight distance and one cell more. It's still a bend if the path leads to a better
  cell, or to the fastest route, within twice the spacing. A street one cell wide isn't a path.
- If the fastest route keeps to a path like that, the straight line is a way too, so long as it
  doesn't, and all its other cells take the same time. A control may be on the path, or across it.
- A street is one cell wide, or no wider than the spacing and between walls half as thick.
- Where two ways tie to within the cell in which they meet, either may be drawn as the fastest. If
  that's the slower one, the other is said to lose nothing.

### Lists of points
- A cell's distance is to the nearest place on a piece, which may be its end.
- A piece that's split to keep off impassable ground is split like any other, at the farthest cell.
  It may touch an impassable cell's corner, as a route may.
- Where a route goes exactly through a corner, one of the two cells beside it counts as the route's,
  and may be listed.

### The picture
- A leg that can't be run is drawn as a dashed purple line. Contours are 5 m apart.
- A barrier or an outline is drawn 5 pixels wide, and a gate's gap at least 6. In cells under 7
  pixels wide, a line is thinner beside a route, a passage or another line's gate, down to its own
  cells. A gap is narrower where it would reach ground that its gate doesn't lead to.
- A barrier's cells are hatched, as an area's are.
- A runner gets through a line by reopened cells that have passable ground on both sides of it. So a
  passage makes no gap if water, a cliff or closed ground is right behind it, or if it only runs
  along an outline. A line that's reopened from end to end isn't drawn.
- A label goes on its control's open side, or else as near as there's room, and is drawn over the
  circles if they leave none within about 100 pixels. One that's too wide is broken after a slash.
  One that has no room within 600 pixels goes under the picture, which grows to hold it.
- The start and the finish have no numbers, even if they share a cell with a control.
