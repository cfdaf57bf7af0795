# Notes

## Open questions
- The spec doesn't say what to do with the rest of a course when one control can't be reached. Each
  leg is planned by itself, so the other legs still get their routes, but the course gets no total.

## Rules that must always hold
1. The times are exactly those of a plain version that makes the same sweeps one cell at a time.
2. A route never crosses impassable ground, and never slips between two impassable cells that touch
   at a corner.
3. A route runs without a gap from its leg's first control to its second.
4. A control is reported as unreachable when there's no way to it, and only then, however winding
   the way is.
5. Marsh, thicket and steep ground slow a runner, equally in every direction.
6. A mistake in a map or a course is reported with its line, and is never guessed at.
