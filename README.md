# legs

Finds the fastest route and the likely time for each leg of an orienteering course, and says whether
the leg offers a real choice of routes.

    stet build -o tmp/legs
    tmp/legs sample tmp/demo.map tmp/demo.course    # makes up a map of 708 × 708 cells and 12 legs
    tmp/legs plan tmp/demo.map tmp/demo.course      # prints the legs, and draws routes.png
    tmp/legs check tmp/demo.map tmp/demo.course     # compares the vector sweeps with plain ones

`plan` takes about 0.3 s for that map on four cores, and its report begins:

    leg    straight    route   time  next best
    S-1       819 m   1235 m   9:31  none
    1-2       683 m   1234 m   8:38  +1:35 (18%)

Times are minutes and seconds. "Next best" is what a runner loses on the best route that's really
different, if one is found within 20% of the fastest. In the picture, the fastest routes are red,
the next best are dashed blue, and the course is purple. `-o FILE` saves it under another name.
`sample` takes `--seed N` and `--size N`.

The exit code is 1 if a control can't be reached or `check` finds a difference, and 2 if a file or
an argument can't be used.

## Maps and courses
Both are text, with north at the top. A semicolon begins a comment.

    cell 30        ; each cell's width, from 0.1 to 1000 meters
    ground
    ..,,*..
    .~~~#..
    =======
    elevations     ; from -10000 to 10000 meters. Leave this part out for a level map.
    0 0 0 0 2 5 9
    0 0 0 0 2 4 6
    0 0 0 0 1 2 3

A course has a line for each control, from the start to the finish, with its column and row. The
northwest cell is `0 0`.

    0 0
    6 0
    3 2

| Ground | `=` path | `_` field | `.` forest | `,` marsh | `*` thicket | `~` water | `#` cliff |
|-|-|-|-|-|-|-|-|
| Meters a second | 4 | 3.5 | 3 | 1.5 | 0.8 | impassable | impassable |

Ground that rises s meters in each meter takes 1 + 2s + 8s² times as long, in any direction.

## How it works
Arrival times solve the eikonal equation by fast sweeping. A round is four sweeps, and rounds go on
until one changes nothing. The map is stored along its diagonals, and each diagonal is updated 16
cells at a time (src/sweep.stet). The method is first-order, so times run a little long: on the
sample map by 1 to 6% against cells a fifth as wide, and most where a route follows a narrow path.

## What's proved, and what's tested
**Proved:** the cells of each route that's planned, fastest or next best, lead from the leg's first
control to its second. None of them is water, a cliff or off the map, and each shares a whole side
with the one before, so a route never jumps a gap or slips through a corner. A leg is left
without a route only if one of its controls is on impassable ground or the sweeps found no time for
it. That they find one whenever there's a way is only tested.

**Checked as it runs:** tracing never gets stuck. The program would stop with an error if it did.

**Only tested:**
- The times match those of a plain version (src/plain_sweep.stet) to the last bit, on generated maps
  and on the whole sample map with real vector instructions.
- A control is called unreachable exactly when a flood fill can't get to it.
- The line that's drawn stays in the route's cells, and running it takes about the reported time.
- The speeds, their being the same in every direction, the search for a next best route, reading
  the files, the report and the picture.
