# Orienteering Leg Planner

This command, `legs`, is for someone who sets orienteering courses. It reads a map and a list of
controls, and finds the fastest route and the likely time for each leg. It also says whether the leg
offers a real choice of routes, so that you know before anyone hangs a flag.

Some of what it does is proved for every map and course. The times exactly match those of a simple,
slow version of the same calculation, and no route crosses water, a cliff or closed ground. That the
times are close to the true ones, and which choices it finds, are only tested.
[The last section](#whats-proved-and-whats-tested) has the full list.

## Plan a small course
Run the examples in order, from the project's top folder. First build the program:

```sh
stet build -o tmp/legs
```

A map is a text file with one symbol for each square cell of ground, and north at the top. This one
has cells that are 10 m wide. It shows a lake (`~`) with a path (`=`) round it, and one cell of
marsh (`,`) on the south shore.

```sh
cat > tmp/lake.map <<END
cell 10
ground
=================
=~~~~~~~~~~~~~~~=
=~~~~~~~~~~~~~~~=
=~~~~~~~~~~~~~~~=
=~~~~~~~~~~~~~~~=
=~~~~~~~~~~~~~~~=
========,========
END
```

A course has a line for each control, from the start to the finish, with its column and then its
row. The northwest cell is `0 0`. Save this course, and plan it:

```sh
cat > tmp/lake.course <<END
0 0
16 6
16 2
END
tmp/legs plan tmp/lake.map tmp/lake.course
```

```text
leg    straight  route  time  next best
S-1       171 m  217 m  0:55  +0:04 (8%)
1-F        40 m   40 m  0:10  none
total     211 m  257 m  1:05
```

Each line is a leg, where S is the start and F is the finish. It gives the straight distance, the
length of the fastest route, and that route's time in minutes and seconds. "Next best" is what a
runner loses on the best route that's really different, if there's one within 20% of the fastest.
So the first leg here has a choice, and the south shore costs 4 seconds. If a control can't be
reached, a note says why. The other legs are still planned, and the course gets no total.

`plan` also draws the course in routes.png. The fastest routes are red, the next best are dashed
blue, and the course is purple. Controls that share a cell get one label, such as `2/6`, and labels
move to keep clear of each other. Add `-o FILE` to save the picture under another name. An old
picture is replaced, but the map and the course never are.

## Make your own map
A map begins with the width of its cells, and its ground is drawn with these symbols:

| Ground | `=` path | `_` field | `.` forest | `,` marsh | `*` thicket | `~` water | `#` cliff |
|-|-|-|-|-|-|-|-|
| Meters a second | 4 | 3.5 | 3 | 1.5 | 0.8 | impassable | impassable |

For hills, add an elevation in meters for each cell. Ground that rises s meters in each meter takes
1 + 2s + 8s² times as long, in any direction. In a map or a course, a semicolon begins a comment,
and a mistake is reported with its line.

```sh
cat > tmp/hill.map <<END
cell 30        ; each cell's width, from 0.1 to 1000 meters
ground
..,,*..
.~~~#..
=======
elevations     ; from -10000 to 10000 meters. Leave this part out for a level map.
0 0 0 0 2 5 9
0 0 0 0 2 4 6
0 0 0 0 1 2 3
END
cat > tmp/hill.course <<END
0 0
6 0
3 2
END
tmp/legs plan tmp/hill.map tmp/hill.course
```

```text
leg    straight  route  time  next best
S-1       180 m  251 m  1:31  none
1-F       108 m  123 m  0:45  none
total     288 m  374 m  2:16
```

## Close some ground
A course can put ground out of bounds, with lines that begin `area`, `barrier` or `passage`. They
may stand anywhere among its controls, in any order. Each point is a column and a row, and means
that cell's middle. Straight lines join the points. This course closes a field, and has a fence with
one gate.

```sh
cat > tmp/farm.map <<END
cell 20
ground
.....................
.....................
......_________......
......_________......
......_________......
......_________......
......_________......
......_________......
......_________......
......_________......
.....................
.....................
.....................
END
cat > tmp/farm.course <<END
0 6
area 6 2  14 2  14 9  6 9   ; out of bounds, with three or more points
barrier 17 0  17 9          ; not to be crossed, with two or more
passage 16 4  18 4          ; a way through either, with two or more
20 6
END
tmp/legs plan tmp/farm.map tmp/farm.course
```

```text
leg    straight  route  time  next best
S-F       400 m  472 m  2:46  +0:08 (5%)
total     400 m  472 m  2:46

S-F: ignoring the closures saves 0:41
```

The note under the table shows each leg that may need a marshal, because cheating saves 0:05 or
more. If closures are all that keeps a leg from being run, its note says so, as in
`2 can't be reached from 1: closed ground blocks every way`.

Routes keep out of closed cells as they do cliffs, but a slope is still measured toward them.
- A barrier closes each cell that its line passes through, but not one that it only touches at a
  corner.
- An area closes its outline in the same way, back to its first point, and each cell whose middle is
  inside. If the outline crosses itself, the even-odd rule says what's inside.
- A passage reopens each cell that its line passes through or touches at a corner. It always wins,
  but never makes water or a cliff passable.

In the picture, closed cells are cross-hatched in purple, and barriers and outlines are thick purple
lines. A passage shows as a gap in a line only where a runner can get through that line. Before you
post a marshal, see [the limits of closures](#closures).

## List points for test running
With `--points`, `plan` ends its report with each route as a few points, for a runner to follow
straight from one to the next. Each point is a column and a row, and means the middle of one of the
route's cells. An unreachable leg has no lines.

```sh
tmp/legs plan tmp/lake.map tmp/lake.course --points
```

```text
leg    straight  route  time  next best
S-1       171 m  217 m  0:55  +0:04 (8%)
1-F        40 m   40 m  0:10  none
total     211 m  257 m  1:05

S-1 fastest: 0 0  16 0  16 6
S-1 next best: 0 0  0 6  16 6
1-F fastest: 16 6  16 2
```

## Try a large map
`sample` makes up a map of 708 × 708 cells and a course of 12 legs. It takes `--seed N` for another
map, and `--size N` for another width. It replaces nothing, and if it fails it leaves neither file.

```sh
tmp/legs sample tmp/demo.map tmp/demo.course
tmp/legs plan tmp/demo.map tmp/demo.course | head -n 3
```

```text
leg    straight    route   time  next best
S-1       819 m   1235 m   9:31  none
1-2       683 m   1234 m   8:38  +1:24 (16%)
```

`check` works out every time again by the *plain version*, which is the simple, slow one, and
compares the two.

```sh
tmp/legs check tmp/demo.map tmp/demo.course
```

```text
0 of 6,516,432 times differ from the plain version's
```

The exit code is 1 if a control can't be reached or `check` finds a difference, and 2 if a file or
an argument can't be used.

## The fine print
### Route choices
A choice is the best route through some cell that's well away from the fastest route: over a tenth
of that route's length, and over two cells. It never doubles back, isn't just a wider bend in a
better route, and loses at most 20%. The whole leg is searched, from control to control, and the
choice that loses least is reported. So where a leg has just two ways, as in streets or on a lake's
shore, it doesn't matter where they part and meet.

Two kinds of way are never just wider bends:
- **Straight, or round by the path.** On level ground of one kind, beside a straight path, the
  slower of the two is a choice if it's far enough away and loses little enough, provided that the
  way by the path keeps to it for a fifth of the leg. One that keeps to it for less may be found
  too, and so may a way by a path on any other ground.
- **Equally long streets,** however many blocks there are. Streets that are wider than a cell have
  corners to cut, so there a way may be up to 4% longer.

Level ground of one kind has no choice, and nor does a swerve round a lone boulder.

A setter may still see a choice where the report says "none":
- Any other way is taken for a wider bend if a runner could get across to a better one without going
  that far. That's so even if the better one is too near the fastest to be a choice. It can hide a
  way by a field, a slightly longer way among small blocks, or streets about as wide as their
  blocks.
- Where a path is the quicker, going straight is only sure to be found if all the ground under the
  straight line is alike. Even a gentle hill, or one boulder, can hide it.
- A path that slants is timed too slow if it's only a few cells wide, so the way by it may not keep
  to it. That's likeliest across fields, where a path gains the least.
- A way isn't seen if none of its far cells has it as its best route. That happens when it has a
  stretch so slow that those cells are quicker to reach, or to leave, by another way. One cell of
  thicket can be enough.
- A leg can have a choice in one direction and none in the other. About one in fifty of the choices
  on random open maps was like that.
- Where straight and the path nearly tie, the fastest route may be traced between the two, and then
  neither may be far enough from it.
- Distances are between the middles of cells, and losses have the sweeps' error. So a way that's
  very near either limit may fall on the wrong side of it.

Between two streets that are one cell wide, the loss is just the difference in their cells' times.
Elsewhere it can be off by about the time to cross a cell where the ways part or meet, and by a
little for each junction of a longer way through a town. The errors in the times apply to it too.

### Errors in the times
The times come from sweeping back and forth across the cells until nothing changes. That method is
first-order, so times mostly run a little long: on the sample map by 1 to 6% against cells a fifth
as wide. They're rougher where the cells are large for what they show:
- A narrow path that slants can take 40% too long, or more if its cells only touch at corners. It
  helps to map it more cells wide, by using smaller cells or by drawing it wider. On 3 m cells
  through thicket, a diagonal path that should take 3:32 takes 5:00 with two cells of path in each
  row, 4:16 with three and 3:52 with five.
- A leg pays for its last cell and not its first. So a control in a slow cell makes the leg to it
  too long, and the leg from it too short. On `==*` with 30 m cells, a leg takes 0:45 eastward and
  0:15 westward.

### Closures
**A narrow passage that slants can get a false note.** Like a narrow path, it's timed too slow, and
the difference looks like a saving. A leg of 559 m straight down a passage of 5 m cells is given
749 m and `ignoring the closures saves 1:02`, with nothing to cut. A slanting lane between two
barriers does the same. So look at the picture before you post a marshal, or make the passage wider
with more lines beside it. One along a row or a column has no such error.

Where cells are small, lines and gaps are drawn wider than they are. So a real opening of a few
cells between two barriers may be drawn shut, unless a route takes it.

### Lists of points
A list begins as the straight piece between the controls. If one of the route's cells is more than
two cells' widths from a piece, the farthest is added, or the earliest if several tie, and so on for
the new pieces.

A piece is also split if it would cross water, a cliff or closed ground, so a route gets more points
where it winds among those. A piece may still cut across marsh, thicket or steep ground that the
route goes round, so running the points can take longer than the table says. A leg's two routes may
even get the same list, if both keep within two cells of it.

### Files that are cut short
A map with no elevations is level. So a file that's cut short just before its elevations is read as
a level map, with no warning, and its times come out too short. Nor is there a warning if a file
ends without a newline, so a map or a course that's cut inside its last number is read as it stands.

## How it works
Arrival times solve the eikonal equation by fast sweeping. A round is four sweeps, and rounds go on
until one changes nothing. Each diagonal is updated 16 cells at a time (src/tiles.stet), and only
where a neighbor has changed (src/sweep.stet). A time never depends on a later one, so `plan` stops
the sweeps from each control at a horizon, about as far off as its legs take to run
(src/reach.stet). A leg whose horizons turn out too near is swept again over the whole map, so they
change no answer.

src/second_route.stet begins with a guide to the searches for a next best route. NOTES.md has the
rules that a change has to keep. To check a change, run `stet prove --thorough` and then
`stet test --thorough --scripts`.

## Speed
These times are for `plan` on four cores with AVX-512, from reading the files to saving the picture.
AVX2 takes about a quarter longer.

| Map | Course | Time | Memory |
|-|-|-|-|
| 708 × 708 sample | its own 12 legs | 0.04 s | 45 MB |
| 2,000 × 2,000 sample | 30 legs of 100 m to 1.5 km (test/long_course.sh) | 0.10 to 0.14 s | 100 MB |
| the same | the same, with its 100 closures of 20 points | 0.17 to 0.26 s | 140 MB |
| 2,000 × 2,000 of level forest | 12 legs between random cells | 0.4 s | 190 MB |
| 5,000 × 5,000 sample | its own 12 legs | 1.4 s | 670 MB |
| 10,000 × 10,000 sample | its own 12 legs | 9 s | 2 GB |
| 707 × 707 maze | corner to corner (test/maze.py) | 0.14 s | 40 MB |

A course with closures is planned twice, with them and without, so it takes up to about twice as
long. Long detours cost more, as they would round cliffs. The worst that was measured, where 100
closures stretched some of the 30 legs to between 5 and 10 km, took about four times as long.

Even ground is slow to search for a choice, since so many of its routes are nearly as good. A town,
or ground that's flecked with path, takes two or three times as long as that. Long rows of obstacles
are the slowest: twelve legs across a vineyard of 2,000 × 2,000 cells have taken 43 s.

The horizons have to allow for the slowest passable cell on the map. So one wild elevation, such as
a spike of 700 m, makes every control sweep the whole map, and the 30 legs then take 1 s. A map is
read fastest if all the elevations in a row have the same number of decimals. `check` runs the plain
sweeps, which take a minute and a half on the maze.

`--points` adds little to those times. It's slow only for a route with thousands of hairpins: one
that winds through every other row of a 2,000 × 2,000 map takes 11 s, against 2 s without it.

## What's proved, and what's tested
The proofs start from a map and a course that have been read, and stop at the legs, their notes and
their lists of points, before those are worded. They cover the runs that finish. That a run does
finish, with no error, is only tested.

They also take the closed cells as given. One proof below shows that a closure's line closes its
cells, and others that routes keep out of closed cells. That the command hands those cells to the
planner, and that the inside of an area is among them, is only tested.

**Proved,** for every map and course:
- There's one leg for each two controls in a row, in order (src/legs.stet).
- The vector sweeps give each cell the time that the plain version (src/plain_sweep.stet) does, to
  the last bit. If they stop at a horizon, that's so of every time within it (src/sweep.stet). The
  seconds to cross each cell are the plain version's too (src/crossings.stet).
- A leg's seconds are the plain version's time from its first control to its second, and its fastest
  route is the one that sweeps of the whole map would give.
- The cells of each route, fastest or next best, lead from the leg's first control to its second.
  None of them is closed, water, a cliff or off the map, and each shares a whole side with the one
  before, so a route never jumps a gap or slips through a corner.
- Each cell that a barrier or an outline passes through is closed, unless a passage reopens it, and
  no cell of a passage is closed (src/closures.stet).
- A control is only said to be on impassable or closed ground if it is. Closures are only blamed for
  a leg that has a way without them (src/notes.stet).
- A list of points begins and ends where its route does, and each point is one of the route's cells.
  The middle of each of the route's cells is within two cells' widths of the line through the points
  (src/route_points.stet). That line never enters water, a cliff or a closed cell, or slips between
  two at a corner (src/beeline.stet).
- No slope makes a cell quicker to cross than if it were level, or makes it impassable
  (src/terrain.stet).

The two versions are each proved to follow one model, src/sweep_model.stet. The rest of the argument
is in src/tile_rules.stet and src/proofs/.

**Checked on every run.** These are proved of each leg that's returned, but only because the program
checks them, and would stop with an error if one failed. That they never fail is only tested.
- A leg between passable controls goes without a route only if there's no way at all between them.
  Before it's called cut off, the edge of the ground that the sweeps reached is checked for gaps
  (src/enclosure.stet).
- A route's line runs from the middle of one control's cell to the middle of the other's, and each
  straight piece stays in one of the route's cells. Rounding of up to a ten-thousandth of a cell is
  taken off first. Tracing also checks that it never gets stuck (src/route.stet).

**Only tested:**
- The plain version's times are close to the true ones, a route is close to the fastest, and running
  it takes about the reported time.
- No cell is closed that shouldn't be (src/closures.tests).
- Where there's no passage, no route or list of points crosses a barrier's own line. Closing ground
  changes no open cell's time to cross, and never makes a leg quicker (src/closed_ground.tests).
- A leg gets a note when ignoring the closures saves time, with the right saving (src/notes.tests).
- A list of points has just the cells that the rule picks, in the order that they're run
  (src/route_points.tests). `--points` prints each route's own list, and changes nothing else.
- Each kind of ground has the speed in the table, in every direction.
- Whether a next best route is found, which one, and what it loses, and that horizons change none of
  those. On generated streets that are one cell wide and have just two ways, the slower is reported
  exactly when it's a choice, with its true loss (src/two_ways.tests). Legs beside a path are
  compared with geometry (src/beside_path.tests), and grids of streets with a count of steps
  (src/many_ways.tests). Other maps are compared with a plain planner that looks at every cell
  (src/plain_legs.tests).
- A `sample` that fails leaves neither file, and removes nobody else's, whichever call to the disk
  fails. If it's the call that inspects a hidden temporary file, that file stays until the next try.
- Reading the files, whole or in pieces, and the line that a mistake is reported with.
- The report, with its lengths, and the picture. Its pixels and the PNG's bytes match those of plain
  versions (src/plain_*.tests), given the labels' places.
- A line's gaps are where a runner can get through it (src/overprint.tests), and each control's
  numbers can be read back from the pixels (src/picture.tests).
- The built program's vector instructions give the plain version's times, on maps of half a million
  and five million cells (test/full_size.sh and test/long_waves.sh).
