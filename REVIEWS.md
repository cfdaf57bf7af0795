# Reviews

## 2027-01-07, at e453cfd
No bug was found.

### What was tried
- 44,000 random maps and courses, with closures, slopes and cells from 0.1 to 1000 m, against a
  separate solver and separate geometry. Times, savings, exit codes and whether closures get the
  blame all agreed, and no list of points crossed impassable or closed ground.
- Route choices: lakes, walls and wide streets with just two ways, each way timed by itself, and
  17,000 legs run in both directions. 1,800 legs got the same answer alone as inside a longer course.
- Files with CRLF, tabs, a byte order mark, bad UTF-8 or odd numbers, and files that were doubled,
  cut short or piped. Large maps read in pieces and whole. Saving through links and to a full disk.
- Mazes, towns, boulder fields, fences, long strips and wild elevations, on up to four million
  cells, and a course of 3,000 controls.

### For the owner to decide
Each of these keeps to the written rules, but could mislead a setter. The worst is first.

1. **Should "straight, or round by the path" count as a choice?** It often gets `none`. Take 101 × 41
   cells of 10 m, all forest but for a path along row 0.
   - From `0 24` to `100 24`, straight takes 5:33. By the path, 240 m away, it takes 5:59, as
     controls at `27 0` and `73 0` show. That loses 8%, and the report says `none`.
   - From `0 14` to `100 14`, the path takes 5:13 and straight takes 5:33. That loses 6%, and the
     report says `none`.

   Of the even rows from 10 to 36, only 16 to 22 get a next best, though each has a second way
   within 20%. This is README.md's first gap, where a way is taken for a wider bend. But it's the
   commonest choice in the sport, and a setter would throw such legs away.
2. **Should a list of points keep off slow ground that its route avoids?** On this map, from `0 2` to
   `8 2`, the routes go round by the two paths in 1:30. Both are listed as `0 2  8 2`, which leads
   through the thicket and takes 4:30. So a test run tries neither route, and can't compare them.

       cell 30
       ground
       =========
       =*******=
       =*******=
       =*******=
       =========

   The ticket's two-cell rule gives just that. README.md warns of marsh and thicket, but a piece
   also leads over steep ground, such as a pit 30 m deep, and two routes can get the same list.
3. **Should a leg have a choice in one direction and none in the other?** Take 60 × 50 cells of 10 m,
   all forest but for a marsh on columns 11 to 14 of rows 19 to 23. From `7 4` to `50 40` the report
   says `none`, and back again it says `+0:21 (11%)`. Both take 3:11. About one in fifty of the
   choices on random open maps was like that, and not only near the limits of distance and loss.
4. **Should one slow cell hide a second way?** Take 101 × 12 cells of 10 m, all cliff but for row 0,
   which is thicket with path on columns 50 to 52, and a loop of path down column 50, across `51 11`
   and up column 52. From `0 0` to `100 0` the loop gets `+0:55 (5%)`. With thicket at `50 1` it
   loses 1:05, still 5%, and the report says `none`. This is README.md's second gap.
5. **Should a file that ends without a newline get a warning?** One that's cut inside its last number
   is read as it stands. On `...` with 5 m cells, elevations `100 100 100` give 0:03 from end to end,
   and `100 100 10` give 91:33. A course's last line can lose a digit in the same way.
6. **Is a slow search among long rows of obstacles acceptable?** README.md says that even ground is
   the slowest to search for a choice, but a vineyard is slower. With a cliff wherever
   `row % 4 == 2` and `column % 100 > 3`, twelve legs across the map took 3.7 s on 707 × 707 cells
   and 43 s on 2,000 × 2,000. Level forest took 0.3 s and 2 s. These are single runs.

## 2027-01-07, at 52a390b
This review looked where the one above didn't. It found two bugs, both in the picture. The table, the
notes and the exit code were right in both.

### Bugs, worst first
1. **The picture shows a gate in a barrier that has none,** where a passage opens another barrier
   that joins it. Take 1,400 × 60 cells of 2 m, all forest, and this course:

       20 10
       20 50
       barrier 0 30  1399 30
       barrier 100 0  100 30
       passage 99 29  101 29

   The passage touches no cell of row 30, so the long barrier should be drawn unbroken. The report
   agrees: `F can't be reached from S: closed ground blocks every way`. NOTES.md lets a line thin
   beside a passage only "down to its own cells". But the picture has a clean gap of 7 pixels right
   through it, with no purple or hatching on cells `97 30` to `103 30`. That's just how a real
   passage looks, so a setter sees a way that isn't there.

   The gap is 3 pixels with the passage on row 27, and also on a map that's 708 cells wide, as the
   sample is. Two barriers side by side do the same: with `barrier 0 29  1399 29` and
   `passage 100 20  100 29` as the last two lines, both get a gap of 7, though only one is opened.
2. **A control that's visited twice can have its numbers drawn over each other.** Each should be
   readable, since they're all that ties a route to its line of the table. Take 40 × 30 cells of
   10 m, all forest, and two laps of a loop:

       2 15 / 12 15 / 20 5 / 30 15 / 20 25 / 12 15 / 20 5 / 30 15 / 20 25 / 38 28

   Each slash is a new line. The 6 is drawn on top of the 2, and the 7 on top of the 3, so controls 2
   and 3 can't be found. Butterfly loops can do it too. On the default sample map, the middle control
   of this course is 1, 4, 7 and 10, and its numbers read as 4, 7 and 110:

       100 100 / 250 300 / 300 220 / 360 280 / 250 300 / 330 380 / 260 420 / 250 300 /
       150 380 / 140 300 / 250 300 / 400 120

### What was tried
- The picture, by eye and pixel by pixel, with barriers that meet, passages near them and repeated
  controls. PNG files up to 10,112 pixels square, and strips 200,000 cells long, all decoded.
- A build without AVX-512 gave the same reports, points and pictures on 30 sample maps, and passed
  `check` on the default one.
- 5,700 fastest routes on those maps were timed along their drawn lines. Each took from 10% less to
  4% more than the table says. The losses of 4,100 next best routes were within 8% of the leg's time.
- 32,000 next best routes among walls, lakes and streets on level forest. None doubled back, and each
  went round some obstacle the other way. Level maps of up to 5,000 × 5,000 cells had no choices.
- A map that's replaced or cut short while it's read gave the old answer, the new one or an error.
  Overwriting it in place, at the same size, mixed the two in 4 runs of 300. A reader can't always
  tell that a write is under way, so that isn't listed as a bug.
- Four `plan`s or `sample`s at once on the same names, and odd paths for what they save.
- Elevations of -9999 for missing data, terraces, orchards, ditches, 20,000 areas, an area of 100,000
  points, and the largest sample. Nothing panicked, and no `plan` took over 17 s.

### For the owner to decide
Each of these keeps to the written rules, but could mislead a setter. The worst is first.

1. **Should a slanting passage get a note that cheating pays, when it doesn't?** Take 101 × 101 cells
   of 5 m, all forest, with `area 0 0  100 0  100 100  0 100` and `passage 0 0  100 50`. The leg from
   `0 0` to `100 50` runs straight down the passage, so there's nothing to cut. The report gives a
   route of 749 m against 559 m straight, and says `ignoring the closures saves 1:02`. A passage
   along a row gets no note. A diagonal lane between `barrier 3 0  100 97` and `barrier 0 3  97 100`
   gets 0:20. README.md warns that narrow slanting paths are too slow, but not that passages are, or
   that this can call for a marshal.
2. **Should a passage that opens no way be drawn as a gate?** On bug 1's map, take controls `5 5` and
   `55 5`, `barrier 10 0  50 59` and `passage 30 30  30 30`. That reopens one cell, but the closed
   ones beside it still touch at a corner, so the leg is unreachable. The picture shows a gap of 7
   pixels. Had there been a way round, the report would have taken it without a word on the gate.
3. **Should a real opening be drawn shut?** On the same map, `barrier 0 30  100 30` and
   `barrier 105 30  1399 30` leave 8 m open, and are drawn as one line unless a route goes through.
   README.md names this gap. But a setter who has left a hole by mistake won't see it.
4. **Should a long leg through a grid of streets have a choice?** Take 5 m cells, with path wherever
   the row or the column is a multiple of 11, and cliff elsewhere. Corner to corner, 5 × 5 blocks
   give `+0:00 (0%)`, and 8 × 8 blocks give `none`, though the two ways round the outside are equal.
   README.md's first gap would explain it, but says that it's about open ground.
