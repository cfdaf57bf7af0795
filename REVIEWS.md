# Reviews

## 2027-01-07, at e453cfd
No bug was found.

### What was tried
- 44,000 random maps and courses, with closures, slopes and cells from 0.1 to 1000 m, against a
  separate solver and separate geometry. Times, savings, exit codes and whether closures get the
  blame all agreed, and no list of points crossed impassable or closed ground.
- Route choices: lakes, walls and wide streets with just two ways, each way timed by itself, and
  17,000 legs run in both directions. 1,800 legs got the same answer alone as inside a longer course.
- Files with CRLF, tabs, a byte order mark, bad UTF-8 or odd numbers, and files that were doubled,
  cut short or piped. Large maps read in pieces and whole. Saving through links and to a full disk.
- Mazes, towns, boulder fields, fences, long strips and wild elevations, on up to four million
  cells, and a course of 3,000 controls.

### For the owner to decide
Each of these keeps to the written rules, but could mislead a setter. The worst is first.

1. **Should "straight, or round by the path" count as a choice?** It often gets `none`. Take 101 × 41
   cells of 10 m, all forest but for a path along row 0.
   - From `0 24` to `100 24`, straight takes 5:33. By the path, 240 m away, it takes 5:59, as
     controls at `27 0` and `73 0` show. That loses 8%, and the report says `none`.
   - From `0 14` to `100 14`, the path takes 5:13 and straight takes 5:33. That loses 6%, and the
     report says `none`.

   Of the even rows from 10 to 36, only 16 to 22 get a next best, though each has a second way
   within 20%. This is README.md's first gap, where a way is taken for a wider bend. But it's the
   commonest choice in the sport, and a setter would throw such legs away.
2. **Should a list of points keep off slow ground that its route avoids?** On this map, from `0 2` to
   `8 2`, the routes go round by the two paths in 1:30. Both are listed as `0 2  8 2`, which leads
   through the thicket and takes 4:30. So a test run tries neither route, and can't compare them.

       cell 30
       ground
       =========
       =*******=
       =*******=
       =*******=
       =========

   The ticket's two-cell rule gives just that. README.md warns of marsh and thicket, but a piece
   also leads over steep ground, such as a pit 30 m deep, and two routes can get the same list.
3. **Should a leg have a choice in one direction and none in the other?** Take 60 × 50 cells of 10 m,
   all forest but for a marsh on columns 11 to 14 of rows 19 to 23. From `7 4` to `50 40` the report
   says `none`, and back again it says `+0:21 (11%)`. Both take 3:11. About one in fifty of the
   choices on random open maps was like that, and not only near the limits of distance and loss.
4. **Should one slow cell hide a second way?** Take 101 × 12 cells of 10 m, all cliff but for row 0,
   which is thicket with path on columns 50 to 52, and a loop of path down column 50, across `51 11`
   and up column 52. From `0 0` to `100 0` the loop gets `+0:55 (5%)`. With thicket at `50 1` it
   loses 1:05, still 5%, and the report says `none`. This is README.md's second gap.
5. **Should a file that ends without a newline get a warning?** One that's cut inside its last number
   is read as it stands. On `...` with 5 m cells, elevations `100 100 100` give 0:03 from end to end,
   and `100 100 10` give 91:33. A course's last line can lose a digit in the same way.
6. **Is a slow search among long rows of obstacles acceptable?** README.md says that even ground is
   the slowest to search for a choice, but a vineyard is slower. With a cliff wherever
   `row % 4 == 2` and `column % 100 > 3`, twelve legs across the map took 3.7 s on 707 × 707 cells
   and 43 s on 2,000 × 2,000. Level forest took 0.3 s and 2 s. These are single runs.
