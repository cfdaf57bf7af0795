// What `plan` reports as the next best route.
import server/scenarios { CommandResult }
import ./main { plan_on, with_tool }

// The last two columns of the first leg's line.
fn time_and_next_best(outcome: CommandResult) -> Text {
  outcome.stdout.lines()[1].words().list()[5..].join(" ")
}

test "plan says how much the next best route loses" with scenarios {
  with_tool(() => {
    map = "cell 30\nground\n.....\n.~~~.\n.~~~.\n.~~~.\n..,.."
    expect time_and_next_best(plan_on(map, "0 2\n4 2")) == "1:20 +0:10 (13%)"
  })
}

// A leg across a lake that has these shores to the north and south.
fn around_lake(north: Str, south: Str) -> Text {
  map = "cell 30\nground\n{north}\n{".~~~~~~~~~.\n".repeat(3)}{south}"
  time_and_next_best(plan_on(map, "0 2\n10 2"))
}

// A marsh takes 10 s more than forest, and a thicket 27.5 s more.
test "a thicket halfway along the fastest route hides none of the next best's loss" with scenarios {
  with_tool(() => {
    expect around_lake(".....*.....", ".,,,...,,..") == "2:48 +0:23 (13%)"
    expect around_lake(".....*.....", ".,,,...,,,,") == "2:48 none"
  })
}

// A street that splits round a block `west` cells from its start. The ways are `reach` rows to each
// side of it, and the south one has the ground `south`. Then it goes on over the ground `east`.
fn plan_in_town(west: Int, reach: Int, south: Str, east: Str, course: Str) -> Text {
  (before, block, after) = ("#".repeat(west), "#".repeat(south.size - 2), "#".repeat(east.size))
  sides = "{before}={block}={after}\n".repeat(reach - 1)
  north_half = "{before}{"=".repeat(south.size)}{after}\n{sides}"
  street = "{"=".repeat(west)}={block}={east}\n"
  map = "cell 20\nground\n{north_half}{street}{sides}{before}{south}{after}\n"
  outcome = plan_on(map, course)
  expect outcome.exit_code == 0
  outcome.stdout
}

test "plan finds the way round a block that's 300 m along a street" with scenarios {
  with_tool(() => {
    (south, next_best) =
      each(("===========", "+0:00 (0%)"), ("=====,=====", "+0:08 (3%)"), ("===****====", "none"))
    expect plan_in_town(15, 5, south, "=".repeat(25), "0 5\n50 5\n") == """
      leg    straight   route  time  next best
      S-F      1000 m  1174 m  5:00  {next_best}
      total    1000 m  1174 m  5:00

      """
  })
}

test "plan finds a choice just after one control, or just before the next" with scenarios {
  with_tool(() => {
    expect plan_in_town(1, 6, "====,,=====", "{",".repeat(39)}=", "0 6\n51 6\n0 6\n") == """
      leg    straight   route   time  next best
      S-1      1020 m  1234 m  10:40  +0:17 (3%)
      1-F      1020 m  1234 m  10:40  +0:17 (3%)
      total    2040 m  2468 m  21:20

      """
  })
}

test "the two sides of a small block are no choice" with scenarios {
  with_tool(() => {
    expect plan_in_town(15, 2, "=====", "=".repeat(31), "0 2\n50 2\n") == """
      leg    straight   route  time  next best
      S-F      1000 m  1054 m  4:30  none
      total    1000 m  1054 m  4:30

      """
  })
}

test "a barrier takes away a choice, and the report says what crossing it saves" with scenarios {
  with_tool(() => {
    course = "0 5\n50 5\nbarrier 20 0  20 1\n"
    expect plan_in_town(15, 5, "=====,=====", "=".repeat(25), course) == """
      leg    straight   route  time  next best
      S-F      1000 m  1174 m  5:08  none
      total    1000 m  1174 m  5:08

      S-F: ignoring the closures saves 0:08

      """
  })
}

// Level forest that's 101 cells wide, with a path along its north edge.
fn plan_beside_path(cell_size: Int, rows: Int, course: Str) -> CommandResult {
  woods = "{".".repeat(101)}\n".repeat(rows)
  plan_on("cell {cell_size}\nground\n{"=".repeat(101)}\n{woods}", course)
}

test "going round by a path is a choice, where straight is quicker" with scenarios {
  with_tool(() => {
    expect plan_beside_path(10, 28, "0 24\n100 24\n") == CommandResult {
      stdout: """
        leg    straight   route  time  next best
        S-F      1000 m  1000 m  5:33  +0:27 (8%)
        total    1000 m  1000 m  5:33

        """,
    }
  })
}

test "going straight is a choice, where the path is quicker" with scenarios {
  with_tool(() => {
    expect plan_beside_path(2, 18, "0 14\n100 14\n") == CommandResult {
      stdout: """
        leg    straight  route  time  next best
        S-F       200 m  219 m  1:03  +0:04 (6%)
        total     200 m  219 m  1:03

        """,
    }
  })
}

test "a path that's too near, or that loses too much, is no choice" with scenarios {
  with_tool(() => {
    expect plan_beside_path(10, 42, "0 8\n100 8\n100 40\n0 40\n") == CommandResult {
      stdout: """
        leg    straight   route   time  next best
        S-1      1000 m  1051 m   4:46  none
        1-2       320 m   320 m   1:47  none
        2-F      1000 m  1000 m   5:33  none
        total    2320 m  2371 m  12:06

        """,
    }
  })
}

test "a swerve round a lone boulder is no choice" with scenarios {
  with_tool(() => {
    (woods, half) = ("{".".repeat(61)}\n", ".".repeat(30))
    map = "cell 10\nground\n{woods.repeat(9)}{half}#{half}\n{woods.repeat(6)}"
    expect plan_on(map, "0 1\n60 1\n0 1\n") == CommandResult {
      stdout: """
        leg    straight   route  time  next best
        S-1       600 m   600 m  3:20  none
        1-F       600 m   600 m  3:20  none
        total    1200 m  1200 m  6:40

        """,
    }
  })
}

test "there's an equally long way across 8 by 8 blocks" with scenarios {
  with_tool(() => {
    (street, blocks) = ("{"=".repeat(89)}\n", "{"=##########".repeat(8)}=\n".repeat(10))
    map = "cell 5\nground\n{"{street}{blocks}".repeat(8)}{street}"
    expect plan_on(map, "0 0\n88 88\n") == CommandResult {
      stdout: """
        leg    straight  route  time  next best
        S-F       622 m  857 m  3:35  +0:00 (0%)
        total     622 m  857 m  3:35

        """,
    }
  })
}
