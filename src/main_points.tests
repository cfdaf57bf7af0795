// The lists that `plan --points` adds to the report.
import server/scenarios { CommandResult, run_command }
import ./main { forest_map, plan_on, striped_map, with_tool }

// Also checks that all else is as it is without the option.
fn plan_with_points(map: Str, course: Str) -> CommandResult {
  without = plan_on(map, course)
  outcome = run_command("plan map course --points -o other.png")
  expect outcome.exit_code == without.exit_code and outcome.stdout.starts_with(without.stdout)
  expect not without.stdout.contains("fastest")
  expect scenarios.read_file_bytes("other.png") == scenarios.read_file_bytes("routes.png")
  outcome
}

test "a straight route's points are its controls, even if they share a cell" with scenarios {
  with_tool(() => {
    expect plan_with_points(forest_map(10, 13, 10), "0 0\n12 0\n12 0\n3 9\n") == CommandResult {
      stdout: """
        leg    straight  route  time  next best
        S-1       120 m  120 m  0:40  none
        1-2         0 m    0 m  0:00  none
        2-F       127 m  127 m  0:45  none
        total     247 m  247 m  1:25

        S-1 fastest: 0 0  12 0
        1-2 fastest: 12 0  12 0
        2-F fastest: 12 0  3 9

        """,
    }
  })
}

test "a route gets a point at each bend" with scenarios {
  with_tool(() => {
    map = """
      cell 10
      ground
      =***********=
      =***********=
      =***********=
      =***********=
      =***********=
      =***********=
      =============
      """

    expect plan_with_points(map, "0 0\n12 0\n") == CommandResult {
      stdout: """
        leg    straight  route  time  next best
        S-F       120 m  227 m  1:00  none
        total     120 m  227 m  1:00

        S-F fastest: 0 0  0 6  12 6  12 0

        """,
    }
  })
}

test "a wiggle of two cells gets no point" with scenarios {
  with_tool(() => {
    map = """
      cell 10
      ground
      ======******=======
      *****=******=******
      *****========******
      """

    expect plan_with_points(map, "0 0\n18 0\n") == CommandResult {
      stdout: """
        leg    straight  route  time  next best
        S-F       180 m  207 m  0:55  none
        total     180 m  207 m  0:55

        S-F fastest: 0 0  18 0

        """,
    }
  })
}

test "a jog of three cells gets points, at the earliest of its farthest cells" with scenarios {
  with_tool(() => {
    map = """
      cell 10
      ground
      ======******=======
      *****=******=******
      *****=******=******
      *****========******
      """

    expect plan_with_points(map, "0 0\n18 0\n0 0\n") == CommandResult {
      stdout: """
        leg    straight  route  time  next best
        S-1       180 m  227 m  1:00  none
        1-F       180 m  227 m  1:00  none
        total     360 m  454 m  2:00

        S-1 fastest: 0 0  5 0  5 3  18 0
        1-F fastest: 18 0  12 0  12 3  0 0

        """,
    }
  })
}

test "a next best route's points follow the fastest's" with scenarios {
  with_tool(() => {
    map = """
      cell 10
      ground
      =================
      =~~~~~~~~~~~~~~~=
      =~~~~~~~~~~~~~~~=
      =~~~~~~~~~~~~~~~=
      =~~~~~~~~~~~~~~~=
      =~~~~~~~~~~~~~~~=
      ========,========
      """

    expect plan_with_points(map, "0 0\n16 6\n16 2\n") == CommandResult {
      stdout: """
        leg    straight  route  time  next best
        S-1       171 m  217 m  0:55  +0:04 (8%)
        1-F        40 m   40 m  0:10  none
        total     211 m  257 m  1:05

        S-1 fastest: 0 0  16 0  16 6
        S-1 next best: 0 0  0 6  16 6
        1-F fastest: 16 6  16 2

        """,
    }
  })
}

test "a next best route that goes straight has just its controls" with scenarios {
  with_tool(() => {
    woods = "{".".repeat(101)}\n".repeat(18)
    map = "cell 2\nground\n{"=".repeat(101)}\n{woods}"
    expect plan_with_points(map, "0 14\n100 14\n") == CommandResult {
      stdout: """
        leg    straight  route  time  next best
        S-F       200 m  219 m  1:03  +0:04 (6%)
        total     200 m  219 m  1:03

        S-F fastest: 0 14  19 0  85 0  100 14
        S-F next best: 0 14  100 14

        """,
    }
  })
}

test "the points come after the notes" with scenarios {
  with_tool(() => {
    map = """
      cell 10
      ground
      =================
      =***************=
      =***************=
      =***************=
      =***************=
      =***************=
      =================
      """

    expect plan_with_points(map, "0 0\n16 0\nbarrier 8 0  8 3\n") == CommandResult {
      stdout: """
        leg    straight  route  time  next best
        S-F       160 m  267 m  1:10  none
        total     160 m  267 m  1:10

        S-F: ignoring the closures saves 0:30

        S-F fastest: 0 0  0 6  16 6  16 0

        """,
    }
  })
}

test "an unreachable leg has no points" with scenarios {
  with_tool(() => {
    expect plan_with_points(striped_map(10, "......~..", 3), "0 1\n4 1\n8 1\n") == CommandResult {
      exit_code: 1,
      stdout: """
        leg  straight  route         time  next best
        S-1      40 m   40 m         0:13  none
        1-F      40 m      -  unreachable

        F can't be reached from 1: impassable ground blocks every way

        S-1 fastest: 0 1  4 1

        """,
    }
  })
}

test "with no route at all, there's no blank line for the points" with scenarios {
  with_tool(() => {
    expect plan_with_points(striped_map(10, "......~..", 3), "0 1\n8 1\n") == CommandResult {
      exit_code: 1,
      stdout: """
        leg  straight  route         time  next best
        S-F      80 m      -  unreachable

        F can't be reached from S: impassable ground blocks every way

        """,
    }
  })
}

test "the points lead round a small pond or a short barrier, and not over it" with scenarios {
  with_tool(() => {
    (middle, closure) = each(("~", ""), ("=", "barrier 4 0  4 0\n"))
    outcome =
      plan_with_points("cell 10\nground\n===={middle}====\n***===***\n", "0 0\n8 0\n{closure}")
    expect outcome.exit_code == 0 and outcome.stdout.ends_with("\n\nS-F fastest: 0 0  3 1  8 0\n")
  })
}

test "the points keep off cliffs on one side and a pond on the other" with scenarios {
  with_tool(() => {
    map = "cell 12\nground\n====~====\n###===###\n"
    expect plan_with_points(map, "0 0\n8 0\n") == CommandResult {
      stdout: """
        leg    straight  route  time  next best
        S-F        96 m  104 m  0:30  none
        total      96 m  104 m  0:30

        S-F fastest: 0 0  3 0  3 1  8 0

        """,
    }
  })
}
