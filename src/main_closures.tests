// What barriers, areas and passages do to the report and its notes.
import server/scenarios { CommandResult }
import ./main { forest_map, plan_on, striped_map, with_tool }

test "tape doesn't flatten a hill" with scenarios {
  with_tool(() => {
    bank = "cell 30\nground\n.....\n=====\nelevations\n15 15 15 15 15\n0 0 0 0 0\n"
    expect plan_on(bank, "0 1\n4 1\nbarrier 0 0  4 0\n") == CommandResult {
      stdout: """
        leg    straight  route  time  next best
        S-F       120 m  120 m  2:00  none
        total     120 m  120 m  2:00

        """,
    }
  })
}

test "a slanting passage can be run" with scenarios {
  with_tool(() => {
    course = "0 0\n2 2\narea 0 0  2 0  2 2  0 2\npassage 0 0  2 2\n"
    expect plan_on(forest_map(30, 3, 3), course) == CommandResult {
      stdout: """
        leg    straight  route  time  next best
        S-F        85 m   85 m  0:34  none
        total      85 m   85 m  0:34

        """,
    }
  })
}

test "a closed area makes a choice, and only its own leg gets a note" with scenarios {
  with_tool(() => {
    (woods, crop) = ("{".".repeat(21)}\n", "......_________......\n")
    farm = "cell 20\nground\n{woods.repeat(2)}{crop.repeat(8)}{woods.repeat(3)}"
    course = "0 6\narea 6 2  14 2  14 9  6 9 ; the crop\n20 6\n20 12\n"
    expect plan_on(farm, course) == CommandResult {
      stdout: """
        leg    straight  route  time  next best
        S-1       400 m  449 m  2:40  +0:09 (6%)
        1-F       120 m  120 m  0:40  none
        total     520 m  569 m  3:20

        S-1: ignoring the closures saves 0:35

        """,
    }
  })
}

test "no route slips through where a barrier's cells touch at a corner" with scenarios {
  with_tool(() => {
    expect plan_on(forest_map(30, 4, 2), "0 1\n1 1\n2 0\n3 0\nbarrier 0 0  3 1\n")
      == CommandResult {
        exit_code: 1,
        stdout: """
          leg  straight  route         time  next best
          S-1      30 m   30 m         0:10  none
          1-2      42 m      -  unreachable
          2-F      30 m   30 m         0:10  none

          2 can't be reached from 1: closed ground blocks every way

          """,
      }
  })
}

test "a passage opens a barrier that's listed after it" with scenarios {
  with_tool(() => {
    expect plan_on(forest_map(30, 5, 5), "passage 1 1  3 1\nbarrier 2 0  2 4\n0 2\n4 2\n")
      == CommandResult {
        stdout: """
          leg    straight  route  time  next best
          S-F       120 m  132 m  0:54  none
          total     120 m  132 m  0:54

          S-F: ignoring the closures saves 0:14

          """,
      }
  })
}

test "nobody gets past a gate in another barrier, or one cell of a slanting one" with scenarios {
  with_tool(() => {
    (course, straight) = each(
      ("160 0\n240 20\nbarrier 0 10  1399 10\nbarrier 100 0  100 10\npassage 99 9  101 9\n", 165),
      ("20 1\n200 1\nbarrier 93 0  107 20\npassage 100 11  100 11\n", 360),
    )

    expect plan_on(forest_map(2, 1400, 21), course) == CommandResult {
      exit_code: 1,
      stdout: """
        leg  straight  route         time  next best
        S-F     {straight} m      -  unreachable

        F can't be reached from S: closed ground blocks every way

        """,
    }
  })
}

test "closures are only blamed for a leg that could be run without them" with scenarios {
  with_tool(() => {
    controls = "0 0\n0 2\n3 1\n5 1\n8 1\n6 0\n"
    course = "{controls}area 2 0  4 0  4 2  2 2\npassage 5 1  7 1\nbarrier 6 0  7 0\n"
    expect plan_on(striped_map(30, "......~..", 3), course) == CommandResult {
      exit_code: 1,
      stdout: """
        leg  straight  route         time  next best
        S-1      60 m   60 m         0:20  none
        1-2      95 m      -  unreachable
        2-3      60 m      -  unreachable
        3-4      90 m      -  unreachable
        4-F      67 m      -  unreachable

        2 can't be reached from 1: 2 is on closed ground
        3 can't be reached from 2: 2 is on closed ground
        4 can't be reached from 3: impassable ground blocks every way
        F can't be reached from 4: F is on impassable ground

        """,
    }
  })
}

test "a control that's in a pond inside an area is said to be on impassable ground" with scenarios {
  with_tool(() => {
    map = "cell 30\nground\n.....\n..~..\n.....\n"
    expect plan_on(map, "0 1\n2 1\n4 1\n4 0\narea 1 0  3 0  3 2  1 2\n") == CommandResult {
      exit_code: 1,
      stdout: """
        leg  straight  route         time  next best
        S-1      60 m      -  unreachable
        1-2      60 m      -  unreachable
        2-F      30 m   30 m         0:10  none

        1 can't be reached from S: 1 is on impassable ground
        2 can't be reached from 1: 1 is on impassable ground

        """,
    }
  })
}

test "notes of both kinds come in leg order" with scenarios {
  with_tool(() => {
    outcome =
      plan_on(forest_map(30, 5, 5), "2 4\n0 2\n4 2\n2 0\npassage 1 1  3 1\nbarrier 2 0  2 4\n")
    expect outcome.exit_code == 1 and outcome.stdout.lines()[4..].join("\n") == """

      1 can't be reached from S: S is on closed ground
      1-2: ignoring the closures saves 0:14
      F can't be reached from 2: F is on closed ground
      """
  })
}
