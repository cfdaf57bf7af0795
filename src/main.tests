// These tests run the real main on a simulated machine. This file covers the table, saving the
// picture and `check`. Each main_*.tests covers another subject, with the helpers from here.
import server/scenarios { CommandResult, run_command, write_file }

pub fn with_tool(scene: fn()) { scenarios.run(main, autostart: false, scene) }

// Saves the two files as "map" and "course".
pub fn write_inputs(map: Str, course: Str) {
  write_file("map", map)
  write_file("course", course)
}

pub fn plan_on(map: Str, course: Str) -> CommandResult {
  write_inputs(map, course)
  run_command("plan map course")
}

// A level map file whose rows are all the same.
pub fn striped_map(cell_size: Int, row: Str, height: Int) -> Text {
  "cell {cell_size}\nground\n{"{row}\n".repeat(height)}"
}

pub fn forest_map(cell_size: Int, width: Int, height: Int) -> Text {
  striped_map(cell_size, ".".repeat(width), height)
}

// Level forest takes 10 s a cell. There's an island in the southeast corner.
pub const island_map = """
  cell 30
  ground
  ..,*...
  .####~~
  =====~.
  """

test "the command explains itself" with scenarios {
  with_tool(() => { expect run_command("--help").stdout.contains("usage") })
}

test "plan reports each leg and the total" with scenarios {
  with_tool(() => {
    expect plan_on(island_map, "6 0\n0 0\n0 2\n0 2\n4 2\n") == CommandResult {
      stdout: """
        leg    straight  route  time  next best
        S-1       180 m  180 m  1:38  none
        1-2        60 m   60 m  0:18  none
        2-3         0 m    0 m  0:00  none
        3-F       120 m  120 m  0:30  none
        total     360 m  360 m  2:25

        """,
    }
  })
}

test "each kind of ground has its speed, in files with comments and CR LF" with scenarios {
  with_tool(() => {
    map = "; one cell of each kind\r\ncell 84\r\n\r\nground\r\n==_.,* ; west to east\r\n"
    expect plan_on(map, "0 0 ; start\n1 0\n2 0\n3 0\n4 0\n5 0\n") == CommandResult {
      stdout: """
        leg    straight  route  time  next best
        S-1        84 m   84 m  0:21  none
        1-2        84 m   84 m  0:24  none
        2-3        84 m   84 m  0:28  none
        3-4        84 m   84 m  0:56  none
        4-F        84 m   84 m  1:45  none
        total     420 m  420 m  3:54

        """,
    }
  })
}

test "a slope is as slow downhill as uphill, and may be below sea level" with scenarios {
  with_tool(() => {
    map = "cell 30\nground\n.....\nelevations\n-15 -7.5 0 7.5 15\n"
    expect plan_on(map, "0 0\n4 0\n0 0\n") == CommandResult {
      stdout: """
        leg    straight  route  time  next best
        S-1       120 m  120 m  1:20  none
        1-F       120 m  120 m  1:20  none
        total     240 m  240 m  2:40

        """,
    }
  })
}

test "the legs on both sides of a river are planned" with scenarios {
  with_tool(() => {
    expect plan_on(striped_map(30, "....~..", 2), "0 0\n3 0\n6 0\n5 0\n") == CommandResult {
      exit_code: 1,
      stdout: """
        leg  straight  route         time  next best
        S-1      90 m   90 m         0:30  none
        1-2      90 m      -  unreachable
        2-F      30 m   30 m         0:10  none

        2 can't be reached from 1: impassable ground blocks every way

        """,
    }
  })
}

test "a leg pays for its last cell and not its first" with scenarios {
  with_tool(() => {
    expect plan_on("cell 30\nground\n==*\n", "0 0\n2 0\n0 0\n").stdout == """
      leg    straight  route  time  next best
      S-1        60 m   60 m  0:45  none
      1-F        60 m   60 m  0:15  none
      total     120 m  120 m  1:00

      """
  })
}

test "a diagonal path comes nearer to its true 3:32 the wider it's mapped" with scenarios {
  with_tool(() => {
    (width, time) = each((2, "5:00"), (3, "4:16"), (5, "3:52"))
    rows = List.filled_by(201, y => {
      List.filled_by(201, x => if 0 <= x - y + width / 2 < width { "=" } else { "*" }).join("")
    })

    map = "cell 3\nground\n{rows.join("\n")}\n"
    expect plan_on(map, "0 0\n200 200\n").stdout.ends_with("  {time}\n")
  })
}

test "plan says why a control can't be reached, and gives no total" with scenarios {
  with_tool(() => {
    expect plan_on(island_map, "6 2\n6 0\n6 1\n0 0\n1 0\n") == CommandResult {
      exit_code: 1,
      stdout: """
        leg  straight  route         time  next best
        S-1      60 m      -  unreachable
        1-2      30 m      -  unreachable
        2-3     182 m      -  unreachable
        3-F      30 m   30 m         0:10  none

        1 can't be reached from S: impassable ground blocks every way
        2 can't be reached from 1: 2 is on impassable ground
        3 can't be reached from 2: 2 is on impassable ground

        """,
    }
  })
}

test "each lap of a loop has its own lines in the table" with scenarios {
  with_tool(() => {
    lap = "12 15\n20 5\n30 15\n20 25\n"
    expect plan_on(forest_map(10, 40, 30), "2 15\n{lap}{lap}38 28\n") == CommandResult {
      stdout: """
        leg    straight   route  time  next best
        S-1       100 m   100 m  0:33  none
        1-2       128 m   129 m  0:45  none
        2-3       141 m   141 m  0:50  none
        3-4       141 m   141 m  0:50  none
        4-5       128 m   129 m  0:45  none
        5-6       128 m   129 m  0:45  none
        6-7       141 m   141 m  0:50  none
        7-8       141 m   141 m  0:50  none
        8-F       182 m   185 m  1:02  none
        total    1232 m  1238 m  7:10

        """,
    }
  })
}

test "plan saves its picture as routes.png, or where it's told to" with scenarios {
  with_tool(() => {
    expect plan_on(island_map, "0 0\n6 2\n").exit_code == 1
    saved = scenarios.read_file_bytes("routes.png") else panic("no picture")
    expect saved[1..4] == "PNG".bytes
    expect run_command("plan map course -o other.png").exit_code == 1
    expect scenarios.read_file_bytes("other.png") == saved
  })
}

test "check compares every cell's time from every control" with scenarios {
  with_tool(() => {
    write_inputs(island_map, "0 0\n6 2\n1 1\n")
    expect run_command("check map course")
      == CommandResult { stdout: "0 of 63 times differ from the plain version's\n" }
  })
}

test "check compares the times from the controls, with the closures in place" with scenarios {
  with_tool(() => {
    write_inputs(forest_map(30, 5, 5), "0 2\nbarrier 2 0  2 4\n2 0\npassage 1 1  3 1\n4 2\n")
    expect run_command("check map course")
      == CommandResult { stdout: "0 of 75 times differ from the plain version's\n" }
  })
}

test "check compares them on a map with slopes, obstacles and a barrier" with scenarios {
  with_tool(() => {
    map = """
      cell 30
      ground
      ..,,*..
      .~~~#..
      =======
      elevations
      0 0 0 0 2 5 9
      0 0 0 0 2 4 6
      0 0 0 0 1 2 3

      """

    write_inputs(map, "0 0\n6 0\n3 2\nbarrier 5 0  5 1\n")
    expect run_command("check map course")
      == CommandResult { stdout: "0 of 63 times differ from the plain version's\n" }
  })
}
