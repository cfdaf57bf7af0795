// How the command refuses a file or an argument that it can't use.
import server/scenarios { CommandResult, read_file, run_command, write_file }
import ./main { forest_map, island_map, plan_on, with_tool, write_inputs }
import ./map_reader

fn refused(message: Str) -> CommandResult {
  CommandResult { exit_code: 2, stderr: "legs: {message}\n" }
}

test "plan names the file and the line of a mistake" with scenarios {
  with_tool(() => {
    expect plan_on(island_map, "0 0\n7 0\n")
      == refused("\"course\", line 2: the map only has columns 0 to 6 and rows 0 to 2")
    expect plan_on(island_map, "0 0\n")
      == refused("\"course\": a course needs at least a start and a finish")
    expect run_command("plan nothing course") == refused("\"nothing\": no such file or folder")

    write_file("latin1", concat(["cell 5 ; h", [u8(0xf6)], "jd\nground\n.", [u8(0xf6)]]))
    expect run_command("plan latin1 course")
      == refused("\"latin1\", line 3: column 1 isn't one of the symbols = _ . , * ~ #")
  })
}

test "comments and blank lines count toward the line of a mistake in a map" with scenarios {
  with_tool(() => {
    expect plan_on("; a wood\ncell 5\n\nground\n....\n..x.\n....\n", "0 0\n3 2\n")
      == refused("\"map\", line 6: column 2 isn't one of the symbols = _ . , * ~ #")
  })
}

test "plan names the line of a mistake in a closure" with scenarios {
  with_tool(() => {
    expect plan_on(forest_map(30, 5, 5), "0 2\n4 2\narea 1 1  3 1\n")
      == refused("\"course\", line 3: this area needs at least 3 points")
  })
}

test "a map that's large enough to be read in pieces is planned and refused like any other"
    with scenarios {
  with_tool(() => {
    course = "6 0\n0 0\n"
    expected = plan_on(island_map, course)
    padding = "; {"-".repeat(map_reader.best_piece_size)}\n"
    expect plan_on(padding + island_map, course) == expected
    expect plan_on("{padding}{island_map}\n..", course)
      == refused("\"map\", line 7: expected 7 cells, but found 2")
  })
}

test "plan never saves its picture over an input" with scenarios {
  with_tool(() => {
    write_inputs(island_map, "0 0\n1 0\n")
    outcome = run_command("plan map course -o {each("map", "./course")}")
    expect outcome.exit_code == 2 and outcome.stderr.contains("would replace the map or the course")
    expect read_file("map") == island_map and read_file("course") == "0 0\n1 0\n"
  })
}

test "nor over a course that's named the same way twice" with scenarios {
  with_tool(() => {
    write_inputs("cell 5\nground\n....\n", "0 0\n3 0\n")
    outcome = run_command("plan map course -o course")
    expect outcome.exit_code == 2 and outcome.stdout == "" and outcome.stderr.contains("replace")
    expect read_file("course") == "0 0\n3 0\n"
  })
}
