// These tests run the real main on a simulated machine.
import server/scenarios { CommandResult, read_file, run_command, write_file }

fn with_tool(scene: fn()) { scenarios.run(main, autostart: false, scene) }

test "the command explains itself" with scenarios {
  with_tool(() => { expect run_command("--help").stdout.contains("usage") })
}

test "sample saves a map and a course" with scenarios {
  with_tool(() => {
    expect run_command("sample map course --size 5 --seed 3") == CommandResult {}
    terrain = sample.make_terrain(5, 3)
    expect read_file("map") == map_file.format(terrain)
    expect read_file("course") == sample.make_course(terrain, 3).format()
  })
}

test "sample writes nothing if either name is taken" with scenarios {
  with_tool(() => {
    write_file("mine", "my work")
    expect run_command(each("sample mine new", "sample new mine"))
      == CommandResult { exit_code: 2, stderr: "legs: \"mine\": it already exists\n" }
    expect read_file("mine") == "my work"
    expect read_file("new") is none
  })
}
