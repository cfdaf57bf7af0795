// What `sample` saves, and what it leaves behind if it fails.
import sim
import server/scenarios { CommandResult, main_host, read_file, run_command, write_file }
import ./main { with_tool }
import ./map_file
import ./sample

test "sample saves a map and a course" with scenarios {
  with_tool(() => {
    expect run_command("sample map course --size 5 --seed 3") == CommandResult {}
    terrain = sample.make_terrain(5, 3)
    expect read_file("map") == map_file.format(terrain)
    expect read_file("course") == sample.course_text(terrain, 3)
  })
}

test "sample writes nothing if either name is taken" with scenarios {
  with_tool(() => {
    write_file("mine", "my work")
    expect run_command(each("sample mine new", "sample new mine"))
      == CommandResult { exit_code: 2, stderr: "legs: \"mine\": it already exists\n" }
    expect read_file("mine") == "my work"
    expect read_file("new") is none
  })
}

test "a sample that fails doesn't get in the way of the next try" with scenarios {
  with_tool(() => {
    course = each("missing/demo.course", "demo.map", "./demo.map")
    failed = run_command("sample demo.map {course} --size 60")
    expect failed.exit_code == 2 and failed.stdout == "" and failed.stderr.contains(course)
    expect read_file("demo.map") is none
    expect run_command("sample demo.map demo.course --size 60") == CommandResult {}
  })
}

// Hidden ones too.
fn file_names() -> List<Text> { main_host().edit_disk(disk => disk.files.keys().sorted()) }

// More than a sample makes.
const many_calls = 80

test "whichever change to the disk fails, sample saves both files or nothing" with scenarios {
  with_tool(() => {
    write_file("mine", "my work")
    changes_before = each(0..=many_calls)
    main_host().edit_disk(disk => { disk.failing_changes = [changes_before] })
    has_failed = run_command("sample map course --size 5").exit_code != 0
    expect file_names() == if has_failed { ["mine"] } else { ["course", "map", "mine"] }
    expect read_file("mine") == "my work"
  })
}

// If io.save_new can't inspect the hidden file that it has just made, it leaves that to the next
// save.
test "whichever call to the disk fails, the next sample works and leaves no litter" with scenarios {
  with_tool(() => {
    calls_before = each(0..=many_calls)
    main_host().edit_disk(disk => { disk.failing_calls = [calls_before] })
    has_failed = run_command("sample map course --size 5").exit_code != 0
    unused_faults = main_host().edit_disk(disk => replace(edit disk.failing_calls, []))
    expect calls_before < many_calls or not unused_faults.is_empty()

    if has_failed {
      expect run_command("sample map course --size 5") == CommandResult {}
    }

    expect file_names() == ["course", "map"]
  })
}

test "sample keeps a file that someone else saves while it runs" with scenarios {
  with_tool(() => {
    name = each("map", "course")
    (outcome, was_first) = sim.pause_at_file_operation(
      each(1..=many_calls),
      1m,
      () => run_command("sample map course --size 5"),
      _ => {
        is_free = read_file(name) is none
        if is_free { write_file(name, "my work") }
        is_free
      },
    )

    if was_first == true {
      expect outcome.exit_code == 2 and file_names() == [name] and read_file(name) == "my work"
    } else {
      expect outcome == CommandResult {} and file_names() == ["course", "map"]
    }
  })
}

test "of two samples that share a name, the one that fails leaves nothing" with scenarios {
  with_tool(() => {
    second = "sample {each("map other", "other course")} --size 5"
    scenarios.check_concurrent("sample map course --size 5", second)
  })
}
