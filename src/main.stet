// legs: plans the legs of an orienteering course. Only this module touches files and the terminal.
import cli
import io
import system
import ./map_file
import ./sample

// Finds the fastest route and the likely time for each leg of an orienteering course.
type Command =
  | sample(map: cli.File, course: cli.File, SampleOptions)  // make up a map and a course

data SampleOptions {
  size: SampleSize = 708,  // the map's width and height, in cells
  seed: u16 = 1,           // each seed gives a different map
}

type SampleSize = Int where 1 <= it <= 10_000

Command is cli.Cli
SampleOptions is cli.Cli

// Never replaces a file, since the same two names given to another command are a setter's own work.
fn save_sample(map_path: Path, course_path: Path, options: SampleOptions) -> u8 {
  for path in [map_path, course_path] {
    if io.exists(path) { fail io.error(path, :exists) }
  }

  terrain = sample.make_terrain(options.size, options.seed)
  io.save_new(map_path, map_file.format(terrain))
  io.save_new(course_path, sample.make_course(terrain, options.seed).format())
  0
}

fn run(command: Command) -> u8 {
  match command {
    :sample(map, course, options) => save_sample(map.path(), course.path(), options)
  }
}

fn main() -> u8 {
  command = cli.read<Command>("legs") catch e { return cli.report(e) }
  run(command) catch e { io.report(2, "legs: {e}") }
}
