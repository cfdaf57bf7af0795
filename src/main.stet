// legs: plans the legs of an orienteering course. Only this module touches files and the terminal.
import cli
import cores
import file_changes
import io
import system
import ./course { Course }
import ./cross_check
import ./legs
import ./lines { Mistake }
import ./map_file
import ./map_reader
import ./notes
import ./picture { Picture }
import ./report
import ./sample
import ./terrain { Terrain }

// Finds the fastest route and the likely time for each leg of an orienteering course.
type Command =
  // draw each leg's fastest route, and report its time
  | plan(map: cli.File, course: cli.File, PlanOptions)
  | check(map: cli.File, course: cli.File)  // compare the vector sweeps with the plain ones
  | sample(map: cli.File, course: cli.File, SampleOptions)  // make up a map and a course

data PlanOptions {
  out: cli.File?,  // where to save the picture, in place of routes.png
  points: Bool,    // list each route as a few points, for test running
}

data SampleOptions {
  size: SampleSize = 708,  // the map's width and height, in cells
  seed: u16 = 1,           // each seed gives a different map
}

type SampleSize = Int where 1 <= it <= 10_000

Command is cli.Cli
PlanOptions is cli.Cli { out as "-o --out PNG" }
SampleOptions is cli.Cli

// The exit codes other than 0.
const bad_news = 1  // The command did its work, and found something wrong.
const trouble = 2   // It couldn't do its work.

type BadFile { name: Text, mistake: Mistake }

BadFile is Shown {
  fn text(self) -> LogLine {
    message = system.unquoted_line(@mistake.message)
    match @mistake.line {
      some(line) => "{@name}, line {line}: {message}"
      none => "{@name}: {message}"
    }
  }
}

// A byte that isn't UTF-8 does no harm in a comment, and anywhere else is reported with its line.
fn parse_file<T: Owned>(file: cli.File, parse: fn(Str) -> T fails Mistake) -> T {
  text = io.read(file.path()).utf8_lossy()
  parse(text) catch mistake { fail BadFile { name: file.text(), mistake } }
}

// Returns none for a map that's small, isn't in a regular file or has a mistake.
fn read_large_map(path: Path) -> Terrain? {
  stat = try io.stat(path)
  if stat.kind is not :file or stat.size <= map_reader.best_piece_size { return none }

  cores.use_huge_pages()
  file = io.open(path)
  file.fail_if_changed(() => {
    map_reader.read(
      file.size(),
      map_reader.best_piece_size,
      (at, edit into) => file.read_at(at, edit into),
    )
  })
}

// The terrain has the course's closures in place.
fn read_inputs(map: cli.File, controls: cli.File) -> (Terrain, Course) {
  // If anything goes wrong, reading it the plain way will either work or say what's wrong.
  large = read_large_map(map.path()) catch _ { none }
  terrain = large else parse_file(map, map_file.parse)
  parsed = parse_file(controls, text => course.parse(text, terrain))
  (terrain.with_closures(parsed.closures), parsed)
}

// Saves it all or nothing, as io.save does. Only that can write to a device, and only all at once.
fn save_picture(path: Path, drawing: Picture) {
  file_changes.save_by_writer(path, (edit writer) => {
    writer = drawing.encode(writer.take(), (edit file, bytes) => file.add(bytes))
  }) catch io.Error { reason: :invalid, .. } {
    io.save(path, drawing.encode(List<u8>(), (edit file, bytes) => file.extend(bytes)))
  }
}

fn plan(map: cli.File, controls: cli.File, options: PlanOptions) -> u8 {
  out: Path = if options.out is some(file) { file.path() } else { "routes.png" }
  if io.is_same_file(out, map.path()) or io.is_same_file(out, controls.path()) {
    return cli.report(cli.invalid("legs", "the picture would replace the map or the course"))
  }

  (terrain, course) = read_inputs(map, controls)
  planned = legs.plan(terrain, course)
  leg_notes = notes.on_legs(terrain, course, planned)
  save_picture(out, picture.draw(terrain, course, planned))
  var text = report.format(course, planned, leg_notes, terrain.cell_size)
  if options.points { text.add(report.format_points(terrain, course, planned)) }
  io.write_stdout(text)
  if planned.all(leg => leg is :runnable(_)) { 0 } else { bad_news }
}

fn check(map: cli.File, controls: cli.File) -> u8 {
  (terrain, course) = read_inputs(map, controls)
  differing = cross_check.count_differences(terrain, course.controls)
  compared = terrain.ground.values.size * course.controls.size
  io.write_stdout(
    "{differing.with_commas()} of {compared.with_commas()} times differ from the plain version's\n"
  )

  if differing == 0 { 0 } else { bad_news }
}

// Never replaces a file, since the same two names given to another command are a setter's own work.
fn save_sample(map_path: Path, course_path: Path, options: SampleOptions) -> u8 {
  for path in [map_path, course_path] {
    if io.exists(path) { fail io.error(path, :exists) }
  }

  terrain = sample.make_terrain(options.size, options.seed)
  save_new_or_nothing(map_path, map_file.format(terrain))
  save_new_or_nothing(course_path, sample.course_text(terrain, options.seed)) catch e {
    take_back(map_path)
    fail e
  }

  0
}

// If it's the last sync that fails, io.save_new fails with `other` and leaves its file in place.
fn save_new_or_nothing(path: Path, text: Str) {
  io.save_new(path, text) catch e {
    if e.reason is :other { take_back(path) }
    fail e
  }
}

// The failure that led here is the one to report, so trouble with this is only mentioned.
fn take_back(path: Path) {
  io.remove(path) catch e { Log.line("legs: a file may be left behind: {e}") }
}

fn run(command: Command) -> u8 {
  match command {
    :plan(map, course, options) => plan(map, course, options)
    :check(map, course) => check(map, course)
    :sample(map, course, options) => save_sample(map.path(), course.path(), options)
  }
}

fn main() -> u8 {
  command = cli.read<Command>("legs") catch e { return cli.report(e) }
  run(command) catch e { io.report(trouble, "legs: {e}") }
}
