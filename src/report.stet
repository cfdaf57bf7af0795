// Words a course's legs as a table, with their notes under it, and lists their routes' points.
import unicode
import ./course { Course }
import ./legs { Choices, Leg }
import ./notes { Note }
import ./route { Route, center_of }
import ./route_points
import ./terrain { CellSize, Terrain }

pub fn format(course: Course, legs: [Leg], notes: [Note?], cell_size: CellSize) -> Text {
  var rows: List<List<Text>> = [["leg", "straight", "route", "time", "next best"]]
  var straight_total = 0.0, route_total = 0.0, seconds_total = 0.0, note_lines = ""
  for i, leg in legs {
    (from, to) = (course.label(i), course.label(i + 1))
    straight = center_of(course.controls[i]).distance_to(center_of(course.controls[i + 1]))
    straight_total += straight

    var row: List<Text> = ["{from}-{to}", meters(straight, cell_size)]
    if leg is :runnable(choices) {
      length = choices.fastest.length()
      row.append([meters(length, cell_size), clock_time(choices.seconds), next_best(choices)])
      route_total += length
      seconds_total += choices.seconds
    } else {
      row.append(["-", "unreachable"])
    }

    rows.push(row)
    if notes[i] is some(note) { note_lines.add("{word_note(note, from, to)}\n") }
  }

  // A total that left out a leg would pass for the time of the whole course.
  if legs.all(leg => leg is :runnable(_)) {
    lengths = [straight_total, route_total].map(length => meters(length, cell_size))
    rows.push(["total", lengths[0], lengths[1], clock_time(seconds_total)])
  }

  table = unicode.format_table(rows, [:left, :right, :right, :right, :left])
  if note_lines.is_empty() { table } else { "{table}\n{note_lines}" }
}

// This follows the report, so it begins with a blank line unless it's empty.
pub fn format_points(terrain: Terrain, course: Course, legs: [Leg]) -> Text {
  var lines = ""
  for i, leg in legs {
    :runnable(choices) = leg else continue
    name = "{course.label(i)}-{course.label(i + 1)}"
    lines.add("{name} fastest: {points_of(terrain, choices.fastest)}\n")
    if choices.second is some(second) {
      lines.add("{name} next best: {points_of(terrain, second.route)}\n")
    }
  }

  if lines.is_empty() { lines } else { "\n{lines}" }
}

fn points_of(terrain: Terrain, route: Route) -> Text {
  route_points.along(terrain, route.cells).map(cell => "{cell.x} {cell.y}").join("  ")
}

fn word_note(note: Note, from: Str, to: Str) -> Text {
  unreachable = "{to} can't be reached from {from}"
  match note {
    :saves(seconds) => "{from}-{to}: ignoring the closures saves {clock_time(seconds)}"
    :ends_on_impassable => "{unreachable}: {to} is on impassable ground"
    :starts_on_impassable => "{unreachable}: {from} is on impassable ground"
    :cut_off => "{unreachable}: impassable ground blocks every way"
    :ends_on_closed => "{unreachable}: {to} is on closed ground"
    :starts_on_closed => "{unreachable}: {from} is on closed ground"
    :closed_off => "{unreachable}: closed ground blocks every way"
  }
}

fn next_best(choices: Choices) -> Text {
  second = choices.second else return "none"
  "+{clock_time(second.loss)} ({(100.0 * second.loss / choices.seconds).to_fixed(0)}%)"
}

fn meters(cell_widths: F64, cell_size: CellSize) -> Text {
  "{(cell_widths * cell_size).to_fixed(0)} m"
}

// Minutes and seconds. Orienteering results count minutes past the hour too, as in 75:20.
fn clock_time(seconds: F64) -> Text {
  whole = seconds.round()
  rest = whole.floor_mod(60.0)
  "{((whole - rest) / 60.0).to_fixed(0)}:{rest.to_fixed(0).pad_start(2, '0')}"
}

expect [0.0, 9.4, 59.5, 4520.0].map(clock_time) == ["0:00", "0:09", "1:00", "75:20"]
expect clock_time(6e19) == "1000000000000000000:00"
