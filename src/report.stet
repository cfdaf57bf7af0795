// Words a course's legs as a table.
import unicode
import ./course { Course }
import ./legs { Choices, Leg }
import ./route { center_of }
import ./terrain { CellSize }

pub fn format(course: Course, legs: [Leg], cell_size: CellSize) -> Text {
  var rows: List<List<Text>> = [["leg", "straight", "route", "time", "next best"]]
  var straight_total = 0.0, route_total = 0.0, seconds_total = 0.0, problems = ""
  for i, leg in legs {
    (from, to) = (course.label(i), course.label(i + 1))
    straight = center_of(course.controls[i]).distance_to(center_of(course.controls[i + 1]))
    straight_total += straight

    var row: List<Text> = ["{from}-{to}", meters(straight, cell_size)]
    unreachable = "{to} can't be reached from {from}"
    match leg {
      :runnable(choices) => {
        length = choices.fastest.length()
        row.append([meters(length, cell_size), clock_time(choices.seconds), next_best(choices)])
        route_total += length
        seconds_total += choices.seconds
      }
      :starts_on_impassable => problems.add("{unreachable}: {from} is on impassable ground\n")
      :ends_on_impassable => problems.add("{unreachable}: {to} is on impassable ground\n")
      :cut_off => problems.add("{unreachable}: impassable ground blocks every way\n")
    }

    if leg is not :runnable(_) { row.append(["-", "unreachable"]) }
    rows.push(row)
  }

  // A total that left out a leg would pass for the time of the whole course.
  if problems.is_empty() {
    lengths = [straight_total, route_total].map(length => meters(length, cell_size))
    rows.push(["total", lengths[0], lengths[1], clock_time(seconds_total)])
  }

  table = unicode.format_table(rows, [:left, :right, :right, :right, :left])
  if problems.is_empty() { table } else { "{table}\n{problems}" }
}

fn next_best(choices: Choices) -> Text {
  second = choices.second else return "none"
  "+{clock_time(second.loss)} ({(100.0 * second.loss / choices.seconds).to_fixed(0)}%)"
}

fn meters(cell_widths: F64, cell_size: CellSize) -> Text {
  "{(cell_widths * cell_size).to_fixed(0)} m"
}

// Minutes and seconds. Orienteering results count minutes past the hour too, as in 75:20.
fn clock_time(seconds: F64) -> Text {
  whole = seconds.round()
  rest = whole.floor_mod(60.0)
  "{((whole - rest) / 60.0).to_fixed(0)}:{rest.to_fixed(0).pad_start(2, '0')}"
}

expect [0.0, 9.4, 59.5, 4520.0].map(clock_time) == ["0:00", "0:09", "1:00", "75:20"]
expect clock_time(6e19) == "1000000000000000000:00"
