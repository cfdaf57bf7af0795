// A course is a list of controls. The first is the start, and the last is the finish.
import ./grid { Cell }
import ./lines { Line, Mistake }
import ./terrain { Terrain }

pub data Course { controls: List<Cell> } where controls.size >= 2

// The name that the report and the picture give to a control.
pub fn Course.label(self, index: Int) -> Text {
  if index == 0 { "S" } else if index == @controls.size - 1 { "F" } else { "{index}" }
}

// Each line has a control's column and row.
pub fn parse(text: Str, terrain: Terrain) -> Course {
  controls = lines.significant(text).map(line => parse_control(line, terrain))
  if controls.size < 2 {
    fail Mistake { line: none, message: "a course needs at least a start and a finish" }
  }

  Course { controls }
}

fn parse_control(line: Line, terrain: Terrain) -> Cell {
  [some(x), some(y)] = line.text.words().map(word => word.to_int())
    else fail line.mistake("expected a column and a row, as in '120 45'")

  control = Cell { x, y }
  if not terrain.ground.has(control) {
    (last_x, last_y) = (terrain.ground.width - 1, terrain.ground.height - 1)
    fail line.mistake("the map only has columns 0 to {last_x} and rows 0 to {last_y}")
  }

  control
}

pub fn Course.format(self) -> Text {
  var text = "; column row\n"
  for index, control in @controls { text.add("{control.x} {control.y} ; {@label(index)}\n") }
  text
}
