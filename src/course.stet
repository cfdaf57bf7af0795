// A course is a list of controls, and any closures. The first control is the start, and the last is
// the finish.
import ./closures { Closure, Kind }
import ./grid { Cell }
import ./lines { Line, Mistake }
import ./terrain { Terrain }

pub data Course { controls: List<Cell>, closures: List<Closure> = [] } where controls.size >= 2

// The name that the report, and a sample's course file, give to a control.
pub fn Course.label(self, index: Int) -> Text {
  if index == 0 { "S" } else if index == @controls.size - 1 { "F" } else { "{index}" }
}

// Each line has a control's column and row, or a closure's word and then its points.
pub fn parse(text: Str, terrain: Terrain) -> Course {
  var controls = List<Cell>(), closures = List<Closure>()
  for line in lines.significant(text) {
    words = line.text.words().list()
    if Kind.from_name(words[0]) is some(kind) {
      closures.push(parse_closure(line, kind, words[1..], terrain))
    } else if words.size > 2 and words[0][0].is_letter() {
      fail line.mistake("a closure has to begin with 'barrier', 'area' or 'passage'")
    } else {
      controls.push(parse_point(line, words, terrain))
    }
  }

  if controls.size < 2 {
    fail Mistake { line: none, message: "a course needs at least a start and a finish" }
  }

  Course { controls, closures }
}

fn parse_closure(line: Line, kind: Kind, words: [Str], terrain: Terrain) -> Closure {
  points = words.chunks(2).map(pair => parse_point(line, pair, terrain))
  if points.size < kind.min_points {
    fail line.mistake("this {kind.name} needs at least {kind.min_points} points")
  }

  Closure { kind, points }
}

fn parse_point(line: Line, words: [Str], terrain: Terrain) -> Cell {
  [some(x), some(y)] = words.map(word => word.to_int())
    else fail line.mistake("expected a column and a row, as in '120 45'")

  point = Cell { x, y }
  if not terrain.ground.has(point) {
    (last_x, last_y) = (terrain.ground.width - 1, terrain.ground.height - 1)
    fail line.mistake("the map only has columns 0 to {last_x} and rows 0 to {last_y}")
  }

  point
}
