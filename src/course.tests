import ./map_file

fn three_by_two() -> Terrain { map_file.parse("cell 5\nground\n...\n..~") }

test "a course lists its controls in order" {
  course = parse("0 0 ; the start\n\n2 1\n 1\t0\n0 0\n", three_by_two())
  expect course.controls.map(cell => (cell.x, cell.y)) == [(0, 0), (2, 1), (1, 0), (0, 0)]
  expect List.filled_by(4, index => course.label(index)) == ["S", "1", "2", "F"]
}

test "a control that's off the map is refused" {
  expect parse("0 0\n{each("3 0", "0 2", "-1 0", "0 -1")}", three_by_two()) fails Mistake {
    line: 2,
    message: "the map only has columns 0 to 2 and rows 0 to 1",
  }
}

test "a line that isn't two whole numbers is refused" {
  expect parse(
    "0 0\n{each("1", "1 1 1", "1.5 1", "a b", "1 99999999999999999999")}",
    three_by_two(),
  ) fails Mistake { line: 2, message: "expected a column and a row, as in '120 45'" }
}

test "a course with no leg is refused" {
  expect parse(each("", "1 1"), three_by_two()) fails Mistake {
    line: none,
    message: "a course needs at least a start and a finish",
  }
}

test "blank lines and comments count toward a mistake's line" {
  text = "; a course\r\n\r\n0 0 ; S\r\n ;1 1\r\n{each("3 0", "1")}\r\n1 1\r\n"
  expect parse(text, three_by_two()) fails Mistake { line: 5, .. }
}

test "closures may stand anywhere among the controls, and get no number" {
  text = "passage 0 0  1 1\n0 0\narea 0 0\t2 0 2 1 ; a crop\n1 0\n2 1\n barrier 1 1 1 1 0 1\n"
  course = parse(text, three_by_two())
  expect course.controls.map(cell => (cell.x, cell.y)) == [(0, 0), (1, 0), (2, 1)]
  expect course.closures.map(closure => closure.kind) == [:passage, :area, :barrier]
  expect course.closures[2].points.map(cell => (cell.x, cell.y)) == [(1, 1), (1, 1), (0, 1)]
  expect parse("0 0\nbarrier 0 0 1 1", three_by_two()) fails Mistake { line: none, .. }
}

test "a mistake in a closure is reported with its line" {
  unknown = "a closure has to begin with 'barrier', 'area' or 'passage'"
  (line, message) = each(
    ("fence 0 0  1 1", unknown),
    ("Barrier 0 0  1 1", unknown),
    ("barrier", "this barrier needs at least 2 points"),
    ("barrier 0 0", "this barrier needs at least 2 points"),
    ("passage 0 0", "this passage needs at least 2 points"),
    ("area 0 0  1 1", "this area needs at least 3 points"),
    ("barrier 0 0  1 1  2", "expected a column and a row, as in '120 45'"),
    ("barrier 0 0  1 0.5", "expected a column and a row, as in '120 45'"),
    ("area 0 0  1 1  3 0", "the map only has columns 0 to 2 and rows 0 to 1"),
    ("passage 0 -1  1 1", "the map only has columns 0 to 2 and rows 0 to 1"),
  )

  expect parse("0 0\n\n{line}\n1 1", three_by_two()) fails Mistake(mistake)
    and mistake == Mistake { line: 3, message }
}
