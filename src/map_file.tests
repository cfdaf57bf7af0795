import sim
import ./test_maps { Recipe }

const small_map = """
  ; A comment, and then a blank line.

  cell 2.5
  ground
  =_.,  ; A row may have a comment too.
  #~*.
  elevations
  1 2 3 4
  -5   6.5 7 8
  """

fn elevations_of(terrain: Terrain) -> List<F32> {
  (width, height) = (terrain.ground.width, terrain.ground.height)
  grid.filled_by(width, height, cell => F32(terrain.elevations.at(cell))).values
}

test "a map is read row by row from the north" {
  terrain = parse(small_map)
  expect terrain.cell_size == 2.5
  expect (terrain.ground.width, terrain.ground.height) == (4, 2)
  expect terrain.ground.values
    == [:path, :field, :forest, :marsh, :cliff, :water, :thicket, :forest]
  expect elevations_of(terrain) == [1.0, 2.0, 3.0, 4.0, -5.0, 6.5, 7.0, 8.0]
}

test "a map that was saved on Windows reads the same" {
  expect parse("\u{feff}" + small_map.replace("\n", "\r\n")) == parse(small_map)
}

expect elevations_of(parse("cell 1\nground\n..")) == [0.0, 0.0]

// The line and the message that a map is refused with.
fn refusal(text: Str) -> Text {
  _ = parse(text) catch e { return "{e.line else 0}: {e.message}" }
  "accepted"
}

test "each mistake is reported with its line" {
  expect refusal("") == "0: a map needs a cell size, and then its ground"
  expect refusal("size 5\nground\n.") == "1: expected a cell's width in meters, as in 'cell 5'"
  expect refusal("cell 5\n\n...") == "3: expected the word 'ground'"
  expect refusal("cell 5\nground\nelevations") == "2: the ground has no rows"
  expect refusal("cell 5\nground\n..\n.é") == "4: column 1 isn't one of the symbols = _ . , * ~ #"
  expect refusal("cell 5\nground\n..\n...") == "4: expected 2 cells, but found 3"
  expect refusal("cell 5\nground\n..\nelevations") == "4: expected 1 row, but found 0"
  expect refusal("cell 5\nground\n..\nelevations\n1 2\n3 4") == "4: expected 1 row, but found 2"
  expect refusal("cell 5\nground\n..\nelevations\n1") == "5: expected 2 cells, but found 1"
}

test "a cell size that's out of range is refused" {
  size = each("0", "-5", "0.09", "1001", "nan", "inf", "five")
  expect refusal("cell {size}\nground\n.") == "1: a cell's width has to be from 0.1 to 1000 meters"
}

test "an elevation that's out of range is refused" {
  elevation = each("10001", "-10001", "nan", "inf", "1e99", "high")
  expect refusal("cell 5\nground\n..\nelevations\n1 {elevation}")
    == "5: column 1 isn't an elevation from -10000 to 10000 meters"
}

test "a damaged map is read or refused, and never causes a panic" (position: u8, new_byte: u8?) {
  var damaged = copy small_map.bytes
  at = Int(position) % damaged.size
  if new_byte is some(byte) { damaged[at] = byte } else { damaged.truncate(at) }
  _ = refusal(damaged.utf8_lossy())
}

test "a mistake on any line is reported with that line, comments and all" (recipe: Recipe) {
  rows = format(recipe.terrain()).lines().map(line => "{line}")

  // A spoiled heading is read as more ground, and so is a mistake on its own line too.
  spoiled = Sim.below(rows.size)
  var written = List<Text>(), expected = 0
  for i, row in rows {
    while Sim.below(4) == 0 {
      written.push(sim.one_of(["", " \t", "; cell 5", ";elevations"]))
    }

    written.push(if i == spoiled { row + sim.one_of(["?", " 1", " ."]) } else { row })
    if i == spoiled { expected = written.size }
  }

  text = written.join(sim.one_of(["\n", "\r\n", " ; a remark\n"]))
  expect refusal(text).starts_with("{expected}: ")
}
