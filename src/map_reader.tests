import sim
import ./sample
import ./test_maps { Recipe }

fn read_bytes(text: [u8], size: Size) -> Terrain? {
  read(text.size, size, (at, edit into) => {
    part = text[min(at, text.size)..].first_items(into.size)
    into[..part.size].copy_from(part)
    part.size
  })
}

fn plain_read(text: [u8]) -> Terrain? {
  map_file.parse(text.utf8_lossy()) catch _ { none }
}

const untidy = "\u{feff}cell 2.5 ; m\r\n\n\u{a0}\n ground\n=_., ;é\r\n\t#~*.\nelevations\n1 2  3 4;\n-5\t6.5 7e1 +8"

test "a map is read the same wherever its pieces end" {
  terrain = read_bytes(untidy, each(1..untidy.size + 2))
  expect terrain is not none and terrain == plain_read(untidy)
}

test "so is a map with no elevations, and a sample" {
  expect read_bytes("cell 1\nground\n.~\n", 5) == map_file.parse("cell 1\nground\n.~\n")
  terrain = sample.make_terrain(150, 1)
  expect read_bytes(map_file.format(terrain), each(100, 9000, best_piece_size)) == terrain
}

test "a generated map is read back" (recipe: Recipe, size: u8) {
  terrain = recipe.terrain()
  expect read_bytes(map_file.format(terrain), 1 + Int(size)) == terrain
}

test "a damaged map is refused exactly when the plain reader refuses it" (size: u8, byte: u8) {
  var text = copy untidy.bytes
  at = Sim.below(text.size)
  match Sim.below(4) {
    0 => text.truncate(at)
    1 => text.remove_range(at, min(at + 1 + Sim.below(12), text.size))
    2 => text.insert(at, sim.one_of([byte, '\n', ';', ' ', '.', '1']))
    else => text[at] = byte
  }

  expect read_bytes(text, 1 + Int(size)) == plain_read(text)
}

test "lines that are out of order are refused" {
  pieces = ["cell 1", "ground", "..", "elevations", "1 2"]
  text = List.filled_by(each(0..6), _ => pieces[each(0..5)]).join("\n")
  expect read_bytes(text, 64) == plain_read(text)
}
