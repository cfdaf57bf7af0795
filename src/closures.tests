import ./plain_closures
import ./test_maps

fn closure(kind: Kind, points: [(Int, Int)]) -> Closure {
  Closure { kind, points: points.map(((x, y)) => Cell { x, y }) }
}

// The rows of a map that's five cells square, with an x for each closed cell.
fn drawn(closures: [Closure]) -> Text {
  closed = closed_cells(closures, 5, 5)
  List
    .filled_by(5, y => {
      List.filled_by(5, x => if closed.has(Cell { x, y }) { "x" } else { "." }).join("")
    })
    .join(" ")
}

test "a barrier closes the cells that it passes through, but not those it touches at a corner" {
  expect drawn([closure(:barrier, [(0, 0), (3, 1)])]) == "xx... ..xx. ..... ..... ....."
  expect drawn([closure(:barrier, [(0, 0), (2, 1)])]) == "xx... .xx.. ..... ..... ....."
  expect drawn([closure(:barrier, [(4, 0), (2, 2), (2, 4)])]) == "....x ...x. ..x.. ..x.. ..x.."
}

test "a closure whose points are all the same covers one cell" {
  expect drawn([closure(each(Kind.barrier, :area), [(1, 1); 3])]) == "..... .x... ..... ..... ....."
}

const square = [(0, 0), (4, 0), (4, 4), (0, 4)]

test "an outline that goes round twice has nothing inside, but two areas don't cancel" {
  once = closure(:area, square)
  expect drawn([closure(:area, once.points.map(cell => (cell.x, cell.y)) + square.list())])
    == "xxxxx x...x x...x x...x xxxxx"
  expect drawn([once, once]) == "xxxxx xxxxx xxxxx xxxxx xxxxx"
}

test "a passage reopens the cells that it touches at a corner too, wherever it's listed" {
  (area, passage) = (closure(:area, square), closure(:passage, [(0, 0), (3, 3)]))
  expect drawn(each([area, passage], [passage, area])) == "..xxx ...xx x...x xx..x xxxxx"
}

fn matches_plain(closures: [Closure], width: Size, height: Size) -> Bool {
  closed = closed_cells(closures, width, height)
  grid.filled_by(width, height, cell => closed.has(cell))
    == grid.filled_by(width, height, cell => plain_closures.is_closed(closures, cell))
}

test "the closed cells are the plain version's" (seed: u32) {
  (width, height) = each((1, 4), (7, 7), (24, 20), (140, 5))
  expect matches_plain(test_maps.make_closures(width, height, seed), width, height)
}

test "so they are for a line at each slant" {
  line = [(4, 4), (each(0..9), each(0..9))]
  expect matches_plain([closure(:barrier, line)], 9, 9)
  expect matches_plain(
    [closure(:area, [(0, 0), (8, 0), (8, 8), (0, 8)]), closure(:passage, line)],
    9,
    9,
  )
}
