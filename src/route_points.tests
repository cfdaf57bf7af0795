import ./course { Course }
import ./legs
import ./plain_beeline
import ./plain_route_points
import ./test_maps { Recipe, level, level_forest }

fn at(x: Int, y: Int) -> Cell { Cell { x, y } }

fn forest() -> Terrain { level_forest(3.0, 20, 15) }

fn points_in_forest(cells: [Cell]) -> List<Cell> { along(forest(), cells) }

// The cells along straight runs between these corners.
fn walk(corners: [Cell]) -> List<Cell> {
  var cell = corners[0]
  var cells: List<Cell> = [cell]
  for corner in corners {
    while cell != corner {
      cell = at(cell.x + (corner.x - cell.x).sign(), cell.y + (corner.y - cell.y).sign())
      cells.push(cell)
    }
  }

  cells
}

test "a route of one cell lists it twice, and one of two lists both" {
  expect points_in_forest([at(3, 4)]) == [at(3, 4), at(3, 4)]
  expect points_in_forest([at(3, 4), at(3, 5)]) == [at(3, 4), at(3, 5)]
}

test "a wiggle of just two cells gets no point" {
  expect points_in_forest(walk([at(0, 0), at(0, 2), at(9, 2), at(9, 0)])) == [at(0, 0), at(9, 0)]

  // The corner is 10/5 of a cell from the slanting piece.
  expect points_in_forest(walk([at(0, 0), at(0, 1), at(2, 1), at(2, 4), at(4, 4), at(4, 3)]))
    == [at(0, 0), at(4, 3)]
}

test "of the cells that are farthest, the earliest is added" {
  cells = walk([at(0, 0), at(5, 0), at(5, 3), at(12, 3), at(12, 0), at(18, 0)])
  expect points_in_forest(cells) == [at(0, 0), at(5, 0), at(5, 3), at(18, 0)]
  expect points_in_forest(cells.reversed()) == [at(18, 0), at(12, 0), at(12, 3), at(0, 0)]
}

test "a hairpin past either end of a piece gets a point, though it keeps near the piece's bearing" {
  cells = walk([at(0, 0), at(9, 0), at(9, 2), at(4, 2), at(4, 1)])
  expect points_in_forest(cells) == [at(0, 0), at(9, 0), at(4, 1)]
  expect points_in_forest(cells.reversed()) == [at(4, 1), at(9, 2), at(0, 0)]
}

test "distances on a very wide map don't overflow" {
  far = 1_000_000_000
  expect scaled_gap(at(0, 0), at(far, 0), at(5, far)) == i128(far * far) * (far * far)
}

type Coordinate = Int where 0 <= it <= 14

test "the points of any walk are the plain version's" (corners: [(Coordinate, Coordinate)]) {
  cells = walk([at(7, 7)] + corners.map(((x, y)) => at(x, y)))
  expect points_in_forest(cells) == plain_route_points.along(forest(), cells)
}

test "a wiggle gets points if it goes round a cliff, but not round a thicket" {
  cells = walk([at(0, 0), at(3, 0), at(3, 1), at(5, 1), at(5, 0), at(8, 0)])
  expect along(level(["....*....", "........."]), cells) == [at(0, 0), at(8, 0)]
  expect along(level(["....#....", "........."]), cells) == [at(0, 0), at(3, 1), at(8, 0)]
}

test "a planned route's points are the plain version's, and each piece can be run" (
  recipe: Recipe,
) {
  terrain = recipe.closed_terrain()
  for leg in legs.plan(terrain, Course { controls: recipe.controls(12) }) {
    :runnable(choices) = leg else continue
    for route in [choices.fastest, choices.second?.route else choices.fastest] {
      points = along(terrain, route.cells)
      expect points == plain_route_points.along(terrain, route.cells)
      for i in 1..points.size {
        expect plain_beeline.is_passable(terrain, points[i - 1], points[i])
      }
    }
  }
}
