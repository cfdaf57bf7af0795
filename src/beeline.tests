import ./closures { Closure }
import ./plain_beeline
import ./test_maps { Recipe, level }

// From the northwest cell to the southeast, which has to be the same backward and in a mirror.
fn can_cross(rows: [Str]) -> Bool {
  mirrored = rows.map(row => row.bytes.reversed().utf8_lossy())
  (east, south) = (rows[0].size - 1, rows.size - 1)
  answers = [(level(rows), 0, east), (level(mirrored.map(row => row[..])), east, 0)].flat_map(
    ((terrain, from, to)) => {
      (a, b) = (Cell { x: from, y: 0 }, Cell { x: to, y: south })
      [is_passable(terrain, a, b), is_passable(terrain, b, a)]
    }
  )

  expect answers.all(answer => answer == answers[0])
  answers[0]
}

test "slow ground can be crossed, but not water or a cliff" {
  expect can_cross([".,*_="])
  expect not can_cross(["..~.."]) and not can_cross([".", "#", "."])
  expect can_cross(["..#", "#.."]) and not can_cross(["...", ".#."])
}

test "a line may touch a cliff's corner, but not slip between two" {
  expect can_cross([".#", ".."]) and can_cross([".##", "..#", "#.."])
  expect not can_cross([".#", "~."])
  expect can_cross(["..#.", "...."]) and not can_cross(["..#.", ".#.."])
}

test "a barrier can only be crossed by a passage" {
  (a, b) = (Cell { x: 0, y: 0 }, Cell { x: 3, y: 3 })
  barrier = Closure { kind: :barrier, points: [Cell { x: 3, y: 0 }, Cell { x: 0, y: 3 }] }
  passage = Closure { kind: :passage, points: [a, b] }
  forest = level(["....", "....", "....", "...."])
  expect not is_passable(forest.with_closures([barrier]), a, b)
  expect is_passable(forest.with_closures([barrier, passage]), a, b)
}

test "the answer is the plain version's" (recipe: Recipe) {
  (terrain, a) = (recipe.closed_terrain(), recipe.cell(0))
  for y in a.y - 5..=a.y + 5 {
    for x in a.x - 5..=a.x + 5 {
      b = Cell { x, y }
      expect is_passable(terrain, a, b) == plain_beeline.is_passable(terrain, a, b)
    }
  }
}
