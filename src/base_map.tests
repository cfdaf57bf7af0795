import sim
import ./elevations { Elevation }
import ./map_file
import ./plain_picture
import ./sample
import ./test_maps { Recipe }

fn painted(view: View, first: Int, count: Int) -> List<Pixel> {
  var rows = List.filled(3 * view.width() * count, u8(0))
  view.paint(first, edit rows)
  rows.chunks(3).map(pixel => [pixel[0], pixel[1], pixel[2]])
}

test "a contour runs where the ground passes a multiple of 5 m" {
  terrain = map_file.parse("cell 30\nground\n...\nelevations\n1 5 9")
  row = painted(View { terrain, scale: 5 }, margin, 1)
  expect List.filled_by(15, x => x).filter(x => row[margin + x] != color_of(:forest)) == [7]
}

// Paints the map and two rows of paper on each side of it, in bands of seven rows.
fn matches_plain(terrain: Terrain, scale: Int) -> Bool {
  view = View { terrain, scale }
  for first in margin - 2..view.height() - margin + 2 by 7 {
    plain = List.filled_by(7 * view.width(), i => {
      plain_picture.map_color(terrain, scale, Cell {
        x: i % view.width(),
        y: first + i / view.width(),
      })
    })

    if painted(view, first, 7) != plain { return false }
  }

  true
}

test "a generated map is drawn as the plain version draws it" (recipe: Recipe, scale: u8) {
  expect matches_plain(recipe.terrain(), 1 + scale % 3)
}

test "so is a sample" {
  expect matches_plain(sample.make_terrain(each(64, 70), 1), each(1, 2, 3))
}

test "so is ground that's on a contour, halfway between two, or a hair from either" (
  recipe: Recipe,
) {
  heights: [Elevation; 9] = [0.0, 1e-30, -1e-30, 2.5, -2.5, 2.499_999_8, 25.0, 24.999_998, -25.0]
  made = recipe.terrain()
  terrain = Terrain {
    ..made,
    elevations: elevations.filled_by(recipe.width, recipe.height, _ => heights[Sim.below(9)]),
  }

  expect matches_plain(terrain, each(1, 2))
}
