// Draws a course's closures over the map, under its routes and controls.
//
// A cell may be just one pixel, so lines and gaps are drawn wider than they are. A line's extra
// width gives way to routes, passages and other lines' gaps, but its own cells only to its gates.
import ./base_map { View, margin }
import ./cell_set { CellSet }
import ./closures { Closure }
import ./gates
import ./grid { Cell }
import ./legs { Leg }
import ./png_file { Pixel }

// These are in pixels.
const line_reach = 2  // how far a line spreads to each side of its middle
const min_gap = 7
const hatch_spacing = 10

// A route's pen can ink a cell that's this many steps from the route.
const pen_steps = 3

pub type Overprint {
  solid: CellSet,    // pixels, from the map's first
  hatched: CellSet,  // cells

  // The cells that a route may ink, none of which is across a barrier from it.
  pub readonly beside_routes: CellSet,
}

// Returns none if there are no closures.
pub fn of_course(view: View, list: [Closure], legs: [Leg]) -> Overprint? {
  closed = view.terrain.closed else return none
  passages = closures.passage_cells(list, closed.width, closed.height)
  beside_routes = cells_beside_routes(legs, closed)
  thin = thin_lines(list, closed, view.scale)
  spread = widening(view.scale) + line_reach
  found = gates.find(view.terrain, list, spread.ceil_div(view.scale))

  var gaps = found.open.enlarged(view.scale)
  for _ in 0..spread { gaps = gaps.grown(with_corners: true).within(thin) }
  var solid = thickened(thin.without(gaps))

  // In large cells a line has room, and this would only notch it at their corners.
  if view.scale < min_gap {
    solid = solid.without(beside_routes.enlarged(view.scale)).without(passages.enlarged(view.scale))
  }

  // All that may have cut a line where nobody can get through it.
  solid = solid.union(thickened(thin).within(found.shown.enlarged(view.scale)))

  var lanes = passages
  for _ in 0..widening(view.scale).ceil_div(view.scale) { lanes = lanes.grown(with_corners: true) }
  Overprint { solid, hatched: closed.without(lanes), beside_routes }
}

// How many pixels a gap of one cell needs on each side, to be seen.
fn widening(scale: Int) -> Int { max(min_gap - scale, 0) / 2 }

fn cells_beside_routes(legs: [Leg], closed: CellSet) -> CellSet {
  var cells = CellSet(closed.width, closed.height)
  for leg in legs {
    :runnable(choices) = leg else continue
    for cell in choices.fastest.cells { cells.add(cell) }
    second = choices.second else continue
    for cell in second.route.cells { cells.add(cell) }
  }

  for _ in 0..pen_steps { cells = cells.grown(with_corners: false).without(closed) }
  cells
}

// The pixels along the middles of barriers and outlines.
fn thin_lines(list: [Closure], closed: CellSet, scale: Int) -> CellSet {
  in_pixels = list.map(closure => Closure {
    kind: closure.kind,
    points: closure.points.map(cell => Cell {
      x: cell.x * scale + scale / 2,
      y: cell.y * scale + scale / 2,
    }),
  })

  closures.line_cells(in_pixels, closed.width * scale, closed.height * scale)
}

fn thickened(take thin: CellSet) -> CellSet {
  // Taking turns makes a line about as wide at any slant.
  var thick = thin
  for step in 0..line_reach { thick = thick.grown(with_corners: step % 2 == 0) }
  thick
}

// Inks some whole rows of the picture, from the row `first` on.
pub fn Overprint.paint(self, view: View, color: Pixel, first: Int, edit rows: [u8]) {
  row_size = 3 * view.width()
  for number in 0..rows.size / row_size {
    y = first + number - margin
    if y < 0 or y >= @solid.height { continue }

    edit pixels = rows.chunk(number, row_size)[3 * margin..]
    @solid.for_each_in_row(y, x => pixels.chunk(x, 3).copy_from(color))
    for start in [y % hatch_spacing, (-y).floor_mod(hatch_spacing)] {
      for x in start..@solid.width by hatch_spacing {
        if @hatched.has(Cell { x: x / view.scale, y: y / view.scale }) {
          pixels.chunk(x, 3).copy_from(color)
        }
      }
    }
  }
}
