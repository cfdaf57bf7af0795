// Draws a course's closures over the map, under its routes and controls.
//
// A cell may be just one pixel, so lines and gaps are drawn wider than they are. That mustn't hide
// a gate or a route, or show a way that isn't there. So a line's ink is the union of two parts:
// - Its core is the ink on its own cells, apart from those in the gaps of its own gates. Nothing
//   else breaks the core, so a line that can't be crossed looks that way.
// - Its body is its whole width, which spills onto other cells. That gives way to any line's gates,
//   and in small cells to routes and passages too.
import ./base_map { View, margin }
import ./cell_set { CellSet }
import ./closures { Closure }
import ./gates
import ./grid { Cell }
import ./legs { Leg }
import ./png_file { Pixel }

// These are in pixels.
const line_reach = 2  // how far a line spreads to each side of its middle
const min_gap = 6     // how wide a gate is drawn, if there's room
const large_cell = 7  // a cell this wide has room for a line, and a pixel to each side
const hatch_spacing = 10

// A route's pen can ink a cell that's this many steps from the route.
const pen_steps = 3

pub type Overprint {
  solid: CellSet,    // pixels, from the map's first
  hatched: CellSet,  // cells

  // The cells that a route may ink, none of which is across a barrier from it.
  pub readonly beside_routes: CellSet,
}

// Returns none if there are no closures.
pub fn of_course(view: View, list: [Closure], legs: [Leg]) -> Overprint? {
  closed = view.terrain.closed else return none
  passages = closures.passage_cells(list, closed.width, closed.height)
  beside_routes = cells_beside_routes(legs, closed)
  middles = middles_of_lines(list, closed, view.scale)
  found = gates.find(view.terrain, list, gap_reach(view.scale).ceil_div(view.scale))

  core = thickened(middles).within(found.unbroken.enlarged(view.scale))
  body = body_of_lines(middles, found.open, beside_routes.union(passages), view.scale)
  hatched = closed.without(lanes_along(passages, view.scale))
  Overprint { solid: core.union(body), hatched, beside_routes }
}

// `middles` and the result are pixels, and the other two sets are cells.
fn body_of_lines(middles: CellSet, open: CellSet, take keep_clear: CellSet, scale: Int) -> CellSet {
  var gaps = open.enlarged(scale)
  for _ in 0..gap_reach(scale) { gaps = gaps.grown(with_corners: true).within(middles) }
  body = thickened(middles.without(gaps))

  // In large cells a line has room, and giving way would only notch it at their corners.
  if scale >= large_cell { body } else { body.without(keep_clear.enlarged(scale)) }
}

// The cells that get no hatching, so that a passage looks as wide as a gate.
fn lanes_along(take passages: CellSet, scale: Int) -> CellSet {
  var lanes = passages
  for _ in 0..widening(scale).ceil_div(scale) { lanes = lanes.grown(with_corners: true) }
  lanes
}

// How many pixels a gap of one cell needs on each side, to be `min_gap` wide.
fn widening(scale: Int) -> Int { max(min_gap - scale, 0).ceil_div(2) }

// How many pixels of a line's middle to leave out on each side of a gate. Thickening it then takes
// back `line_reach` of them.
fn gap_reach(scale: Int) -> Int { widening(scale) + line_reach }

fn cells_beside_routes(legs: [Leg], closed: CellSet) -> CellSet {
  var cells = CellSet(closed.width, closed.height)
  for leg in legs {
    :runnable(choices) = leg else continue
    for cell in choices.fastest.cells { cells.add(cell) }
    second = choices.second else continue
    for cell in second.route.cells { cells.add(cell) }
  }

  for _ in 0..pen_steps { cells = cells.grown(with_corners: false).without(closed) }
  cells
}

// The pixels along the middles of barriers and outlines.
fn middles_of_lines(list: [Closure], closed: CellSet, scale: Int) -> CellSet {
  in_pixels = list.map(closure => Closure {
    kind: closure.kind,
    points: closure.points.map(cell => Cell {
      x: cell.x * scale + scale / 2,
      y: cell.y * scale + scale / 2,
    }),
  })

  closures.line_cells(in_pixels, closed.width * scale, closed.height * scale)
}

fn thickened(take middles: CellSet) -> CellSet {
  // Taking turns makes a line about as wide at any slant.
  var thick = middles
  for step in 0..line_reach { thick = thick.grown(with_corners: step % 2 == 0) }
  thick
}

// Inks some whole rows of the picture, from the row `first` on.
pub fn Overprint.paint(self, view: View, color: Pixel, first: Int, edit rows: [u8]) {
  row_size = 3 * view.width()
  for number in 0..rows.size / row_size {
    y = first + number - margin
    if y < 0 or y >= @solid.height { continue }

    edit pixels = rows.chunk(number, row_size)[3 * margin..]
    @solid.for_each_in_row(y, x => pixels.chunk(x, 3).copy_from(color))
    for start in [y % hatch_spacing, (-y).floor_mod(hatch_spacing)] {
      for x in start..@solid.width by hatch_spacing {
        if @hatched.has(Cell { x: x / view.scale, y: y / view.scale }) {
          pixels.chunk(x, 3).copy_from(color)
        }
      }
    }
  }
}
