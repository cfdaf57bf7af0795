// Draws the picture the slow and obvious way, a pixel at a time.
import ./canvas { Pen, whole_part }
import ./closures { Closure }
import ./course { Course }
import ./grid { Cell, Grid }
import ./labels
import ./legs { Leg }
import ./plain_canvas
import ./plain_closures
import ./plain_gates
import ./png_file { Pixel }
import ./route { Point, Route, center_of }
import ./terrain { Ground, Terrain }
import ./test_maps { all_cells }

// These are in pixels. The margin leaves room for a control's circle and number at the map's edge.
const wanted_side = 1400
const max_scale = 40
const margin = 56
const control_radius = 15.0

const contour_meters = 5.0

const paper: Pixel = [228, 226, 220]
const white: Pixel = [255, 255, 255]
const brown: Pixel = [190, 110, 50]
const purple: Pixel = [165, 40, 190]
const red: Pixel = [225, 25, 30]
const navy: Pixel = [20, 45, 150]

table color_of(ground: Ground) -> Pixel {
  :path    => [125, 105, 85]
  :field   => [255, 221, 150]
  :forest  => white
  :marsh   => [220, 241, 250]
  :thicket => [140, 205, 135]
  :water   => [60, 170, 230]
  :cliff   => [20, 20, 20]
}

// `scale` is how many pixels wide a cell is.
data View { terrain: read Terrain, scale: Int }

pub fn draw(terrain: Terrain, course: Course, legs: [Leg]) -> Grid<Pixel> {
  longest = max(terrain.ground.width, terrain.ground.height)
  view = View { terrain, scale: min(wanted_side.ceil_div(longest), max_scale) }
  var pixels = view.draw_map()
  beside = cells_beside_routes(terrain, legs)
  if not course.closures.is_empty() { view.draw_closures(edit pixels, course.closures, beside) }

  for i, leg in legs {
    view.draw_straight_line(edit pixels, course.controls[i], course.controls[i + 1], leg)
    if leg is :runnable(choices) and choices.second is some(second) {
      view.draw_route(edit pixels, second.route, beside, Pen { color: navy, width: 2.5, dash: 9.0 })
    }
  }

  for leg in legs {
    if leg is :runnable(choices) {
      view.draw_route(edit pixels, choices.fastest, beside, Pen { color: red, width: 3.0 })
    }
  }

  for index in 0..course.controls.size { view.draw_control(edit pixels, course, index) }

  // Where the labels go is tested by reading them.
  centers = course.controls.map(control => view.place(center_of(control)))
  for label in labels.arrange(course, centers, control_radius, pixels.width, pixels.height) {
    draw_outlined(edit pixels, label.lines())
  }

  pixels
}

fn View.place(self, point: Point) -> Point {
  Point { x: F64(margin) + point.x * F64(@scale), y: F64(margin) + point.y * F64(@scale) }
}

fn View.cell_under(self, pixel: Cell) -> Cell {
  Cell { x: (pixel.x - margin).floor_div(@scale), y: (pixel.y - margin).floor_div(@scale) }
}

fn View.draw_map(self) -> Grid<Pixel> {
  width = @terrain.ground.width * @scale + 2 * margin
  height = @terrain.ground.height * @scale + 2 * margin
  values = List.filled_by(width * height, i => @map_color(Cell { x: i % width, y: i / width }))
  Grid { width, height, values }
}

fn View.map_color(self, pixel: Cell) -> Pixel {
  ground = @terrain.ground.get(@cell_under(pixel)) else return paper
  if not ground.is_passable() { return color_of(ground) }

  is_stripe = ground is :marsh and pixel.y % 5 == 0
  plain_canvas.blend(color_of(if is_stripe { :water } else { ground }), brown, @contour_ink(pixel))
}

// How much of a pixel a contour line covers. Every fifth line is heavier.
fn View.contour_ink(self, pixel: Cell) -> F64 {
  here = @elevation_under(pixel)
  across = @elevation_under(Cell { x: pixel.x + 1, y: pixel.y }) - here
  down = @elevation_under(Cell { x: pixel.x, y: pixel.y + 1 }) - here
  rise = (across * across + down * down).sqrt()
  if rise == 0.0 { return 0.0 }

  level = whole_part(here / contour_meters + 0.5)
  meters = F64(level) * contour_meters
  reach = if level % 5 == 0 { 1.4 } else { 0.9 }
  ink = min(reach - (here - meters).abs() / rise, 1.0)

  // The ground has to reach the contour's height, and not just be heading for it.
  if ink > 0.0
      and pixel.neighbors()
        .any(next => (@elevation_under(next) - meters) * (here - meters) <= 0.0) {
    0.6 * ink
  } else {
    0.0
  }
}

// Interpolates between the centers of the four nearest cells. Beyond the outermost centers, the
// ground is taken to go on as it is there.
fn View.elevation_under(self, pixel: Cell) -> F64 {
  (last_x, last_y) = (@terrain.ground.width - 1, @terrain.ground.height - 1)
  x = ((F64(pixel.x - margin) + 0.5) / F64(@scale) - 0.5).clamp(0.0, F64(last_x))
  y = ((F64(pixel.y - margin) + 0.5) / F64(@scale) - 0.5).clamp(0.0, F64(last_y))
  north = whole_part(y)
  (upper, lower) = (@elevation_along(north, x), @elevation_along(min(north + 1, last_y), x))
  upper + (y - F64(north)) * (lower - upper)
}

// `x` is in cell widths from the center of the row's first cell.
fn View.elevation_along(self, row: Int, x: F64) -> F64 {
  west = whole_part(x)
  east = min(west + 1, @terrain.ground.width - 1)
  left = F64(@terrain.elevations.at(Cell { x: west, y: row }))
  right = F64(@terrain.elevations.at(Cell { x: east, y: row }))
  left + (x - F64(west)) * (right - left)
}

// Adds whatever is within some steps of the cells, going only where it may.
fn spread(cells: [Cell], steps: Int, with_corners: Bool, may_enter: fn(Cell) -> Bool) -> Set<Cell> {
  var found = Set.of(cells)
  for _ in 0..steps {
    for cell in found.keys() {
      for east in -1..=1 {
        for south in -1..=1 {
          next = Cell { x: cell.x + east, y: cell.y + south }
          if (with_corners or east * south == 0) and may_enter(next) { found.add(next) }
        }
      }
    }
  }

  found
}

fn cells_beside_routes(terrain: Terrain, legs: [Leg]) -> Set<Cell> {
  var cells = List<Cell>()
  for leg in legs {
    :runnable(choices) = leg else continue
    cells.extend(choices.fastest.cells)
    if choices.second is some(second) { cells.extend(second.route.cells) }
  }

  spread(cells, 3, false, cell => terrain.ground.has(cell) and not terrain.is_closed(cell))
}

fn thicken(thin: Set<Cell>) -> Set<Cell> {
  spread(spread(thin.keys(), 1, true, _ => true).keys(), 1, false, _ => true)
}

// Lines are five pixels wide, and gaps at least six.
fn View.draw_closures(self, edit pixels: Grid<Pixel>, closures: [Closure], beside: Set<Cell>) {
  lines = closures.filter(closure => closure.kind is not :passage)
  middles = lines.map(closure => Closure {
    kind: closure.kind,
    points: closure.points.map(cell => Cell {
      x: margin + cell.x * @scale + @scale / 2,
      y: margin + cell.y * @scale + @scale / 2,
    }),
  })

  all_pixels = all_cells(pixels.width, pixels.height)
  on_map = all_pixels.filter(pixel => @terrain.ground.has(@cell_under(pixel)))
  thin = Set.of(on_map.filter(pixel => plain_closures.is_on_line(middles, pixel)))
  extra = max(7 - @scale, 0) / 2
  (gates, shown) = plain_gates.find(@terrain, lines, (extra + 2).ceil_div(@scale))
  in_gates = on_map.filter(pixel => gates.has(@cell_under(pixel)))
  gaps = spread(in_gates, extra + 2, true, pixel => thin.has(pixel))
  (solid, unbroken) = (thicken(thin.difference(gaps)), thicken(thin))

  cells = all_cells(@terrain.ground.width, @terrain.ground.height)
  passages = Set.of(cells.filter(cell => plain_closures.is_in_passage(closures, cell)))
  lanes = spread(passages.keys(), extra.ceil_div(@scale), true, _ => true)
  for pixel in on_map {
    (cell, x, y) = (@cell_under(pixel), pixel.x - margin, pixel.y - margin)
    gives_way = @scale < 7 and (beside.has(cell) or passages.has(cell))
    is_hatch =
      ((x + y) % 10 == 0 or (x - y) % 10 == 0) and @terrain.is_closed(cell) and not lanes.has(cell)
    is_line = (solid.has(pixel) and not gives_way) or (unbroken.has(pixel) and shown.has(cell))
    if is_hatch or is_line { pixels.set(pixel, purple) }
  }
}

// A route may graze an obstacle, and the pen's width mustn't make it seem to cross.
fn View.draw_route(self, edit pixels: Grid<Pixel>, route: Route, beside: Set<Cell>, pen: Pen) {
  points = route.points.map(point => @place(point))
  plain_canvas.stroke(edit pixels, pen, points, pixel => {
    @terrain.is_passable(@cell_under(pixel)) and beside.has(@cell_under(pixel))
  })
}

// Joins two controls' circles, with a dashed line if the leg can't be run.
fn View.draw_straight_line(self, edit pixels: Grid<Pixel>, from: Cell, to: Cell, leg: Leg) {
  (start, end) = (@place(center_of(from)), @place(center_of(to)))
  if start.distance_to(end) <= 2.0 * control_radius { return }

  heading = bearing(from, to)
  line = [
    canvas.toward(start, heading, control_radius),
    canvas.toward(end, heading, -control_radius),
  ]
  pen = Pen { color: purple, width: 1.3, dash: if leg is :runnable(_) { none } else { 8.0 } }
  plain_canvas.stroke(edit pixels, pen, line, _ => true)
}

// The start is a triangle that points along the first leg, and the finish is two circles.
fn View.draw_control(self, edit pixels: Grid<Pixel>, course: Course, index: Int) {
  control = course.controls[index]
  center = @place(center_of(control))
  var lines = List<List<Point>>()
  if index == 0 {
    lines.push(
      canvas.polygon(center, 1.25 * control_radius, 3, bearing(control, course.controls[1]))
    )
  } else if index == course.controls.size - 1 {
    lines.push(canvas.circle(center, 1.15 * control_radius))
    lines.push(canvas.circle(center, 0.75 * control_radius))
  } else {
    lines.push(canvas.circle(center, control_radius))
  }

  draw_outlined(edit pixels, lines)
}

// A white outline keeps them clear against any ground.
fn draw_outlined(edit pixels: Grid<Pixel>, lines: [List<Point>]) {
  for pen in [Pen { color: white, width: 5.5 }, Pen { color: purple, width: 2.6 }] {
    for line in lines { plain_canvas.stroke(edit pixels, pen, line, _ => true) }
  }
}

fn bearing(from: Cell, to: Cell) -> F64 { F64(to.y - from.y).atan2(F64(to.x - from.x)) }

pub fn map_color(terrain: Terrain, scale: Int, pixel: Cell) -> Pixel {
  View { terrain, scale }.map_color(pixel)
}
