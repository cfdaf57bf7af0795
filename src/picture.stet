// Draws the map, the course and its routes, in the colors of an orienteering map.
import math { tau }
import parallel
import ./canvas { Pen, Stroke, whole_part }
import ./course { Course }
import ./grid { Cell }
import ./legs { Leg }
import ./png_file { Pixel }
import ./route { Point, Route, center_of }
import ./terrain { Ground, Terrain }

// These are in pixels. The margin leaves room for a control's circle and number at the map's edge.
const wanted_side = 1400
const max_scale = 40
const margin = 56
const control_radius = 15.0
const number_height = 18.0

const contour_meters = 5.0

const paper: Pixel = [228, 226, 220]
const white: Pixel = [255, 255, 255]
const brown: Pixel = [190, 110, 50]
const purple: Pixel = [165, 40, 190]
const red: Pixel = [225, 25, 30]
const navy: Pixel = [20, 45, 150]

table color_of(ground: Ground) -> Pixel {
  :path    => [125, 105, 85]
  :field   => [255, 221, 150]
  :forest  => white
  :marsh   => [220, 241, 250]
  :thicket => [140, 205, 135]
  :water   => [60, 170, 230]
  :cliff   => [20, 20, 20]
}

// `scale` is how many pixels wide a cell is.
data View { terrain: read Terrain, scale: Int }

// Everything that's needed to draw any rows of the picture.
pub type Picture {
  pub readonly width: Size,
  pub readonly height: Size,
  view: View,
  strokes: List<Stroke>,
}

pub fn draw(terrain: Terrain, course: Course, legs: [Leg]) -> Picture {
  longest = max(terrain.ground.width, terrain.ground.height)
  view = View { terrain, scale: min(wanted_side.ceil_div(longest), max_scale) }

  // The fastest routes go over all the other lines, and the controls over those.
  layers = parallel.filled_by(2 * legs.size + course.controls.size, i => {
    if i < legs.size {
      view.lesser_lines(course.controls[i], course.controls[i + 1], legs[i])
    } else if i < 2 * legs.size {
      :runnable(choices) = legs[i - legs.size] else return []
      [view.route_line(choices.fastest, Pen { color: red, width: 3.0 })]
    } else {
      view.control_lines(course, i - 2 * legs.size)
    }
  })

  var strokes = List<Stroke>()
  for layer in take layers { strokes.append(layer) }

  width = terrain.ground.width * view.scale + 2 * margin
  height = terrain.ground.height * view.scale + 2 * margin
  Picture { width, height, view, strokes }
}

// Fills in some whole rows of pixels, from the row `first` on.
pub fn Picture.paint(self, first: Int, edit rows: [u8]) {
  for i in 0..rows.size / 3 {
    rows.chunk(i, 3).copy_from(@view.map_color(Cell { x: i % @width, y: first + i / @width }))
  }

  for stroke in @strokes { stroke.paint(edit rows, first, @width) }
}

fn View.place(self, point: Point) -> Point {
  Point { x: F64(margin) + point.x * F64(@scale), y: F64(margin) + point.y * F64(@scale) }
}

fn View.cell_under(self, pixel: Cell) -> Cell {
  Cell { x: (pixel.x - margin).floor_div(@scale), y: (pixel.y - margin).floor_div(@scale) }
}

fn View.map_color(self, pixel: Cell) -> Pixel {
  ground = @terrain.ground.get(@cell_under(pixel)) else return paper
  if not ground.is_passable() { return color_of(ground) }

  is_stripe = ground is :marsh and pixel.y % 5 == 0
  under = color_of(if is_stripe { :water } else { ground })
  ink = @contour_ink(pixel)
  var mixed = under
  for channel in 0..3 {
    level = canvas.blend(F64(under[channel]), F64(brown[channel]), ink)
    mixed[channel] = u8(level.to_int_clamped(0, 255))
  }

  mixed
}

// How much of a pixel a contour line covers. Every fifth line is heavier.
fn View.contour_ink(self, pixel: Cell) -> F64 {
  here = @elevation_under(pixel)
  across = @elevation_under(Cell { x: pixel.x + 1, y: pixel.y }) - here
  down = @elevation_under(Cell { x: pixel.x, y: pixel.y + 1 }) - here
  rise = (across * across + down * down).sqrt()
  if rise == 0.0 { return 0.0 }

  level = whole_part(here / contour_meters + 0.5)
  meters = F64(level) * contour_meters
  reach = if level % 5 == 0 { 1.4 } else { 0.9 }
  ink = min(reach - (here - meters).abs() / rise, 1.0)

  // The ground has to reach the contour's height, and not just be heading for it.
  if ink > 0.0
      and pixel.neighbors()
        .any(next => (@elevation_under(next) - meters) * (here - meters) <= 0.0) {
    0.6 * ink
  } else {
    0.0
  }
}

// Interpolates between the centers of the four nearest cells. Beyond the outermost centers, the
// ground is taken to go on as it is there.
fn View.elevation_under(self, pixel: Cell) -> F64 {
  (last_x, last_y) = (@terrain.ground.width - 1, @terrain.ground.height - 1)
  x = ((F64(pixel.x - margin) + 0.5) / F64(@scale) - 0.5).clamp(0.0, F64(last_x))
  y = ((F64(pixel.y - margin) + 0.5) / F64(@scale) - 0.5).clamp(0.0, F64(last_y))
  north = whole_part(y)
  (upper, lower) = (@elevation_along(north, x), @elevation_along(min(north + 1, last_y), x))
  upper + (y - F64(north)) * (lower - upper)
}

// `x` is in cell widths from the center of the row's first cell.
fn View.elevation_along(self, row: Int, x: F64) -> F64 {
  west = whole_part(x)
  east = min(west + 1, @terrain.ground.width - 1)
  left = F64(@terrain.elevations.at(Cell { x: west, y: row }))
  right = F64(@terrain.elevations.at(Cell { x: east, y: row }))
  left + (x - F64(west)) * (right - left)
}

// A route may graze an obstacle, and the pen's width mustn't make it seem to cross.
fn View.route_line(self, route: Route, pen: Pen) -> Stroke {
  points = route.points.map(point => @place(point))
  canvas.stroke(pen, points, pixel => @terrain.is_passable(@cell_under(pixel)))
}

fn View.lesser_lines(self, from: Cell, to: Cell, leg: Leg) -> List<Stroke> {
  var strokes = List<Stroke>()
  if @straight_line(from, to, leg) is some(line) { strokes.push(line) }
  if leg is :runnable(choices) and choices.second is some(second) {
    strokes.push(@route_line(second.route, Pen { color: navy, width: 2.5, dash: 9.0 }))
  }

  strokes
}

// Joins two controls' circles, with a dashed line if the leg can't be run.
fn View.straight_line(self, from: Cell, to: Cell, leg: Leg) -> Stroke? {
  (start, end) = (@place(center_of(from)), @place(center_of(to)))
  if start.distance_to(end) <= 2.0 * control_radius { return none }

  heading = bearing(from, to)
  line = [
    canvas.toward(start, heading, control_radius),
    canvas.toward(end, heading, -control_radius),
  ]
  pen = Pen { color: purple, width: 1.3, dash: if leg is :runnable(_) { none } else { 8.0 } }
  canvas.stroke(pen, line, _ => true)
}

// The start is a triangle that points along the first leg, and the finish is two circles.
fn View.control_lines(self, course: Course, index: Int) -> List<Stroke> {
  control = course.controls[index]
  center = @place(center_of(control))
  var lines = List<List<Point>>()
  if index == 0 {
    lines.push(
      canvas.polygon(center, 1.25 * control_radius, 3, bearing(control, course.controls[1]))
    )
  } else if index == course.controls.size - 1 {
    lines.push(canvas.circle(center, 1.15 * control_radius))
    lines.push(canvas.circle(center, 0.75 * control_radius))
  } else {
    side = open_side(control, course.controls[index - 1], course.controls[index + 1])
    beside = canvas.toward(center, side, control_radius + 1.3 * number_height)
    lines.push(canvas.circle(center, control_radius))
    lines.append(canvas.number_lines(index, beside, number_height))
  }

  // A white outline keeps them clear against any ground.
  pens = [Pen { color: white, width: 5.5 }, Pen { color: purple, width: 2.6 }]
  pens.flat_map(pen => lines.map(line => canvas.stroke(pen, line, _ => true)))
}

// The bearing that halves the wider angle between a control's two legs.
fn open_side(control: Cell, previous: Cell, next: Cell) -> F64 {
  (back, ahead) = (bearing(control, previous), bearing(control, next))
  (back + ahead) / 2.0 + if (back - ahead).abs() < tau / 2.0 { tau / 2.0 } else { 0.0 }
}

fn bearing(from: Cell, to: Cell) -> F64 { F64(to.y - from.y).atan2(F64(to.x - from.x)) }
