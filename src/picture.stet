// Draws the map, the course and its routes, in the colors of an orienteering map.
import parallel
import ./base_map { View, margin }
import ./canvas { Pen, Stroke, bearing }
import ./course { Course }
import ./grid { Cell }
import ./labels
import ./legs { Leg }
import ./overprint { Overprint }
import ./png_file { Pixel }
import ./route { Point, Route, center_of }
import ./terrain { Terrain }

// These are in pixels.
const wanted_side = 1400
const max_scale = 40
const control_radius = 15.0

const white: Pixel = [255, 255, 255]
const purple: Pixel = [165, 40, 190]
const red: Pixel = [225, 25, 30]
const navy: Pixel = [20, 45, 150]

// Everything that's needed to draw any rows of the picture.
pub type Picture {
  pub readonly width: Size,
  pub readonly height: Size,
  view: View,
  overprint: Overprint?,
  strokes: List<Stroke>,
}

pub fn draw(terrain: Terrain, course: Course, legs: [Leg]) -> Picture {
  longest = max(terrain.ground.width, terrain.ground.height)
  view = View { terrain, scale: min(wanted_side.ceil_div(longest), max_scale) }
  overprint = overprint.of_course(view, course.closures, legs)
  centers = course.controls.map(control => place(view, center_of(control)))
  numbers = labels.arrange(course, centers, control_radius, view.width(), view.height())

  layers = parallel.map(layers_from_bottom(course, legs, numbers.size), layer => match layer {
    :lesser_lines(i) =>
      lesser_lines(view, overprint, course.controls[i], course.controls[i + 1], legs[i])
    :fastest_route(i) => fastest_line(view, overprint, legs[i])
    :control(i) => outlined(control_lines(view, course, i))
    :label(i) => outlined(numbers[i].lines())
  })

  var strokes = List<Stroke>()
  for layer in take layers { strokes.append(layer) }

  height = max(view.height(), numbers.map(label => label.bottom()).max() else 0)
  Picture { width: view.width(), height, view, overprint, strokes }
}

// Some strokes that can be worked out by themselves. A leg's lesser lines are the straight one and
// its next best route.
type Layer = lesser_lines(leg: Int) | fastest_route(leg: Int) | control(Int) | label(Int)

// The fastest routes go over all the other lines, the controls over those, and the labels on top.
fn layers_from_bottom(course: Course, legs: [Leg], label_count: Size) -> List<Layer> {
  List.filled_by(legs.size, i => Layer.lesser_lines(i))
    + List.filled_by(legs.size, i => Layer.fastest_route(i))
    + List.filled_by(course.controls.size, i => Layer.control(i))
    + List.filled_by(label_count, i => Layer.label(i))
}

// Adds a PNG file to `output`, in pieces.
pub fn Picture.encode<O: Owned, E: Copy>(
  self,
  take output: O,
  add: concurrent fn(edit O, [u8]) fails E,
) -> O {
  png_file.encode(@width, @height, (first, edit rows) => @paint(first, edit rows), output, add)
}

// Fills in some whole rows of pixels, from the row `first` on.
pub fn Picture.paint(self, first: Int, edit rows: [u8]) {
  @view.paint(first, edit rows)
  if @overprint is some(overprint) { overprint.paint(@view, purple, first, edit rows) }
  for stroke in @strokes { stroke.paint(edit rows, first, @width) }
}

fn place(view: View, point: Point) -> Point {
  Point { x: F64(margin) + point.x * F64(view.scale), y: F64(margin) + point.y * F64(view.scale) }
}

// A route may graze an obstacle, and the pen's width mustn't make it seem to cross.
fn route_line(view: View, overprint: read Overprint?, route: Route, pen: Pen) -> Stroke {
  points = route.points.map(point => place(view, point))
  canvas.stroke(pen, points, pixel => {
    cell = view.cell_under(pixel)
    view.terrain.is_passable(cell) and (overprint?.beside_routes.has(cell) else true)
  })
}

fn fastest_line(view: View, overprint: read Overprint?, leg: Leg) -> List<Stroke> {
  :runnable(choices) = leg else return []
  [route_line(view, overprint, choices.fastest, Pen { color: red, width: 3.0 })]
}

fn lesser_lines(
  view: View,
  overprint: read Overprint?,
  from: Cell,
  to: Cell,
  leg: Leg,
) -> List<Stroke> {
  var strokes = List<Stroke>()
  if straight_line(view, from, to, leg) is some(line) { strokes.push(line) }
  if leg is :runnable(choices) and choices.second is some(second) {
    strokes.push(route_line(view, overprint, second.route, Pen {
      color: navy,
      width: 2.5,
      dash: 9.0,
    }))
  }

  strokes
}

// Joins two controls' circles, with a dashed line if the leg can't be run.
fn straight_line(view: View, from: Cell, to: Cell, leg: Leg) -> Stroke? {
  (start, end) = (place(view, center_of(from)), place(view, center_of(to)))
  if start.distance_to(end) <= 2.0 * control_radius { return none }

  heading = bearing(from, to)
  line = [
    canvas.toward(start, heading, control_radius),
    canvas.toward(end, heading, -control_radius),
  ]
  pen = Pen { color: purple, width: 1.3, dash: if leg is :runnable(_) { none } else { 8.0 } }
  canvas.stroke(pen, line, _ => true)
}

// The start is a triangle that points along the first leg, and the finish is two circles.
fn control_lines(view: View, course: Course, index: Int) -> List<List<Point>> {
  control = course.controls[index]
  center = place(view, center_of(control))
  if index == 0 {
    [canvas.polygon(center, 1.25 * control_radius, 3, bearing(control, course.controls[1]))]
  } else if index == course.controls.size - 1 {
    [canvas.circle(center, 1.15 * control_radius), canvas.circle(center, 0.75 * control_radius)]
  } else {
    [canvas.circle(center, control_radius)]
  }
}

// A white outline keeps them clear against any ground.
fn outlined(lines: [List<Point>]) -> List<Stroke> {
  pens = [Pen { color: white, width: 5.5 }, Pen { color: purple, width: 2.6 }]
  pens.flat_map(pen => lines.map(line => canvas.stroke(pen, line, _ => true)))
}
