// Draws smooth lines, circles and numbers on a grid of pixels.
import math { tau }
import ./grid { Cell, Grid }
import ./png_file { Pixel }
import ./route { Point }

// Sizes are in pixels. A pen with a `dash` draws that far, and then leaves a gap half as long.
pub data Pen { color: Pixel, width: F64, dash: F64? = none }

// `amount` is from 0 for all `under` to 1 for all `over`.
pub fn blend(under: Pixel, over: Pixel, amount: F64) -> Pixel {
  var mixed = under
  for channel in 0..3 {
    level = F64(under[channel]) + amount * (F64(over[channel]) - F64(under[channel]))
    mixed[channel] = u8((level + 0.5).to_int_clamped(0, 255))
  }

  mixed
}

// Draws a line through the points, on those pixels that `may_ink` allows.
pub fn stroke(edit pixels: Grid<Pixel>, pen: Pen, points: [Point], may_ink: fn(Cell) -> Bool) {
  // Each pixel is blended once, or overlapping dabs would give the line ragged edges.
  var coverage = Map<Cell, F64>(), traveled = 0.0
  for i in 1..points.size {
    (from, to) = (points[i - 1], points[i])
    length = from.distance_to(to)
    dabs = 1 + whole_part(2.0 * length)
    for step in 0..=dabs {
      share = F64(step) / F64(dabs)
      if pen.dash is some(dash) and (traveled + share * length).floor_mod(1.5 * dash) > dash {
        continue
      }

      center = Point { x: from.x + share * (to.x - from.x), y: from.y + share * (to.y - from.y) }
      dab(edit coverage, center, pen.width / 2.0)
    }

    traveled += length
  }

  for pixel, amount in coverage {
    if pixels.has(pixel) and may_ink(pixel) {
      pixels.set(pixel, blend(pixels.at(pixel), pen.color, amount))
    }
  }
}

fn dab(edit coverage: Map<Cell, F64>, center: Point, radius: F64) {
  for y in whole_part(center.y - radius)..=whole_part(center.y + radius) {
    for x in whole_part(center.x - radius)..=whole_part(center.x + radius) {
      pixel = Cell { x, y }
      amount = min(radius + 0.5 - center.distance_to(route.center_of(pixel)), 1.0)
      if amount > (coverage.get(pixel) else 0.0) { coverage[pixel] = amount }
    }
  }
}

pub fn whole_part(number: F64) -> Int { number.floor().to_int() else panic("a place is finite") }

// The outline of a regular polygon, with a corner at `bearing` radians clockwise from east.
pub fn polygon(center: Point, radius: F64, corners: Int, bearing: F64) -> List<Point> {
  List.filled_by(corners + 1, i => toward(center, bearing + tau * F64(i) / F64(corners), radius))
}

pub fn circle(center: Point, radius: F64) -> List<Point> { polygon(center, radius, 48, 0.0) }

pub fn toward(from: Point, bearing: F64, distance: F64) -> Point {
  Point { x: from.x + distance * bearing.cos(), y: from.y + distance * bearing.sin() }
}

// Each digit is one line, through points that are written as an x from 0 to 4 and a y from 0 to 8.
const digit_shapes: List<Text> = [
  "10 30 42 46 38 18 06 02 10",
  "12 30 38",
  "01 10 30 41 43 08 48",
  "01 10 30 41 43 34 24 34 45 47 38 18 07",
  "38 30 06 46",
  "40 00 04 13 33 44 47 38 18 07",
  "30 20 02 07 18 38 47 45 34 14 05",
  "00 40 18",
  "14 03 01 10 30 41 43 34 14 05 07 18 38 47 45 34",
  "18 28 46 41 30 10 01 03 14 34 43",
]

// The lines that spell a number, centered on a point and `height` pixels tall.
pub fn number_lines(number: Size, center: Point, height: F64) -> List<List<Point>> {
  (digits, unit) = ("{number}", height / 8.0)
  List.filled_by(digits.size, place => {
    left = center.x + unit * (F64(6 * place) - F64(3 * digits.size - 1))
    digit_shapes[digits[place] - '0'].words().map(word => {
      Point { x: left + unit * F64(word[0] - '0'), y: center.y + unit * (F64(word[1] - '0') - 4.0) }
    })
  })
}
