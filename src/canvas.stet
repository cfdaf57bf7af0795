// Works out which pixels a smooth line covers, and the lines that make circles and labels.
import masks
import math { tau }
import ./grid { Cell }
import ./png_file { Pixel }
import ./route { Point }

// Sizes are in pixels. A pen with a `dash` draws that far, and then leaves a gap half as long.
pub data Pen { color: Pixel, width: F64, dash: F64? = none }

// One channel of a blend. `amount` is from 0 for all `under` to 1 for all `over`.
pub inline fn blend(under: F64, over: F64, amount: F64) -> F64 {
  (under + amount * (over - under) + 0.5).floor()
}

// The ink that a line leaves. Each pixel has one dot at most, and they're in order of their rows.
pub data Stroke { color: Pixel, dots: List<Dot> }
pub data Dot { x: i32, y: i32, amount: F64 }

// Draws a line through the points, on those pixels that `may_ink` allows.
pub fn stroke(pen: Pen, points: [Point], may_ink: fn(Cell) -> Bool) -> Stroke {
  var dots = cover(dabs_along(points, pen.dash), pen.width / 2.0)
  dots.retain(dot => may_ink(Cell { x: dot.x, y: dot.y }))
  Stroke { color: pen.color, dots }
}

// Inks some whole rows of a picture, from the row `first` on.
pub fn Stroke.paint(self, edit rows: [u8], first: Int, width: Int) {
  end = first + rows.size / (3 * width)
  if @dots.is_empty() or @dots[0].y >= end { return }

  for dot in @dots[@dots.partition_point(dot => dot.y < first)..] {
    if dot.y >= end { break }
    if dot.x < 0 or dot.x >= width { continue }

    edit pixel = rows.chunk((dot.y - first) * width + dot.x, 3)
    for channel in 0..3 {
      level = blend(F64(pixel[channel]), F64(@color[channel]), dot.amount)
      pixel[channel] = u8(level.to_int_clamped(0, 255))
    }
  }
}

// Where the pen touches down, which is at least twice in each pixel's width.
fn dabs_along(points: [Point], dash: F64?) -> List<Point> {
  var dabs = List<Point>(), traveled = 0.0
  for i in 1..points.size {
    (from, to) = (points[i - 1], points[i])
    length = from.distance_to(to)
    steps = 1 + whole_part(2.0 * length)
    for step in 0..=steps {
      share = F64(step) / F64(steps)
      if dash is some(drawn) and (traveled + share * length).floor_mod(1.5 * drawn) > drawn {
        continue
      }

      dab = Point { x: from.x + share * (to.x - from.x), y: from.y + share * (to.y - from.y) }
      if dabs.last() != dab { dabs.push(dab) }
    }

    traveled += length
  }

  dabs
}

// The pixels that a dab can reach. These ranges include their ends.
data Square { center: Point, left: Int, right: Int, top: Int, bottom: Int }

// The part of a row that any dab can reach. Pixel x has the place `origin + x` in a list of them
// all.
data Span { left: Int = Int.max_value(), right: Int = Int.min_value(), origin: Int = 0 }

const row_size = 8
const columns: [F64; row_size] = [0.0, 1.0, 2.0, 3.0, 4.0, 5.0, 6.0, 7.0]

// Each pixel gets the ink of its nearest dab alone, or the line would have ragged edges.
simd fn cover(dabs: [Point], radius: F64) -> List<Dot> {
  require 2.0 * radius <= F64(row_size - 2)

  squares = dabs.map(dab => Square {
    center: dab,
    left: whole_part(dab.x - radius),
    right: whole_part(dab.x + radius),
    top: whole_part(dab.y - radius),
    bottom: whole_part(dab.y + radius),
  })

  top = squares.min_by(square => square.top)?.top else return []
  bottom = squares.max_by(square => square.bottom)?.bottom else return []
  var spans = List.filled(bottom - top + 1, Span {}), size = 0
  for square in squares {
    for edit span in spans[square.top - top..square.bottom + 1 - top] {
      (span.left, span.right) = (min(span.left, square.left), max(span.right, square.right))
    }
  }

  for edit span in spans {
    if span.left > span.right { continue }
    span.origin = size - span.left
    size += span.right - span.left + 1
  }

  // The squares of distances are quick to find, and leave few dabs that could be the nearest.
  var nearest = List.filled(size + row_size, (radius + 0.5001) * (radius + 0.5001))
  for_each_row(squares, (square, y, squared) => {
    at = spans[y - top].origin + square.left
    edit row = nearest[at..at + row_size]
    var least = [0.0; row_size]
    for k in 0..row_size {
      least[k] = if squared[k] < row[k] { squared[k] } else { row[k] }
    }

    for k in 0..row_size { row[k] = least[k] }
  })

  var amounts = List.filled(size, 0.0)
  for_each_row(squares, (square, y, squared) => {
    at = spans[y - top].origin + square.left
    row = nearest[at..at + row_size]
    var close: u64 = 0
    for k in 0..row_size {
      close |= if squared[k] <= row[k] * (1.0 + 1e-12) { u64(1) << k } else { 0 }
    }

    while close != 0 {
      k = masks.first_set_bit(close)
      distance = square.center.distance_to(route.center_of(Cell { x: square.left + k, y }))
      amount = radius + 0.5 - distance
      if amount > amounts[at + k] { amounts[at + k] = amount }
      close = masks.clear_first_set_bit(close)
    }
  })

  var dots = List<Dot>()
  for row, span in spans {
    for x in span.left..=span.right {
      amount = amounts[span.origin + x]
      if amount > 0.0 {
        dots.push(Dot { x: i32(x), y: i32(top + row), amount: min(amount, 1.0) })
      }
    }
  }

  dots
}

// Gives `visit` the squared distances from each dab to each row of its square, and then infinities.
inline fn for_each_row(squares: [Square], visit: fn(Square, Int, [F64; row_size])) {
  for square in squares {
    (first, last) = (F64(square.left) + 0.5, F64(square.right - square.left))
    var across = [0.0; row_size]
    for k in 0..row_size {
      east = first + columns[k] - square.center.x
      across[k] = if columns[k] <= last { east * east } else { F64.infinity() }
    }

    for y in square.top..=square.bottom {
      south = F64(y) + 0.5 - square.center.y
      var squared = [0.0; row_size]
      for k in 0..row_size { squared[k] = across[k] + south * south }
      visit(square, y, squared)
    }
  }
}

pub inline fn whole_part(number: F64) -> Int {
  number.floor().to_int() else panic("a place is finite")
}

// The outline of a regular polygon, with a corner at `bearing` radians clockwise from east.
pub fn polygon(center: Point, radius: F64, corners: Int, bearing: F64) -> List<Point> {
  List.filled_by(corners + 1, i => toward(center, bearing + tau * F64(i) / F64(corners), radius))
}

pub fn circle(center: Point, radius: F64) -> List<Point> { polygon(center, radius, 48, 0.0) }

pub fn toward(from: Point, bearing: F64, distance: F64) -> Point {
  Point { x: from.x + distance * bearing.cos(), y: from.y + distance * bearing.sin() }
}

// In radians, clockwise from east.
pub fn bearing(from: Cell, to: Cell) -> F64 { F64(to.y - from.y).atan2(F64(to.x - from.x)) }

// Each digit is one line, through points that are written as an x from 0 to 4 and a y from 0 to 8.
const digit_shapes: List<Text> = [
  "10 30 42 46 38 18 06 02 10",
  "12 30 38",
  "01 10 30 41 43 08 48",
  "01 10 30 41 43 34 24 34 45 47 38 18 07",
  "38 30 06 46",
  "40 00 04 13 33 44 47 38 18 07",
  "30 20 02 07 18 38 47 45 34 14 05",
  "00 40 18",
  "14 03 01 10 30 41 43 34 14 05 07 18 38 47 45 34",
  "18 28 46 41 30 10 01 03 14 34 43",
]

const slash_shape = "40 08"

pub fn text_width(signs: Int, height: F64) -> F64 { F64(6 * signs - 2) * height / 8.0 }

// The lines that spell some digits and slashes, centered on a point and `height` pixels tall.
pub fn text_lines(text: Str, center: Point, height: F64) -> List<List<Point>> {
  unit = height / 8.0
  List.filled_by(text.size, place => {
    left = center.x + unit * (F64(6 * place) - F64(3 * text.size - 1))
    shape: Str = if text[place] == '/' { slash_shape } else { digit_shapes[text[place] - '0'] }
    shape.words().map(word => {
      Point { x: left + unit * F64(word[0] - '0'), y: center.y + unit * (F64(word[1] - '0') - 4.0) }
    })
  })
}
