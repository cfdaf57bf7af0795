// Reads the numbers in a picture from its pixels, as a setter would have to.
import ./canvas
import ./grid { Cell, Grid }
import ./png_file { Pixel }
import ./route { Point, center_of }

const purple: Pixel = [165, 40, 190]
const height = 18.0

// In pixels, from one sign's middle to the next.
const pitch = 13.5

data Sign { symbol: Text, center: Point }

// Each word is a row of signs that are close enough to be read together.
pub fn words_in(pixels: Grid<Pixel>) -> List<Text> {
  signs = blots(pixels).filter_map(recognize).sorted_by(sign => sign.center.x)
  var words = List<Sign>()
  for sign in signs {
    if edit words.first_where(word => follows(sign.center, word.center)) is some(word) {
      word = Sign { symbol: word.symbol + sign.symbol, center: sign.center }
    } else {
      words.push(sign)
    }
  }

  words.map(word => word.symbol)
}

fn follows(sign: Point, last: Point) -> Bool {
  (sign.y - last.y).abs() < height / 2.0 and sign.x - last.x < 1.6 * pitch
}

// A long label may be broken after any slash.
pub fn spell(words: [Text], label: Str) -> Bool {
  words.any(word => {
    rest = label.strip_prefix(word) else return false
    rest.is_empty() or (word.ends_with("/") and spell(words, rest))
  })
}

// The groups of purple pixels that touch.
fn blots(pixels: Grid<Pixel>) -> List<List<Point>> {
  var seen = Set<Cell>(), found = List<List<Point>>()
  for i, color in pixels.values {
    start = Cell { x: i % pixels.width, y: i / pixels.width }
    if color != purple or not seen.add(start) { continue }

    var blot = List<Point>(), waiting: List<Cell> = [start]
    while waiting.pop() is some(pixel) {
      blot.push(center_of(pixel))
      for next in pixel.around() {
        if pixels.get(next) == purple and seen.add(next) { waiting.push(next) }
      }
    }

    found.push(blot)
  }

  found
}

// A sign that's cut, or has anything drawn across it, matches no shape.
fn recognize(blot: [Point]) -> Sign? {
  if not (20 <= blot.size <= 120) { return none }

  center = middle_of(blot)
  fits = "0123456789/".chars.map(symbol => {
    shape = shape_of("{symbol}")
    own = middle_of(shape)
    moved =
      shape.map(point => Point { x: point.x + center.x - own.x, y: point.y + center.y - own.y })
    sign = Sign { symbol: "{symbol}", center: Point { x: center.x - own.x, y: center.y - own.y } }
    (max(farthest(blot, moved), farthest(moved, blot)), sign)
  })

  (error, sign) = try fits.min_by(((error, _)) => error)
  if error < 2.0 { sign } else { none }
}

// Places all along a sign's line.
fn shape_of(symbol: Str) -> List<Point> {
  line = canvas.text_lines(symbol, Point { x: 0.0, y: 0.0 }, height)[0]
  var points: List<Point> = [line[0]]
  for to in line[1..] {
    from = points[points.size - 1]
    steps = 1 + canvas.whole_part(from.distance_to(to))
    for step in 1..=steps {
      share = F64(step) / F64(steps)
      points.push(Point {
        x: from.x + share * (to.x - from.x),
        y: from.y + share * (to.y - from.y),
      })
    }
  }

  points
}

fn middle_of(points: [Point]) -> Point {
  (xs, ys) = (points.map(point => point.x).sorted(), points.map(point => point.y).sorted())
  Point { x: (xs[0] + xs[xs.size - 1]) / 2.0, y: (ys[0] + ys[ys.size - 1]) / 2.0 }
}

// How far the farthest of some points is from all of the others.
fn farthest(points: [Point], others: [Point]) -> F64 {
  var most = 0.0
  for point in points {
    var least = F64.infinity()
    for other in others { least = min(least, point.distance_to(other)) }
    most = max(most, least)
  }

  most
}
