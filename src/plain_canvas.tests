// Draws a line the slow and obvious way, a pixel at a time.
import ./canvas { Pen, whole_part }
import ./grid { Cell, Grid }
import ./png_file { Pixel }
import ./route { Point }

// `amount` is from 0 for all `under` to 1 for all `over`.
pub fn blend(under: Pixel, over: Pixel, amount: F64) -> Pixel {
  var mixed = under
  for channel in 0..3 {
    level = F64(under[channel]) + amount * (F64(over[channel]) - F64(under[channel]))
    mixed[channel] = u8((level + 0.5).to_int_clamped(0, 255))
  }

  mixed
}

// Draws a line through the points, on those pixels that `may_ink` allows.
pub fn stroke(edit pixels: Grid<Pixel>, pen: Pen, points: [Point], may_ink: fn(Cell) -> Bool) {
  // Each pixel is blended once, or overlapping dabs would give the line ragged edges.
  var coverage = Map<Cell, F64>(), traveled = 0.0
  for i in 1..points.size {
    (from, to) = (points[i - 1], points[i])
    length = from.distance_to(to)
    dabs = 1 + whole_part(2.0 * length)
    for step in 0..=dabs {
      share = F64(step) / F64(dabs)
      if pen.dash is some(dash) and (traveled + share * length).floor_mod(1.5 * dash) > dash {
        continue
      }

      center = Point { x: from.x + share * (to.x - from.x), y: from.y + share * (to.y - from.y) }
      dab(edit coverage, center, pen.width / 2.0)
    }

    traveled += length
  }

  for pixel, amount in coverage {
    if pixels.has(pixel) and may_ink(pixel) {
      pixels.set(pixel, blend(pixels.at(pixel), pen.color, amount))
    }
  }
}

fn dab(edit coverage: Map<Cell, F64>, center: Point, radius: F64) {
  for y in whole_part(center.y - radius)..=whole_part(center.y + radius) {
    for x in whole_part(center.x - radius)..=whole_part(center.x + radius) {
      pixel = Cell { x, y }
      amount = min(radius + 0.5 - center.distance_to(route.center_of(pixel)), 1.0)
      if amount > (coverage.get(pixel) else 0.0) { coverage[pixel] = amount }
    }
  }
}
