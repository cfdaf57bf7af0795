// A map's elevations. Each row is a list of its own, so that any core can make one.
import ./grid { Cell }

// In meters. This range holds any real map, and keeps the squares that the sweeps take well inside
// an F32.
pub type Elevation = F32 where -10_000.0 <= it <= 10_000.0

pub type Elevations { pub readonly width: Size, rows: List<Row> }
  where every row in rows { row.size() == width }

// Most maps are given to the centimeter or more coarsely, and such a row takes half the room.
// Either kind gives back just the numbers that it was made from.
pub type Row { values: Values }
  claim match @values {
    :centimeters(lowest, _) => -limit <= lowest <= limit
    :meters(meters) => every elevation in meters { -10_000.0 <= elevation <= 10_000.0 }
  }

type Values = centimeters(lowest: i32, above: List<u16>) | meters(List<F32>)

// Returns none unless each of the numbers is an Elevation.
pub fn Row.of(meters: [F32]) -> Row? {
  if not meters.all(elevation => Elevation.of(elevation) is not none) { return none }

  centimeters =
    meters.map(elevation => i32((100.0 * elevation).round().to_int_clamped(-limit, limit)))
  for x, elevation in meters {
    if to_meters(centimeters[x]) != elevation { return Row { values: :meters(meters.list()) } }
  }

  compact(centimeters, 1) else Row { values: :meters(meters.list()) }
}

// The same for numbers of up to seven digits, whose last `decimals` come after the point.
pub fn Row.of_decimals(numbers: [i32], decimals: Int) -> Row? {
  if decimals <= 2 and compact(numbers, i32(10.pow(2 - decimals))) is some(row) { return row }

  // Both sides of the division are exact, so it rounds just as reading the number would.
  divisor = F32(10.pow(decimals))
  Row.of(numbers.map(number => F32(number) / divisor))
}

const limit = 1_000_000  // an Elevation's, in centimeters

// The numbers count steps of `step` centimeters. Returns none if they're out of range or too far
// apart.
simd fn compact(numbers: [i32], step: i32) -> Row? {
  var least = i32.max_value(), most = i32.min_value()
  for number in numbers { (least, most) = (min(least, number), max(most, number)) }

  (lowest, highest) = (Int(least) * step, Int(most) * step)
  if not (-limit <= lowest <= highest <= min(lowest + 0xffff, limit)) { return none }

  var above = List.filled(numbers.size, u16(0))
  for x, number in numbers { above[x] = u16.wrap(number -% least) *% u16(step) }
  Row { values: :centimeters(i32(lowest), above) }
}

// Divides by 100, by way of a hundredth that's split into two F32s.
inline fn to_meters(centimeters: i32) -> F32 {
  F32(centimeters).mul_add(0.01, F32(centimeters) * 2.235_174_2e-10)
}

pub fn Row.size(self) -> Size {
  match @values {
    :centimeters(_, above) => above.size
    :meters(meters) => meters.size
  }
}

pub fn Elevations.new(width: Size, take rows: List<Row>) -> Elevations {
  Elevations { width, rows }
}

pub fn filled_by(width: Size, height: Size, value_at: fn(Cell) -> Elevation) -> Elevations {
  rows = List.filled_by(height, y => {
    Row.of(List.filled_by(width, x => F32(value_at(Cell { x, y })))) else panic("each is in range")
  })

  Elevations { width, rows }
}

pub fn level(width: Size, height: Size) -> Elevations {
  row = Row.of(List.filled(width, F32(0))) else panic("0 is in range")
  Elevations { width, rows: List.filled(height, row) }
}

pub fn Elevations.height(self) -> Size { @rows.size }

// This has a value everywhere, so claims can use it freely.
pub spec fn Elevations.meters_at(self, x: Int, y: Int) -> F32 {
  opaque

  claim -20_000.0 <= result <= 20_000.0

  row = @rows.get(y) else return 0.0
  match row.values {
    :centimeters(lowest, above) => to_meters(lowest + (above.get(x) else 0))
    :meters(meters) => meters.get(x) else 0.0
  }
}

pub fn Elevations.at(self, cell: Cell) -> Elevation {
  claim identical(F32(result), @meters_at(cell.x, cell.y))

  match @rows[cell.y].values {
    :centimeters(lowest, above) => to_meters(lowest + above[cell.x])
    :meters(meters) => meters[cell.x]
  }
}

// Callers go from north to south, so this starts to fetch the next row.
pub simd fn Elevations.copy_row(self, y: Int, edit into: [F32]) {
  claim every x in 0..@width { identical(into[x], @meters_at(x, y)) }

  if @rows.get(y + 1)?.values is some(:centimeters(_, next)) {
    for x in 0..next.size by 32 { next.prefetch(x) }
  }

  match @rows[y].values {
    :centimeters(lowest, above) => {
      edit out = into[..above.size]
      for x in 0..above.size { out[x] = to_meters(lowest +% above[x]) }
    }
    :meters(meters) => into[..meters.size].copy_from(meters)
  }
}
