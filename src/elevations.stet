// A map's elevations. Each row is a list of its own, so that any core can make one.
import ./grid { Cell }

// In meters. This range holds any real map, and keeps the squares that the sweeps take well inside
// an F32.
pub type Elevation = F32 where -10_000.0 <= it <= 10_000.0

pub type Elevations { pub readonly width: Size, rows: List<Row> }

// Most maps are given to the centimeter or more coarsely, and such a row takes half the room.
// Either kind gives back just the numbers that it was made from.
pub type Row { values: Values }
type Values = centimeters(lowest: i32, above: List<u16>) | meters(List<F32>)

// Returns none unless each of the numbers is an Elevation.
pub simd fn Row.of(meters: [F32]) -> Row? {
  var lowest = i32.max_value(), highest = i32.min_value(), invalid: u32 = 0, inexact: u32 = 0
  for elevation in meters {
    centimeters = to_centimeters(elevation)
    lowest = min(lowest, centimeters)
    highest = max(highest, centimeters)
    invalid |= u32(not (elevation.abs() <= 10_000.0))
    inexact |= u32(to_meters(centimeters) != elevation)
  }

  if invalid != 0 { return none }
  if inexact != 0 or Int(highest) - lowest > 0xffff {
    return Row { values: :meters(meters.list()) }
  }

  var above = List.filled(meters.size, u16(0))
  for i in 0..meters.size { above[i] = u16.wrap(to_centimeters(meters[i]) -% lowest) }
  Row { values: :centimeters(lowest, above) }
}

// Adding 1.5 * 2^23 leaves the nearest whole number in an F32's low bits.
inline fn to_centimeters(meters: F32) -> i32 {
  i32.wrap(meters.mul_add(100.0, 12_582_912.0).bits() -% 0x4b40_0000)
}

// Divides by 100, by way of a hundredth that's split into two F32s.
inline fn to_meters(centimeters: i32) -> F32 {
  F32(centimeters).mul_add(0.01, F32(centimeters) * 2.235_174_2e-10)
}

pub fn Row.size(self) -> Size {
  match @values {
    :centimeters(_, above) => above.size
    :meters(meters) => meters.size
  }
}

pub fn Elevations.new(width: Size, take rows: List<Row>) -> Elevations {
  require rows.all(row => row.size() == width)

  Elevations { width, rows }
}

pub fn filled_by(width: Size, height: Size, value_at: fn(Cell) -> Elevation) -> Elevations {
  rows = List.filled_by(height, y => {
    Row.of(List.filled_by(width, x => F32(value_at(Cell { x, y })))) else panic("each is in range")
  })

  Elevations { width, rows }
}

pub fn Elevations.height(self) -> Size { @rows.size }

pub fn Elevations.at(self, cell: Cell) -> Elevation {
  match @rows[cell.y].values {
    :centimeters(lowest, above) => to_meters(lowest + above[cell.x])
    :meters(meters) => meters[cell.x]
  }
}

pub simd fn Elevations.copy_row(self, y: Int, edit into: [F32]) {
  match @rows[y].values {
    :centimeters(lowest, above) => {
      edit out = into[..above.size]
      for x in 0..above.size { out[x] = to_meters(lowest +% above[x]) }
    }
    :meters(meters) => into[..meters.size].copy_from(meters)
  }
}
