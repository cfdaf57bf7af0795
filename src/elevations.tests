fn stored(meters: [F32]) -> List<F32> {
  elevations = Elevations(meters.size, [Row.of(meters) else panic("out of range")])
  var copied = List.filled(meters.size, F32(0))
  elevations.copy_row(0, edit copied)
  expect copied == List.filled_by(meters.size, x => F32(elevations.at(Cell { x, y: 0 })))
  copied
}

test "any row gives back what it was made from" (row: List<Elevation>) {
  meters = row.map(elevation => F32(elevation))
  expect stored(meters) == meters
}

test "every elevation in centimeters is stored compactly, in a row that spans up to 655.35 m" {
  for lowest in -1_000_000..1_000_000 by 65_535 {
    meters = List.filled_by(65_536, i => F32(min(lowest + i, 1_000_000)) / 100.0)
    expect Row.of(meters)?.values is some(:centimeters(_, _))
    expect stored(meters) == meters
  }
}

expect stored([0.0, 655.36]) == [0.0, 655.36]
expect stored([1.0, 1.001]) == [1.0, 1.001]
expect Row.of([0.0, each(10_000.001, -10_001.0, F32.nan(), F32.infinity())]) is none
