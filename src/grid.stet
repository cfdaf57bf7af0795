// A rectangle of cells with a value in each, such as a map's ground or a runner's arrival times.

// x counts columns from the west edge, and y counts rows from the north edge. Both start at 0.
pub data Cell { x: Int, y: Int }

// The cells that share a side with this one. Some may be off the map.
pub fn Cell.neighbors(self) -> [Cell; 4] {
  [
    Cell { x: @x - 1, y: @y },
    Cell { x: @x + 1, y: @y },
    Cell { x: @x, y: @y - 1 },
    Cell { x: @x, y: @y + 1 },
  ]
}

// The cells that share a side or a corner with this one.
pub fn Cell.around(self) -> [Cell; 8] {
  [west, east, north, south] = @neighbors()
  [west, east, north, south, @moved(-1, -1), @moved(1, -1), @moved(-1, 1), @moved(1, 1)]
}

pub fn Cell.moved(self, east: Int, south: Int) -> Cell { Cell { x: @x + east, y: @y + south } }

pub fn squared_distance(a: Cell, b: Cell) -> Int {
  (east, south) = (b.x - a.x, b.y - a.y)
  east * east + south * south
}

// The distance is in cell widths, between the cells' middles.
pub fn is_within(a: Cell, b: Cell, distance: F64) -> Bool {
  F64(squared_distance(a, b)).sqrt() <= distance
}

// The values are stored row by row, from the north.
pub data Grid<T> { width: Size, height: Size, values: List<T> }
  where width > 0 and height > 0 and values.size == width * height

pub fn filled_by<T>(width: Size, height: Size, value_of: fn(Cell) -> T) -> Grid<T> {
  claim result.width == width, result.height == height
  claim every y in 0..height {
    every x in 0..width {
      identical(result.values[y * width + x], value_of(Cell { x, y }))
    }
  }

  var values = List<T>()
  for y in 0..height {
    invariant values.size == y * width
    invariant every i, value in values {
      identical(value, value_of(Cell { x: i % width, y: i / width }))
    }

    for x in 0..width {
      invariant values.size == y * width + x
      invariant every i, value in values {
        identical(value, value_of(Cell { x: i % width, y: i / width }))
      }

      proof has_own_index(width, height, x, y)
      values.push(value_of(Cell { x, y }))
    }
  }

  prove every y in 0..height {
    every x in 0..width { identical(values[y * width + x], value_of(Cell { x, y })) }
  } by {
    has_own_index(width, height, x, y)
  }

  Grid { width, height, values }
}

pub proof fn has_own_index(width: Int, height: Int, x: Int, y: Int) {
  spec index = y * width + x

  require 0 <= x < width, 0 <= y < height

  claim 0 <= index < width * height, index % width == x, index / width == y
}

pub fn Grid.has(self, cell: Cell) -> Bool { 0 <= cell.x < @width and 0 <= cell.y < @height }

pub fn Grid.at<T: Copy>(self, cell: Cell) -> T {
  require @has(cell)

  @values[cell.y * @width + cell.x]
}

pub fn Grid.get<T: Copy>(self, cell: Cell) -> T? {
  if @has(cell) { @at(cell) } else { none }
}

// For claims about seconds, which are infinite off the map.
pub spec fn value_at(seconds: Grid<F32>, x: Int, y: Int) -> F32 {
  opaque
  if not (0 <= x < seconds.width and 0 <= y < seconds.height) { return F32.infinity() }
  seconds.values.get(y * seconds.width + x) else F32.infinity()
}

pub fn Grid.row(self, y: Int) -> [T] { @values[y * @width..(y + 1) * @width] }

pub fn Grid.set(edit self, cell: Cell, take value: T) {
  require @has(cell)

  @values[cell.y * @width + cell.x] = value
}

test "a cell past the end of a row isn't the start of the next" {
  numbers = filled_by(3, 2, cell => 10 * cell.y + cell.x)
  expect numbers.values == [0, 1, 2, 10, 11, 12]
  expect numbers.get(Cell { x: 2, y: 1 }) == 12
  expect numbers.get(Cell { x: 3, y: 0 }) is none
  expect numbers.get(Cell { x: -1, y: 1 }) is none
}
