// A rectangle of cells with a value in each, such as a map's ground or a runner's arrival times.

// x counts columns from the west edge, and y counts rows from the north edge. Both start at 0.
pub data Cell { x: Int, y: Int }

// The cells that share a side with this one. Some may be off the map.
pub fn Cell.neighbors(self) -> [Cell; 4] {
  [
    Cell { x: @x - 1, y: @y },
    Cell { x: @x + 1, y: @y },
    Cell { x: @x, y: @y - 1 },
    Cell { x: @x, y: @y + 1 },
  ]
}

// The values are stored row by row, from the north.
pub data Grid<T> { width: Size, height: Size, values: List<T> }
  where width > 0 and height > 0 and values.size == width * height

pub fn filled_by<T>(width: Size, height: Size, value_at: fn(Cell) -> T) -> Grid<T> {
  var values = List<T>()
  for y in 0..height {
    for x in 0..width { values.push(value_at(Cell { x, y })) }
  }

  Grid { width, height, values }
}

pub fn Grid.has(self, cell: Cell) -> Bool { 0 <= cell.x < @width and 0 <= cell.y < @height }

pub fn Grid.at<T: Copy>(self, cell: Cell) -> T {
  require @has(cell)

  @values[cell.y * @width + cell.x]
}

pub fn Grid.get<T: Copy>(self, cell: Cell) -> T? {
  if @has(cell) { @at(cell) } else { none }
}

pub fn Grid.row(self, y: Int) -> [T] { @values[y * @width..(y + 1) * @width] }

pub fn Grid.set(edit self, cell: Cell, take value: T) {
  require @has(cell)

  @values[cell.y * @width + cell.x] = value
}

test "a cell past the end of a row isn't the start of the next" {
  numbers = filled_by(3, 2, cell => 10 * cell.y + cell.x)
  expect numbers.values == [0, 1, 2, 10, 11, 12]
  expect numbers.get(Cell { x: 2, y: 1 }) == 12
  expect numbers.get(Cell { x: 3, y: 0 }) is none
  expect numbers.get(Cell { x: -1, y: 1 }) is none
}
