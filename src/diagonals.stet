// Stores a grid diagonal by diagonal, so that a vector can load a run of cells along one.
//
// The cell (x, y) is on diagonal x + y + 1, and is stored at that diagonal's origin plus x. So its
// west and north neighbors are at x - 1 and x on the diagonal before, and its south and east
// neighbors are at x and x + 1 on the one after. The other family of diagonals, which slant the
// other way, is stored by turning the map upside down first.
//
// Storage comes in blocks, which start at columns that are multiples of `lanes`. There's a blank
// block between diagonals, and a blank diagonal at each end, so the map's edges are no special
// case.
import ./grid { Cell, Grid }

// The cells in a block. That's two AVX2 vectors of F32s, or one of AVX-512.
pub const lanes = 16

// `first_block..end_block` are the blocks that hold its cells.
pub data Diagonal { origin: Size, first_block: Size, end_block: Size }

pub type Layout {
  pub readonly width: Size,
  pub readonly height: Size,
  pub readonly diagonals: List<Diagonal>,
  pub readonly block_count: Size,
}

pub fn Layout.new(width: Size, height: Size) -> Layout {
  require width > 0, height > 0

  last = width + height - 1
  var diagonals = List<Diagonal>(), next_block = 1
  for number in 0..=last + 1 {
    // The blank diagonal at each end has the shape of the one beside it.
    sum = number.clamp(1, last) - 1
    first_strip = max(sum - (height - 1), 0) / lanes
    last_strip = min(sum, width - 1) / lanes
    end_block = next_block + last_strip - first_strip + 1
    diagonals.push(Diagonal {
      origin: (next_block - first_strip) * lanes,
      first_block: next_block,
      end_block,
    })

    next_block = end_block + 1
  }

  Layout { width, height, diagonals, block_count: next_block }
}

pub inline fn diagonal_of(cell: Cell) -> Int { cell.x + cell.y + 1 }

pub inline fn Layout.index_of(self, cell: Cell) -> Int {
  @diagonals[diagonal_of(cell)].origin + cell.x
}

// Where a cell is once the map has been turned upside down.
pub inline fn Layout.flip(self, cell: Cell) -> Cell { Cell { x: cell.x, y: @height - 1 - cell.y } }

// Stores a value for each cell, with infinity in the blanks.
pub fn Layout.arrange(self, value_at: fn(Cell) -> F32) -> List<F32> {
  var stored = @blank()
  for y in 0..@height {
    for x in 0..@width { stored[@index_of(Cell { x, y })] = value_at(Cell { x, y }) }
  }

  stored
}

pub fn Layout.blank(self) -> List<F32> { List.filled(@block_count * lanes, F32.infinity()) }

pub fn Layout.to_grid(self, stored: [F32]) -> Grid<F32> {
  grid.filled_by(@width, @height, cell => stored[@index_of(cell)])
}
