// The arrival times from one source. Only the blocks that the sweeps have come to take any room.
import ./blocks { Block, Layout, Place, blank, locate }
import ./grid { Cell, Grid }

pub data Times {
  layout: Layout,

  // Where each of the layout's blocks is in `blocks`. The first of those always stays blank, and is
  // shared by all the places that have no times yet.
  slots: List<u32>,
  blocks: List<Block>,
}

pub fn Times.new(layout: Layout) -> Times {
  var blocks: List<Block> = [blank]
  blocks.reserve(layout.count() + 1)
  Times { layout, slots: List.filled(layout.count() + 1, u32(0)), blocks }
}

pub inline fn Times.slot_of(self, place: Place) -> Int { @slots[@layout.index_of(place)] }

pub inline fn Times.block(self, place: Place) -> read Block { @blocks[@slot_of(place)] }

// Gives a place a block of its own, unless it has one.
pub inline fn Times.slot_to_edit(edit self, place: Place) -> Int {
  index = @layout.index_of(place)
  if @slots[index] == 0 {
    @slots[index] = u32(@blocks.size)
    @blocks.push(blank)
  }

  @slots[index]
}

// In seconds. It's infinite if there's no way to the cell.
pub fn Times.at(self, cell: Cell) -> F32 {
  (place, diagonal, lane) = locate(cell)
  @block(place)[diagonal][lane]
}

pub fn Times.to_grid(self) -> Grid<F32> {
  grid.filled_by(@layout.width, @layout.height, cell => @at(cell))
}
