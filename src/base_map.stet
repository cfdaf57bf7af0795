// Draws the map that lies under the course: its ground, its contours and the paper around it.
import masks
import ./canvas { whole_part }
import ./grid { Cell }
import ./png_file { Pixel }
import ./terrain { Ground, Terrain }

// In pixels. It leaves room for a control's circle and number at the map's edge.
pub const margin = 56

const contour_meters = 5.0

const paper: Pixel = [228, 226, 220]
const paper_strip = paper.repeat(margin)
const brown: Pixel = [190, 110, 50]

table color_of(ground: Ground) -> Pixel {
  :path    => [125, 105, 85]
  :field   => [255, 221, 150]
  :forest  => [255, 255, 255]
  :marsh   => [220, 241, 250]
  :thicket => [140, 205, 135]
  :water   => [60, 170, 230]
  :cliff   => [20, 20, 20]
}

// Each kind of ground's color, with red in the lowest byte. Every fifth row of a marsh is a stripe.
type Palette = [u32; 8]
const plain_palette = palette(is_stripe: false)
const stripe_palette = palette(is_stripe: true)

fn palette(is_stripe: Bool) -> Palette {
  var colors = [u32(0); 8]
  for i, ground in Ground.all {
    [red, green, blue] = color_of(if is_stripe and ground is :marsh { :water } else { ground })
    colors[i] = u32(red) | (u32(green) << 8) | (u32(blue) << 16)
  }

  colors
}

// `scale` is how many pixels wide a cell is.
pub data View { terrain: read Terrain, scale: Int }

pub fn View.width(self) -> Size { @terrain.ground.width * @scale + 2 * margin }
pub fn View.height(self) -> Size { @terrain.ground.height * @scale + 2 * margin }

pub fn View.cell_under(self, pixel: Cell) -> Cell {
  Cell { x: (pixel.x - margin).floor_div(@scale), y: (pixel.y - margin).floor_div(@scale) }
}

// Fills in some whole rows of pixels, from the row `first` on.
pub fn View.paint(self, first: Int, edit rows: [u8]) {
  (inner_width, row_size) = (@width() - 2 * margin, 3 * @width())
  var relief = Relief(self, first - margin)
  var ground = List.filled(inner_width.round_up(64), Ground.water)
  var colors = List.filled(ground.size, u32(0))
  var columns = List.filled(ground.size + 64, u32(0))
  for number in 0..rows.size / row_size {
    edit row = rows.chunk(number, row_size)
    y = first + number
    relief.move_south(self)
    if y < margin or y >= @height() - margin {
      fill_paper(edit row)
      continue
    }

    @stretch(@terrain.ground.row((y - margin) / @scale), edit ground[..inner_width])
    color_ground(ground, if y % 5 == 0 { stripe_palette } else { plain_palette }, edit colors)
    count = find_contours(relief, ground, edit columns)
    ink_contours(relief, columns[..count], edit colors)

    // Colors are packed in whole groups, which can spill into the margin.
    pack(colors[..inner_width.round_up(16)], edit row[3 * margin..])
    fill_paper(edit row[..3 * margin])
    fill_paper(edit row[row_size - 3 * margin..])
  }
}

fn fill_paper(edit pixels: [u8]) {
  for at in 0..pixels.size by paper_strip.size {
    edit part = pixels[at..].first_items(paper_strip.size)
    part.copy_from(paper_strip[..part.size])
  }
}

fn View.stretch(self, cells: [Ground], edit pixels: [Ground]) {
  if @scale == 1 { return pixels.copy_from(cells) }
  for x, ground in cells { pixels.chunk(x, @scale).fill(ground) }
}

simd fn color_ground(ground: [Ground], colors_by_kind: Palette, edit colors: [u32]) {
  require colors.size == ground.size

  for x, kind in ground { colors[x] = colors_by_kind[Int(kind)] }
}

// Leaves out each color's fourth byte.
simd fn pack(colors: [u32], edit bytes: [u8]) {
  require bytes.size >= 3 * colors.size + 8

  for pair in 0..colors.size / 2 {
    bytes.store_le64(6 * pair, u64(colors[2 * pair]) | (u64(colors[2 * pair + 1]) << 24))
  }
}

// The elevations under a row of pixels and the rows on each side of it. They're interpolated
// between the centers of the four nearest cells, and beyond the outermost centers the ground is
// taken to go on as it is there. In these lists the map's first pixel is at `lead`.
type Relief {
  north: List<F64>,
  here: List<F64>,
  south: List<F64>,
  south_y: Int,

  // The last two rows of cells, interpolated from west to east.
  upper: List<F64>,
  lower: List<F64>,
  upper_y: Int? = none,

  cells: List<F32>,
  columns: List<(Int, F64)>,  // `between` for each pixel from the one before the map's first
}

const lead = 8

// It has to be moved south once to be at row y, which counts from the map's first pixel.
fn Relief.new(view: View, y: Int) -> Relief {
  cell_count = view.terrain.ground.width
  width = cell_count * view.scale
  (room, stretched) = (width.round_up(64) + 2 * lead, if view.scale == 1 { 0 } else { width + 2 })
  var relief = Relief {
    north: List.filled(room, 0.0),
    here: List.filled(room, 0.0),
    south: List.filled(room, 0.0),
    south_y: y - 2,
    upper: List.filled(stretched, 0.0),
    lower: List.filled(stretched, 0.0),
    cells: List.filled(cell_count, F32(0)),
    columns: List.filled_by(stretched, i => view.between(i - 1, cell_count)),
  }

  for _ in 0..2 { relief.move_south(view) }
  relief
}

// Returns the last of a line of cells whose center a pixel has passed, and how far it has gone on.
fn View.between(self, pixel: Int, cell_count: Int) -> (Int, F64) {
  place = ((F64(pixel) + 0.5) / F64(@scale) - 0.5).clamp(0.0, F64(cell_count - 1))
  (whole_part(place), place - place.floor())
}

simd fn Relief.move_south(edit self, view: View) {
  swap(edit @north, edit @here)
  swap(edit @here, edit @south)
  @south_y += 1

  elevations = view.terrain.elevations
  (y, share) = view.between(@south_y, elevations.height())
  if view.scale == 1 {
    elevations.copy_row(y, edit @cells)
    cells = @cells[..]
    edit out = @south[lead..lead + cells.size]
    for x, elevation in cells { out[x] = elevation }
    (@south[lead - 1], @south[lead + cells.size]) = (cells[0], cells[cells.size - 1])
    return
  }

  if @upper_y != y {
    @upper_y = y
    elevations.copy_row(y, edit @cells)
    interpolate(@cells, @columns, edit @upper)
    elevations.copy_row(min(y + 1, elevations.height() - 1), edit @cells)
    interpolate(@cells, @columns, edit @lower)
  }

  lower = @lower[..@upper.size]
  edit out = @south[lead - 1..lead - 1 + @upper.size]
  for x, upper in @upper { out[x] = upper + share * (lower[x] - upper) }
}

fn interpolate(cells: [F32], columns: [(Int, F64)], edit out: [F64]) {
  for i, (west, share) in columns {
    (left, right) = (F64(cells[west]), F64(cells[min(west + 1, cells.size - 1)]))
    out[i] = left + share * (right - left)
  }
}

// Stores the columns of the pixels that a contour may cover, and
// returns their count.
simd fn find_contours(relief: Relief, ground: [Ground], edit columns: [u32]) -> Size {
  var count = 0
  for at in 0..ground.size by 64 {
    kinds = ground[at..at + 64]
    here = relief.here[at + lead - 1..at + lead + 65]
    (north, south) =
      (relief.north[at + lead..at + lead + 64], relief.south[at + lead..at + lead + 64])
    var near = masks.bitmask_x64(k => kinds[k].is_passable())
    near &= masks.bitmask_x64(
      k => may_have_contour(here[k + 1], here[k], here[k + 2], north[k], south[k])
    )

    edit out = columns[count..count + 64]
    found = near.count_ones()
    count += found
    for group in 0..64 by 8 {
      if group >= found { break }
      for k in 0..8 {
        out[group + k] = u32.wrap(at + near.trailing_zeros())
        near &= near -% 1
      }
    }
  }

  count
}

const group_size = 64

// The pixels are gathered into groups, so that the slow part can be done with vectors.
simd fn ink_contours(relief: Relief, columns: [u32], edit colors: [u32]) {
  row = relief.here[lead - 1..lead + 1 + colors.size]
  above = relief.north[lead..lead + colors.size]
  below = relief.south[lead..lead + colors.size]
  var here = [0.0; group_size], west = [0.0; group_size], east = [0.0; group_size]
  var north = [0.0; group_size], south = [0.0; group_size]
  var mixed = [u32(0); group_size]
  for group in columns.chunks(group_size) {
    for i, x in group {
      (here[i], west[i], east[i]) = (row[Int(x) + 1], row[x], row[Int(x) + 2])
      (north[i], south[i], mixed[i]) = (above[x], below[x], colors[x])
    }

    for vector in 0..group.size.ceil_div(8) {
      var inked = [u32(0); 8]
      for k in 0..8 {
        i = 8 * vector + k
        inked[k] = add_brown(mixed[i], contour_ink(here[i], west[i], east[i], north[i], south[i]))
      }

      for k in 0..8 { mixed[8 * vector + k] = inked[k] }
    }

    for i, x in group { colors[x] = mixed[i] }
  }
}

// How much of a pixel a contour line covers. Every fifth line is heavier.
inline fn contour_ink(here: F64, west: F64, east: F64, north: F64, south: F64) -> F64 {
  (across, down) = (east - here, south - here)
  rise = (across * across + down * down).sqrt()
  level = (here / contour_meters + 0.5).floor()
  meters = level * contour_meters
  reach = if (0.2 * level).round_half_even() * 5.0 == level { 1.4 } else { 0.9 }
  ink = lesser(reach - (here - meters).abs() / rise, 1.0)

  // The ground has to reach the contour's height, and not just be heading for it.
  above = here - meters
  sideways = lesser((west - meters) * above, (east - meters) * above)
  upward = lesser((north - meters) * above, (south - meters) * above)
  if (rise > 0.0) & (ink > 0.0) & (lesser(sideways, upward) <= 0.0) { 0.6 * ink } else { 0.0 }
}

inline fn add_brown(color: u32, amount: F64) -> u32 {
  red = canvas.blend(F64(i32(color & 0xff)), F64(brown[0]), amount)
  green = canvas.blend(F64(i32((color >> 8) & 0xff)), F64(brown[1]), amount)
  blue = canvas.blend(F64(i32((color >> 16) & 0xff)), F64(brown[2]), amount)
  u32(blue.mul_add(65_536.0, green.mul_add(256.0, red)).to_int_clamped(0, 0xff_ffff))
}

// Whether the ground slopes, and has a contour's height or very nearly, by a pixel or beside it.
inline fn may_have_contour(here: F64, west: F64, east: F64, north: F64, south: F64) -> Bool {
  low = lesser(lesser(lesser(west, east), lesser(north, south)), here)
  high = greater(greater(greater(west, east), greater(north, south)), here)
  highest_contour = high.mul_add(1.0 / contour_meters, 1e-9).floor()
  (highest_contour >= low.mul_add(1.0 / contour_meters, -1e-9)) & (low < high)
}

inline fn lesser(a: F64, b: F64) -> F64 {
  if a < b { a } else { b }
}

inline fn greater(a: F64, b: F64) -> F64 {
  if a > b { a } else { b }
}
