// Reads a large map on all cores, a piece at a time, so that its text is never all in memory.
//
// What kind of line it has can be told without knowing what came before, so each piece is read by
// itself. This accepts the same maps as map_file.parse, and leaves it to that to explain a mistake.
import cores
import io
import ./elevations { Elevations, Row }
import ./grid { Grid }
import ./lines
import ./map_file
import ./number_rows { Scratch, margin }
import ./terrain { CellSize, Ground, Terrain }

pub const best_piece_size = 512 * 1024

const byte_order_mark = "\u{feff}"

type Line = ground(List<Ground>) | elevations(Row) | other(Text)

// Returns none if the map has a mistake. `read_at` is like io.File's.
pub fn read(
  size: Size,
  piece_size: Size,
  read_at: concurrent fn(Int, edit [u8]) -> Int fails io.Error,
) -> Terrain? {
  starts = List.filled_by(size.ceil_div(piece_size), number => number * piece_size)
  draft = cores.fold(
    starts,
    :in_order,
    Draft { file_size: size },
    start => read_piece(start, piece_size, read_at),
    (edit so_far, take found) => for line in take found { so_far.add(line) },
  )

  draft.finish()
}

// The lines that start in a piece of the file. The last of them may end far beyond it.
fn read_piece(
  start: Size,
  size: Size,
  read_at: fn(Int, edit [u8]) -> Int fails io.Error,
) -> List<Line> {
  // The buffer is refilled several times, so that it stays in the cache. `buffer[at..end]` is what
  // has been read and not yet used, and it's followed by the file's byte number `next`.
  var buffer = List.filled(size / 8 + 1 + 2 * margin, u8(0))
  var at: Size = margin, end: Size = margin, next = max(start - 1, 0), is_at_end = false
  var found = List<Line>(), scratch = Scratch()

  // A line that's under way at the byte before the piece belongs to an earlier one.
  var is_ours = start == 0
  while next - (end - at) < start + size {
    length = buffer[at..end].find_or_end('\n')
    if at + length == end and not is_at_end {
      kept = if is_ours { length } else { 0 }
      buffer.copy_items(at, margin, kept)
      buffer.grow_to(2 * (kept + margin) + 1, 0)
      count = read_at(next, edit buffer[margin + kept..buffer.size - margin])
      (at, end, next, is_at_end) = (margin, margin + kept + count, next + count, count == 0)
      continue
    }

    is_marked = next == end - at and buffer[at..end].starts_with(byte_order_mark)
    first = if is_marked { at + byte_order_mark.size } else { at }
    if is_ours and read_line(edit buffer, first, at + length, edit scratch) is some(line) {
      found.push(line)
    }

    if is_at_end { break }
    (at, is_ours) = (at + length + 1, true)
  }

  found
}

// Returns none for a line that says nothing. It changes the bytes just outside the line's content.
fn read_line(edit buffer: [u8], at: Size, line_end: Size, edit scratch: Scratch) -> Line? {
  end = at + buffer[at..line_end].cut(';').0.trim_end().size
  start = end - buffer[at..end].trim_start().size
  if start == end { return none }
  if read_ground(buffer[start..end]) is some(ground) { return :ground(ground) }

  (buffer[start - 1], buffer[end]) = (' ', ' ')
  if scratch.read_row(buffer, start, end) is some(row) { return :elevations(row) }
  if read_any_elevations(buffer[start..end]) is some(row) { return :elevations(row) }

  text = buffer[start..end].utf8_lossy()
  if text.is_blank() { none } else { :other(text) }
}

// A pass for each kind of ground can be done with vectors, and a table of symbols can't.
simd fn read_ground(symbols: [u8]) -> List<Ground>? {
  if not Ground.all.any(kind => kind.symbol == symbols[0]) { return none }

  var row = List.filled(symbols.size, Ground.path)
  for kind in Ground.all {
    wanted = kind.symbol
    for x, symbol in symbols {
      row[x] = if symbol == wanted { kind } else { row[x] }
    }
  }

  var strangers: u8 = 0
  for x, symbol in symbols {
    strangers |= u8((row[x] is :path) & (symbol != Ground.path.symbol))
  }

  if strangers == 0 { row } else { none }
}

fn read_any_elevations(line: [u8]) -> Row? {
  var meters = List<F32>()
  for word in line.words() { meters.push(try word.to_f32()) }
  Row.of(meters)
}

type Part = cell_size | heading | ground | elevations | mistake

// A map as far as it has been read. `next` is the part that the next line belongs to.
type Draft {
  file_size: Size,
  next: Part = :cell_size,
  cell_size: CellSize = 1.0,
  width: Size = 0,
  ground: List<Ground> = [],
  rows: List<Row> = [],
}

fn Draft.add(edit self, take line: Line) {
  part = replace(edit @next, :mistake)
  match take line {
    :other(text) if part is :cell_size => {
      @cell_size = map_file.parse_cell_size(lines.Line { number: 0, text }) catch _ { return }
      @next = :heading
    }
    :other(text) if part is :heading and text == "ground" => @next = :ground
    :ground(row) if part is :ground and (@width == 0 or row.size == @width) => {
      // Room that's never used costs nothing, and growing would copy the rows.
      if @width == 0 { @ground.reserve(@file_size) }
      @width = row.size
      @ground.extend(row)
      @next = :ground
    }
    :other(text) if part is :ground and text == "elevations" => @next = :elevations
    :elevations(row) if part is :elevations and row.size() == @width => {
      @rows.push(row)
      @next = :elevations
    }
    else => {}
  }
}

fn Draft.finish(take self) -> Terrain? {
  Draft { next, cell_size, width, ground, rows, .. } = take self
  if width == 0 { return none }

  height = ground.size / width
  heights = match next {
    :ground => elevations.level(width, height)
    :elevations if rows.size == height => Elevations(width, rows)
    else => return none
  }

  Terrain { cell_size, ground: Grid { width, height, values: ground }, elevations: heights }
}
