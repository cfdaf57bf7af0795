// Gives each cell that has numbered controls one label, and finds it a place in the picture that's
// clear of the others.
import math { tau }
import ./canvas { whole_part }
import ./cell_set { CellSet }
import ./course { Course }
import ./grid { Cell }
import ./route { Point }

// These are in pixels.
const text_height = 18.0
const row_gap = 8.0
const border = 3.5    // for the pen and its outline
const word_gap = 9.0  // between borders side by side, so that two labels don't read as one
const search_step = 8.0

// How far from its control a label goes to keep off the circles, and to keep off other labels.
const short_reach = 100.0
const long_reach = 600.0

pub type Label { rows: List<Text>, center: Point }

// `centers` has each control's place in a picture of this size, and `radius` is its circle's. A
// label that finds no room goes below the picture.
pub fn arrange(
  course: Course,
  centers: [Point],
  radius: F64,
  width: Size,
  height: Size,
) -> List<Label> {
  var sheet = Sheet(width, height), labels = List<Label>()
  for center in centers { sheet.add_circle(center, radius + 1.5) }

  // The longest labels go first, since they're the hardest to fit.
  numbers = List.filled_by(course.controls.size - 2, i => i + 1)
  groups = numbers.group_by(number => course.controls[number]).values()
  for group in groups.sorted_by(own => -own.size) {
    (first, controls) = (group[0], course.controls)
    var label = Label { rows: wrap(group, F64(width)), center: centers[first] }
    side = open_side(controls[first], controls[first - 1], controls[first + 1])
    nearest = radius + 1.3 * text_height
    label.center = search(label, sheet.marks, side, nearest, short_reach + label.size().1 / 2.0)
      else search(label, sheet.labels, side, nearest, long_reach)
      else sheet.make_room(label)
    sheet.add_label(label)
    labels.push(label)
  }

  labels
}

// Joins the numbers with slashes, in rows that fit the picture's width.
fn wrap(numbers: [Int], width: F64) -> List<Text> {
  var rows: List<Text> = [""]
  for i, number in numbers {
    word = if i == numbers.size - 1 { "{number}" } else { "{number}/" }
    if row_width(rows[rows.size - 1].size + word.size) > width { rows.push("") }
    rows[rows.size - 1].add(word)
  }

  rows
}

fn row_width(signs: Int) -> F64 { canvas.text_width(signs, text_height) + 2.0 * border }

// Its width and its height, with its border.
fn Label.size(self) -> (F64, F64) {
  longest = @rows.map(row => row.size).max() else panic("a label has a row")
  (row_width(longest), F64(@rows.size) * (text_height + row_gap) - row_gap + 2.0 * border)
}

// How tall a picture has to be to hold it.
pub fn Label.bottom(self) -> Int { whole_part((@center.y + @size().1 / 2.0).ceil()) }

pub fn Label.lines(self) -> List<List<Point>> {
  var lines = List<List<Point>>()
  for i, row in @rows {
    down = (F64(i) - F64(@rows.size - 1) / 2.0) * (text_height + row_gap)
    lines.append(canvas.text_lines(row, Point { ..@center, y: @center.y + down }, text_height))
  }

  lines
}

// The bearing that halves the wider angle between a control's two legs.
fn open_side(control: Cell, previous: Cell, next: Cell) -> F64 {
  (back, ahead) = (canvas.bearing(control, previous), canvas.bearing(control, next))
  (back + ahead) / 2.0 + if (back - ahead).abs() < tau / 2.0 { tau / 2.0 } else { 0.0 }
}

// Tries wider and wider rings round the label's center, each from `side` outward, for a place in
// the picture where it covers none of the pixels that are taken.
fn search(label: Label, taken: CellSet, side: F64, nearest: F64, reach: F64) -> Point? {
  (width, height) = label.size()
  if width > F64(taken.width) or height > F64(taken.height) { return none }

  var distance = nearest
  while distance <= reach {
    count = whole_part(tau * distance / search_step)
    for i in 0..count {
      turn = if i % 2 == 0 { -i / 2 } else { (i + 1) / 2 }
      wanted = canvas.toward(label.center, side + tau * F64(turn) / F64(count), distance)
      center = Point {
        x: wanted.x.clamp(width / 2.0, F64(taken.width) - width / 2.0),
        y: wanted.y.clamp(height / 2.0, F64(taken.height) - height / 2.0),
      }

      if Area(center, width, height).is_clear_of(taken) { return center }
    }

    distance += search_step
  }

  none
}

// A rectangle of pixels. These ranges include their ends.
type Area { left: Int, right: Int, top: Int, bottom: Int }

fn Area.new(center: Point, width: F64, height: F64) -> Area {
  Area {
    left: whole_part(center.x - width / 2.0),
    right: whole_part(center.x + width / 2.0),
    top: whole_part(center.y - height / 2.0),
    bottom: whole_part(center.y + height / 2.0),
  }
}

// Labels and circles are all much wider than this many pixels, so none can hide between probes.
const probe_spacing = 6

fn Area.is_clear_of(self, taken: CellSet) -> Bool {
  for y in @top..@bottom + probe_spacing by probe_spacing {
    for x in @left..@right + probe_spacing by probe_spacing {
      if taken.has(Cell { x: min(x, @right), y: min(y, @bottom) }) { return false }
    }
  }

  true
}

// The pixels that are taken so far.
type Sheet {
  labels: CellSet,
  marks: CellSet,  // the labels and the circles

  // Below the picture, labels go in lines. This is the next one's northwest corner.
  spare: Point,
  spare_bottom: F64,
}

fn Sheet.new(width: Size, height: Size) -> Sheet {
  (empty, bottom) = (CellSet(width, height), F64(height))
  Sheet { labels: empty, marks: empty, spare: Point { x: 0.0, y: bottom }, spare_bottom: bottom }
}

// The picture's margin has room for it.
fn Sheet.add_circle(edit self, center: Point, radius: F64) {
  for y in whole_part(center.y - radius)..=whole_part(center.y + radius) {
    down = F64(y) + 0.5 - center.y
    if down.abs() > radius { continue }

    across = (radius * radius - down * down).sqrt()
    @marks.add_run(y, whole_part(center.x - across), whole_part(center.x + across))
  }
}

fn Sheet.add_label(edit self, label: Label) {
  (width, height) = label.size()
  area = Area(label.center, width + 2.0 * word_gap, height)
  (left, right) = (max(area.left, 0), min(area.right, @labels.width - 1))
  for y in area.top..=min(area.bottom, @labels.height - 1) {
    @labels.add_run(y, left, right)
    @marks.add_run(y, left, right)
  }
}

// Returns a center for the label that's below the picture.
fn Sheet.make_room(edit self, label: Label) -> Point {
  (width, height) = label.size()
  if @spare.x + width > F64(@labels.width) { @spare = Point { x: 0.0, y: @spare_bottom } }

  center = Point { x: @spare.x + width / 2.0, y: @spare.y + height / 2.0 }
  @spare.x += width + word_gap
  @spare_bottom = max(@spare_bottom, @spare.y + height)
  center
}
