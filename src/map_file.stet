// Reads and writes maps. README.md describes the format.
import ./elevations { Elevation, Elevations, Row }
import ./grid { Cell, Grid }
import ./lines { Line, Mistake }
import ./terrain { CellSize, Ground, Terrain }

pub fn parse(text: Str) -> Terrain {
  all = lines.significant(text)
  [size_line, heading, ..] = all
    else fail Mistake { line: none, message: "a map needs a cell size, and then its ground" }

  cell_size = parse_cell_size(size_line)
  if heading.text != "ground" { fail heading.mistake("expected the word 'ground'") }

  rows = all[2..]
  ground_end = rows.find_where(line => line.text == "elevations") else rows.size
  ground = parse_ground(heading, rows[..ground_end])
  heights = if ground_end == rows.size {
    elevations.level(ground.width, ground.height)
  } else {
    parse_elevations(rows[ground_end], rows[ground_end + 1..], ground.width, ground.height)
  }

  Terrain { cell_size, ground, elevations: heights }
}

pub fn parse_cell_size(line: Line) -> CellSize {
  ["cell", word] = line.text.words().list()
    else fail line.mistake("expected a cell's width in meters, as in 'cell 5'")

  if word.to_f32() is some(meters) and CellSize.of(meters) is some(size) { return size }
  fail line.mistake("a cell's width has to be from 0.1 to 1000 meters")
}

fn parse_ground(heading: Line, rows: [Line]) -> Grid<Ground> {
  first = rows.first() else fail heading.mistake("the ground has no rows")
  width = first.text.size

  var values = List<Ground>()
  for row in rows {
    for x, symbol in row.text.bytes {
      ground = Ground.all.first_where(kind => kind.symbol == symbol)
        else fail row.mistake("column {x} isn't one of the symbols = _ . , * ~ #")

      values.push(ground)
    }

    if row.text.size != width { fail wrong_width(row, row.text.size, width) }
  }

  Grid { width, height: rows.size, values }
}

fn parse_elevations(heading: Line, rows: [Line], width: Size, height: Size) -> Elevations {
  if rows.size != height {
    fail heading.mistake("expected {height.with_noun("row", "rows")}, but found {rows.size}")
  }

  parsed = rows.map(row => {
    words = row.text.words().list()
    if words.size != width { fail wrong_width(row, words.size, width) }
    meters = List.filled_by(width, x => {
      F32(
        parse_elevation(words[x])
          else fail row.mistake("column {x} isn't an elevation from -10000 to 10000 meters")
      )
    })

    Row.of(meters) else panic("each is in range")
  })

  Elevations(width, parsed)
}

fn parse_elevation(word: Str) -> Elevation? { Elevation.of(try word.to_f32()) }

fn wrong_width(row: Line, found: Int, width: Int) -> Mistake {
  row.mistake("expected {width.with_noun("cell", "cells")}, but found {found}")
}

// Elevations are written to the nearest centimeter.
pub fn format(terrain: Terrain) -> Text {
  var text = "cell {terrain.cell_size}\nground\n"
  for row in terrain.ground.values.chunks(terrain.ground.width) {
    for ground in row { text.push_char(Char(ground.symbol)) }
    text.add("\n")
  }

  text.add("elevations\n")
  for y in 0..terrain.ground.height {
    row = List.filled_by(terrain.ground.width, x => terrain.elevations.at(Cell { x, y }))
    text.add(row.map(elevation => elevation.to_fixed(2)).join(" "))
    text.add("\n")
  }

  text
}
