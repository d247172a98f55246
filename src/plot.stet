// A picture of the sand in terminal cells. Lines are drawn in Braille dots, two across and four
// down in each cell, which makes them about square.
import math { tau }
import extra/tui { Color, Frame, Style }
import ./sand { Distance, Place }

// The smallest plot, in which a dot is 100 millimeters across.
pub const min_columns = 50
pub const min_rows = 19

const blank_braille = 0x2800
const dot_bits: [[u8; 2]; 4] = [[0x01, 0x08], [0x02, 0x10], [0x04, 0x20], [0x40, 0x80]]

// A glyph covers the dots.
type Cell { dots: u8 = 0, glyph: Char? = none, color: Color = :usual }

pub type Plot { pub readonly columns: Size, pub readonly rows: Size, cells: List<Cell> }

// Returns the largest plot that fits in this room and has the sand's shape.
pub fn Plot.new(max_columns: Size, max_rows: Size) -> Plot {
  require max_columns >= min_columns and max_rows >= min_rows

  rows = min(max_rows, max_columns * min_rows / min_columns)
  columns = rows * min_columns / min_rows
  Plot { columns, rows, cells: List.filled(columns * rows, Cell {}) }
}

// Counts dots across and down.
fn Plot.dot_of(self, place: Place) -> (Int, Int) {
  (place.x * @columns * 2 / sand.width, place.y * @rows * 4 / sand.height)
}

fn Plot.set_dot(edit self, across: Size, down: Size, color: Color) {
  edit cell = @cells[down / 4 * @columns + across / 2]
  cell.dots |= dot_bits[down % 4][across % 2]
  if cell.glyph is none { cell.color = color }
}

pub fn Plot.dot(edit self, place: Place, color: Color) {
  (across, down) = @dot_of(place)
  @set_dot(across, down, color)
}

// Draws the part of a circle that's on the sand, with dots `spacing` apart. It's measured from the
// center's dot, so that its shape is the same wherever it is.
pub fn Plot.ring(edit self, center: Place, radius: Distance, spacing: Distance, color: Color) {
  require spacing > 0

  (center_across, center_down) = @dot_of(center)
  radius_across = F64(radius * @columns * 2) / F64(sand.width)
  radius_down = F64(radius * @rows * 4) / F64(sand.height)

  // A quarter of a circle is about 11/7 of its radius. Whole quarters keep the ring symmetric.
  count = 4 * (11 * radius).ceil_div(7 * spacing)
  for i in 0..count {
    angle = tau * F64(i) / F64(count)
    across = center_across + nearest_dot(radius_across * angle.cos())
    down = center_down + nearest_dot(radius_down * angle.sin())
    if 0 <= across < @columns * 2 and 0 <= down < @rows * 4 { @set_dot(across, down, color) }
  }
}

fn nearest_dot(dots: F64) -> Int { dots.round().to_int() else panic("a radius is finite") }

// Returns the column and the row that a place is in.
pub fn Plot.cell_of(self, place: Place) -> (Int, Int) {
  (place.x * @columns / sand.width, place.y * @rows / sand.height)
}

pub fn Plot.mark(edit self, place: Place, text: Str, color: Color) {
  (column, row) = @cell_of(place)
  @put(column, row, text, color)
}

// Centers narrow characters on a cell, and leaves out any that are past the edge.
pub fn Plot.put(edit self, center: Int, row: Int, text: Str, color: Color) {
  for i, char in text.char_list() {
    column = center - text.char_count() / 2 + i
    if 0 <= column < @columns {
      @cells[row * @columns + column] = Cell { glyph: char, color }
    }
  }
}

pub fn Plot.frame(self) -> Frame {
  var frame = Frame.new((@columns, @rows))
  for i, cell in @cells {
    (column, row) = (i % @columns, i / @columns)
    style = Style { color: cell.color, background: dune(column, row), bold: cell.glyph is not none }
    frame.put(column, row, "{cell.glyph else braille(cell.dots)}", style)
  }

  frame
}

fn braille(dots: u8) -> Char {
  if dots == 0 { return ' ' }
  Char.of(blank_braille + u32(dots)) else panic("all 256 patterns are characters")
}

// Faint ridges in the moonlight. They're the same every night, and say nothing of the beetles.
fn dune(column: Size, row: Size) -> Color {
  ridge = (F64(row) * 0.9 + F64(column) * 0.1 + (F64(column) * 0.17).sin()).sin()
  light = (4.0 + 3.0 * ridge).to_int_clamped(0, 7)
  :rgb(u8(56 + light), u8(46 + light), u8(38 + light))
}
