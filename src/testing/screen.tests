// Reads the screen back. The arithmetic here is the tests' own, so keep it apart from the game's.
import extra/tui { Style }
import ../sand { Place }

pub data Cell { char: Char, style: Style }

// How many cells the sand has at 80 by 24.
pub const sand_columns = 50
pub const sand_rows = 19

// Returns the column and row on the sand. At 80 by 24, a cell is 200 by 400 millimeters.
pub fn cell_of(place: Place) -> (Int, Int) { (place.x / 200, place.y / 400) }

// Reads the height of one bar of an ear meter off the screen, in eighths of a row.
pub fn bar_height(screen: Str, column: Size) -> Int {
  blocks = " ▁▂▃▄▅▆▇█".char_list()
  top = screen.lines().find_where(line => line.contains(`/\`)) else panic("there are no ears")
  screen.lines()[top + 2..top + 10].sum(line => blocks.find(line.char_list()[column]) else 0)
}

pub data Point { x: F64, y: F64 }

// The middles of a picture's Braille dots, and of its other characters.
pub data Ink { dots: List<Point> = [], glyphs: List<Point> = [], dot_size: F64 }

pub fn is_braille(char: Char) -> Bool { char is '\u{2800}'..='⣿' }

pub fn is_mark(char: Char) -> Bool { char != ' ' and not is_braille(char) }

pub fn read_ink(text: Str, columns: Size, rows: Size) -> Ink {
  // Unicode numbers a cell's dots in this order.
  offsets = [(0, 0), (0, 1), (0, 2), (1, 0), (1, 1), (1, 2), (0, 3), (1, 3)]
  (wide, high) = (5000.0 / F64(columns), 1900.0 / F64(rows))
  var ink = Ink { dot_size: wide }
  for row, line in text.lines() {
    for column, char in line.char_list() {
      (x, y) = (F64(column * 2) * wide, F64(row * 4) * high)
      if is_braille(char) {
        for bit, (across, down) in offsets {
          if ((Int(char) >> bit) & 1) == 0 { continue }
          ink.dots.push(Point {
            x: x + (F64(across) + 0.5) * wide,
            y: y + (F64(down) + 0.5) * high,
          })
        }
      } else if is_mark(char) {
        ink.glyphs.push(Point { x: x + wide, y: y + 2.0 * high })
      }
    }
  }

  ink
}

// A row is as long as two columns.
pub fn squared_distance(a: (Int, Int), b: (Int, Int)) -> Int {
  (a.0 - b.0).pow(2) + (2 * (a.1 - b.1)).pow(2)
}
