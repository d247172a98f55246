import ./fox
import ./hunt

const grid = Grid { columns: 50, rows: 19 }

fn arranged(shape: Shape, cells: [(Int, Int)]) -> List<(Int, Int)> {
  wanted = cells.map(((column, row)) => Label { column, row, shape })
  grid.arrange(wanted, []).map(label => (label.column, label.row))
}

test "labels that only just have room stay where they are" {
  expect arranged(:digit, [(5, 5), (7, 5), (5, 6)]) == [(5, 5), (7, 5), (5, 6)]
  expect arranged(:wide, [(1, 0), (4, 0), (48, 18)]) == [(1, 0), (4, 0), (48, 18)]
}

test "a crowded label moves as little as it can" {
  expect arranged(:digit, [(5, 5), (6, 5)]) == [(5, 5), (7, 5)]
  expect arranged(:digit, [(5, 5), (5, 5), (5, 5)]) == [(5, 5), (5, 4), (5, 6)]
  expect arranged(:wide, [(0, 0), (49, 0)]) == [(1, 0), (48, 0)]
}

test "a label that moves doesn't take a later one's room" {
  expect arranged(:wide, [(5, 5), (7, 5), (8, 5)]) == [(5, 5), (7, 4), (8, 5)]
}

test "there's room for all of a picture's labels, even if they all want one corner" {
  wide = Label { column: each(0, 49), row: each(0, 18), shape: :wide }
  wanted = List.filled(9, wide) + List.filled(9, Label { ..wide, shape: :digit })
  fixed = List.filled(3, Label { ..wide, shape: :symbol }) + [wide]
  expect grid.arrange(wanted, fixed).size == 18
}

test "there's room even if a whole night's older stops are spaced so as to leave the least" {
  wide = Label { column: 0, row: 0, shape: :wide }
  most_stops = hunt.night_ticks / fox.still_ticks + 1
  plain =
    List.filled_by(most_stops, i => Label { column: 2 + i % 16 * 3, row: i / 16, shape: :symbol })
  wanted = List.filled(9, wide) + List.filled(9, Label { ..wide, shape: :digit }) + plain
  fixed = List.filled_by(4, i => Label { column: 3 + 5 * i, row: 18, shape: :wide })
  expect grid.arrange(wanted, fixed).size == wanted.size
}

test "there's room for the star even if a whole night's stops are packed around it, in brackets" {
  // There are also nine numbers on the trail, three beetles and the fox.
  most_labels = hunt.night_ticks / fox.still_ticks + 1 + 13
  fixed =
    List.filled_by(most_labels, i => Label { column: 1 + i / 19 * 3, row: i % 19, shape: :wide })
  expect grid.arrange([Label { column: 0, row: 0, shape: :symbol }], fixed).size == 1
}
