fn smallest() -> Plot { Plot(min_columns, min_rows) }

test "a plot grows with the room, and keeps its shape" {
  (room, size) = each(((50, 19), (50, 19)), ((300, 38), (100, 38)), ((100, 90), (100, 38)))
  plot = Plot(room.0, room.1)
  expect (plot.columns, plot.rows) == size
}

test "dots share a cell" {
  var plot = smallest()
  plot.dot(Place { x: 0, y: 0 }, :red)
  plot.dot(Place { x: 199, y: 399 }, :red)
  plot.dot(Place { x: 200, y: 100 }, :red)
  expect plot.frame().text().trim_end() == "⢁⠂"
}

test "a mark covers dots, and is cut off at the edge" {
  var plot = smallest()
  plot.mark(Place { x: 0, y: 0 }, "abc", :red)
  plot.dot(Place { x: 0, y: 0 }, :red)
  expect plot.frame().text().trim_end() == "bc"
}

test "a ring is round, wherever in a dot its center is" {
  var plot = smallest()
  plot.ring(Place { x: each(300, 399), y: each(300, 399) }, 300, 120, :red)
  expect plot.frame().text().trim_end().lines() == ["⡔⠉⠑⡄", "⠑⠤⠔⠁"]
}

test "a ring may run off the sand" (center: Place, radius: Distance) {
  var plot = smallest()
  plot.ring(center, radius, 100, :red)
  plot.mark(center, "x", :red)
  expect plot.frame().text().count("x") == 1
}

// `count` dots make up `length` millimeters, and the ring is centered on the middle one.
fn check_span(dots: [Int], count: Int, length: Int, radius: Int) {
  for end in [dots.min(), dots.max()] {
    reach = ((end else panic("it has dots")) - count / 2).abs()
    expect (reach * length - radius * count).abs() <= length / 2
  }
}

test "at any size, a ring reaches as far as its radius all four ways, to the nearest dot" {
  var plot = Plot(300, each(min_rows..=70))
  radius = each(450, 1400, 3000, 3650)
  plot.ring(sand.middle, radius, 140, :red)

  var across = List<Int>(), down = List<Int>()
  for i, cell in plot.cells {
    for y, bits in dot_bits {
      for x, bit in bits {
        if (cell.dots & bit) == 0 { continue }
        across.push(i % plot.columns * 2 + x)
        down.push(i / plot.columns * 4 + y)
      }
    }
  }

  check_span(across, plot.columns * 2, 10_000, radius)
  check_span(down, plot.rows * 4, 7600, radius)
}
