fn smallest() -> Plot { Plot(min_columns, min_rows) }

test "a plot grows with the room, and keeps its shape" {
  (room, size) = each(((50, 19), (50, 19)), ((300, 38), (100, 38)), ((100, 90), (100, 38)))
  plot = Plot(room.0, room.1)
  expect (plot.columns, plot.rows) == size
}

test "dots share a cell" {
  var plot = smallest()
  plot.dot(Place { x: 0, y: 0 }, :red)
  plot.dot(Place { x: 199, y: 399 }, :red)
  plot.dot(Place { x: 200, y: 100 }, :red)
  expect plot.frame().text().trim_end() == "⢁⠂"
}

test "a mark covers dots, and is cut off at the edge" {
  var plot = smallest()
  plot.mark(Place { x: 0, y: 0 }, "abc", :red)
  plot.dot(Place { x: 0, y: 0 }, :red)
  expect plot.frame().text().trim_end() == "bc"
}

test "a ring is round, wherever in a dot its center is" {
  var plot = smallest()
  plot.ring(Place { x: each(300, 399), y: each(300, 399) }, 300, 120, :red)
  expect plot.frame().text().trim_end().lines() == ["⡔⠉⠑⡄", "⠑⠤⠔⠁"]
}

test "a ring may run off the sand" (center: Place, radius: Distance) {
  var plot = smallest()
  plot.ring(center, radius, 100, :red)
  plot.mark(center, "x", :red)
  expect plot.frame().text().count("x") == 1
}
