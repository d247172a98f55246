// Finds room among a plot's cells for the stops' numbers and marks, so that each can be read.

// `arm` is how many cells it takes on each side of its middle.
pub table Shape | arm: Size {
  symbol        | 0
  digit         | 0
  wide          | 1
}

pub data Label { column: Int, row: Int, shape: Shape }
pub data Grid { columns: Size, rows: Size }

// Every way that a label may be shifted, as columns and rows, shortest first. A row is as long as
// two columns. They span the smallest plot, so even from a corner it would take over 250 stops to
// block them all, which is more than a hunt has time for.
const shifts: List<(Int, Int)> = List
  .filled_by(99 * 37, i => (i % 99 - 49, i / 99 - 18))
  .sorted_by(((across, down)) => (across * across + 4 * down * down, across.abs()))

pub spec fn covers(label: Label, column: Int, row: Int) -> Bool {
  row == label.row and label.column - label.shape.arm <= column <= label.column + label.shape.arm
}

// Neither covers any of the other, and they aren't two digits that would read as one number.
pub spec fn are_distinct(a: Label, b: Label) -> Bool {
  (every column: Int { not (covers(a, column, a.row) and covers(b, column, a.row)) })
    and if a.shape is :digit and b.shape is :digit {
      not covers(b, a.column - 1, a.row) and not covers(b, a.column + 1, a.row)
    }
}

fn Label.clashes(self, other: Label) -> Bool {
  claim result or are_distinct(self, other)

  gap = if @shape is :digit and other.shape is :digit { 1 } else { 0 }
  @row == other.row and (@column - other.column).abs() <= @shape.arm + other.shape.arm + gap
}

pub fn Label.is_clear_of(self, others: [Label]) -> Bool { others.all(other => not @clashes(other)) }

fn Grid.holds(self, label: Label) -> Bool {
  label.shape.arm <= label.column < @columns - label.shape.arm and 0 <= label.row < @rows
}

// Returns where each wanted label goes. If two want the same room, the later one moves.
pub fn Grid.arrange(self, wanted: [Label], fixed: [Label]) -> List<Label> {
  // Every label is shown whole, and can be told from all the rest.
  claim result.size == wanted.size
  claim every i, label in result { label.shape == wanted[i].shape and @holds(label) }
  claim every label in result { fixed.all(other => are_distinct(label, other)) }
  claim every i, label in result { result[..i].all(other => are_distinct(label, other)) }

  // One that has room stays where it is.
  claim every i, label in wanted {
    if @holds(label) and label.is_clear_of(fixed) and label.is_clear_of(result[..i]) {
      result[i] == label
    }
  }

  var placed = List<Label>()
  for i, label in wanted {
    if @holds(label) and label.is_clear_of(fixed) and label.is_clear_of(placed) {
      placed.push(label)
    } else {
      // It keeps out of the way of those still to come, so that one move doesn't cause another.
      placed.push(@nearest_room(label, fixed + placed[..] + wanted[i + 1..]))
    }
  }

  placed
}

fn Grid.nearest_room(self, label: Label, taken: [Label]) -> Label {
  claim result.shape == label.shape and @holds(result) and result.is_clear_of(taken)

  for (across, down) in shifts {
    shifted = Label { ..label, column: label.column + across, row: label.row + down }
    if @holds(shifted) and shifted.is_clear_of(taken) { return shifted }
  }

  panic("a picture has too few labels to fill the room around one")
}
