import ./sand { Pose }

fn reading(left: (Int, Int), right: (Int, Int)) -> Reading {
  Reading {
    left: Pulse { strength: left.0, lag_ms: left.1 },
    right: Pulse { strength: right.0, lag_ms: right.1 },
  }
}

const from_the_right = Scratch {
  kind: :darkling,
  reading: reading((40, 120), (50, 0)),
  listener: Pose { place: sand.middle, heading: sand.north },
  is_scurry: false,
  earlier: [],
}

fn note(scratch: Scratch, is_stale: Bool) -> List<Text> {
  var frame = Frame.new((columns, rows))
  draw_note(edit frame, scratch, is_stale)
  frame.text().trim().lines().map(line => "{line.trim()}")
}

test "a note keeps both strengths, and leans toward the ear that was first" {
  scratch = Scratch { ..from_the_right, earlier: [reading((45, 0), (42, 40))] }
  expect note(scratch, false) == ["● darkling         → nearer", "40 ────────•┼──●────── 50"]
  expect note(scratch, true)[0] == "● darkling   (you've moved)"
}

test "the loudest and most lopsided notes fit" {
  scratch = Scratch { ..from_the_right, reading: reading((40, 360), (100, 0)) }
  expect note(scratch, false)[1] == "40 ─────────┼────────● 100"
  mirrored = Scratch { ..from_the_right, reading: reading((100, 0), (40, 360)) }
  expect note(mirrored, false)[1] == "100 ●────────┼───────── 40"
}

expect drift(from_the_right) == ""
expect drift(Scratch { ..from_the_right, is_scurry: true }) == "scurrying!"
expect drift(Scratch { ..from_the_right, earlier: [from_the_right.reading] }) == "steady"
expect drift(Scratch { ..from_the_right, earlier: [reading((40, 160), (55, 0))] }) == "← away"
