import ./fox { Side }
import ./sand { Place, Pose }
import ./testing/hunts { three_beetles }
import ./testing/player { Player }
import ./testing/screen { bar_height }

fn reading(left: (Int, Int), right: (Int, Int)) -> Reading {
  Reading {
    left: Pulse { strength: left.0, lag_ms: left.1 },
    right: Pulse { strength: right.0, lag_ms: right.1 },
  }
}

const from_the_right = Scratch {
  kind: :darkling,
  reading: reading((40, 120), (50, 0)),
  listener: Pose { place: sand.middle, heading: sand.north },
  is_scurry: false,
  history: [],
}

fn note(scratch: Scratch, is_stale: Bool) -> List<Text> {
  var frame = Frame.new((columns, rows))
  draw_note(edit frame, scratch, is_stale)
  frame.text().trim().lines().map(line => "{line.trim()}")
}

test "a note keeps both strengths, and leans toward the ear that was first" {
  scratch = Scratch { ..from_the_right, history: [reading((45, 0), (42, 40))] }
  expect note(scratch, false) == ["● darkling         → nearer", "40 ────────•┼──●────── 50"]
  expect note(scratch, true)[0] == "● darkling   (you've moved)"
}

test "the loudest and most lopsided notes fit" {
  scratch = Scratch { ..from_the_right, reading: reading((40, 360), (100, 0)) }
  expect note(scratch, false)[1] == "40 ─────────┼────────● 100"
  mirrored = Scratch { ..from_the_right, reading: reading((100, 0), (40, 360)) }
  expect note(mirrored, false)[1] == "100 ●────────┼───────── 40"
}

expect drift(from_the_right) == ""
expect drift(Scratch { ..from_the_right, is_scurry: true }) == "scurrying!"
expect drift(Scratch { ..from_the_right, history: [from_the_right.reading] }) == "steady"
expect drift(Scratch { ..from_the_right, history: [reading((40, 160), (55, 0))] }) == "← away"

// Reads the left and right bars off the screen, in each tick of the second after one scratch.
fn bars_seen(kind: Kind, listener: Pose, source: Place) -> (List<Int>, List<Int>) {
  reading = hearing.hear(listener, source)
  var left = List<Int>(), right = List<Int>()
  for age_ms in 0..=1000 by 50 {
    var frame = Frame.new((columns, rows))
    scratch = Scratch { kind, reading, listener, is_scurry: false, history: [], age_ms }
    draw(edit frame, Fox(listener), is_hunting: true, scratches: [scratch])
    left.push(bar_height(frame.text(), 1 + 3 * Int(kind)))
    right.push(bar_height(frame.text(), 19 + 3 * Int(kind)))
  }

  (left, right)
}

test "a faint scratch from 12 degrees to the left is higher in the left ear" {
  listener = Pose { place: Place { x: 500, y: 3800 }, heading: sand.east }
  (left, right) = bars_seen(:darkling, listener, Place { x: 9300, y: 1900 })
  expect (left.max(), right.max()) == (6, 5)
}

fn check_bars(kind: Kind, listener: Pose, source: Place) {
  (left, right) = bars_seen(kind, listener, source)
  side = listener.right_offset(source)
  (near, far) = if side > 0 { (right, left) } else { (left, right) }
  far_start = far.find_where(height => height > 0) else panic("the far ear never responded")
  if side == 0 { expect near == far } else { expect far_start > 0 and near[0] > far[far_start] }

  // Each is within a tick and an eighth of a row of what was heard.
  heard = hearing.hear(listener, source)
  expect far_start == heard.right_lead_ms().abs().ceil_div(50)
  expect (100 * near[0] - 64 * heard.strength()).abs() < 100
  expect (100 * far[far_start] - 64 * min(heard.left.strength, heard.right.strength)).abs() < 100
}

test "from anywhere, the nearer ear's bar is sooner and higher" (listener: Pose, source: Place) {
  check_bars(each(Kind.all), listener, source)
}

// Drawn places are seldom this close to the line of the nose, where the ears differ least.
test "the nearer ear's bar is sooner and higher at every distance, however slight the angle" {
  listener = Pose { place: Place { x: 0, y: 3800 }, heading: sand.east }
  y = 3800 + each(-500, -1, 0, 1, 500)
  for x in 0..sand.width by 100 { check_bars(:darkling, listener, Place { x, y }) }
}

test "two scratches of one beetle share its bar, and another beetle keeps all of its own" {
  previous = Scratch { ..from_the_right, age_ms: 300 }
  startled = Scratch {
    ..from_the_right,
    reading: reading((25, 40), (75, 0)),
    is_scurry: true,
    age_ms: 100,
  }

  other = Scratch { ..previous, kind: :scarab }
  var frame = Frame.new((columns, rows))
  draw(
    edit frame,
    Fox(startled.listener),
    is_hunting: true,
    scratches: [startled, other],
    previous: [previous],
  )

  screen = frame.text()
  expect [1, 2, 3, 4, 5].map(column => bar_height(screen, column)) == [26, 16, 0, 26, 26]
  expect [19, 20, 21, 22, 23].map(column => bar_height(screen, column)) == [32, 48, 0, 32, 32]
  expect screen.contains("scurrying!") and screen.contains(" 75")
}

test "a scratch from where the fox would land just reaches the leap line" {
  var hunter = Fox(Pose { place: sand.middle, heading: each(0..sand.heading_count) })
  hunter.choose_leap(each(fox.Leap.all))
  heard = hearing.hear(hunter.pose, hunter.landing_place())
  var frame = Frame.new((columns, rows))
  draw(edit frame, hunter, is_hunting: true, scratches: [
    Scratch { ..from_the_right, reading: heard },
  ])

  // The line's dots are about a quarter of the way up their row.
  screen = frame.text()
  line = screen.lines().first_where(each => each.contains("……")) else panic("there's no line")
  expect line.contains("▂▂") and line.contains("leap {heard.strength()}")
}

test "the nearer ear's meter jumps sooner and higher" {
  var player = Player()
  var seen = List<(Int, Int)>()
  for _ in 0..47 {
    player.wait(1)
    seen.push(player.bars()[0])
  }

  // A full meter is 64 eighths high.
  reading = player.game.hunt.scratches()[0].reading
  expect (reading.left.strength, reading.right.strength) == (32, 16)
  seen.dedup()
  expect seen[..3] == [(0, 0), (21, 0), (21, 11)] and seen.last() == (0, 0)
}

table Press  | keys: Str {
  turn_left  | "a"
  turn_right | "d"
  creep      | "w"
  shorten    | "1"
  lengthen   | "3"
  space      | " "
}

type Pause = Size where it <= 30
type Script = List<(Press, Pause)> where it.size <= 12

// A bar is rounded up, but stays below the other ear's if that's stronger.
fn full_height(strength: Int, in_other_ear: Int) -> Int {
  height = (strength * 64).ceil_div(100)
  if strength < in_other_ear { min(height, (in_other_ear * 64).ceil_div(100) - 1) } else { height }
}

test "each scratch of three beetles is held at its full height in both ears" (script: Script) {
  set_time_limit(120s)
  var player = Player()
  player.game.hunt = three_beetles()

  // Every script ends with a pounce, and with going on from it as early as the game allows.
  var keys = List<Text>()
  for (press, pause) in script {
    keys.push(press.keys)
    keys.grow_by(pause, "")
  }

  keys.grow_by(100, " ")
  var heard = List<(Int, Kind, Side, Int, Int)>(), bars = List<List<List<(Int, Int)>>>()
  for tick, key in keys {
    player.press_eagerly(key)
    player.wait(1)
    bars.push(Side.all.map(half => player.bars(half)))
    for scratch in player.game.hunt.scratches().filter(each => each.age_ms == 0) {
      is_sharing =
        player.game.hunt.pulsing_previous_scratches().any(each => each.kind == scratch.kind)
      half: Side = if is_sharing { :right } else { :left }
      heard.push(
        (tick, scratch.kind, half, scratch.reading.left.strength, scratch.reading.right.strength)
      )
    }
  }

  expect Kind.all.all(kind => heard.any(each => each.1 == kind))
  for (tick, kind, half, in_left, in_right) in heard.filter(each => each.0 + 20 <= bars.size) {
    next_second = bars[tick..tick + 20].map(each => each[Int(half)][Int(kind)])
    expect next_second.count(each => each.0 == full_height(in_left, in_right)) >= 8
    expect next_second.count(each => each.1 == full_height(in_right, in_left)) >= 8
  }
}

test "each of three beetles has its own note, which a turn makes stale" {
  var player = Player()
  player.game.hunt = three_beetles()
  player.wait(30)
  lines = player.frame().text().lines().map(line => "{line}")
  expect player.game.hunt.scratches().size == 3 and not player.sees("you've moved")
  for scratch in player.game.hunt.scratches() {
    row = player.row_of(scratch.kind.name) else panic("it has no note")
    strengths = lines[row + 1].words().filter_map(word => word.to_int())
    expect strengths == [scratch.reading.left.strength, scratch.reading.right.strength]
  }

  player.press("a")
  expect player.frame().text().count("you've moved") == 3
}
