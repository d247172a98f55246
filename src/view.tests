// These tests play through the real view, with no terminal.
import extra/tui { Frame }
import ./beetle { Kind }
import ./sand

const up = "\x1b[A"
const right = "\x1b[C"
const left = "\x1b[D"

type Player { game: App, session: ui.Session }

fn Player.new(seed: u64 = 1) -> Player {
  var player = Player { game: App(seed), session: ui.Session.new((80, 24)) }
  expect player.sees("E A R S")
  player.press(" ")
  player
}

fn Player.frame(edit self) -> Frame {
  @session.render((edit provider) => with ui.View = edit provider { show(edit @game) })
}

fn Player.sees(edit self, text: Str) -> Bool { @frame().text().contains(text) }

fn Player.row_of(edit self, text: Str) -> Int? {
  @frame().text().lines().find_where(line => line.contains(text))
}

fn Player.press(edit self, keys: Str) {
  @session.send_keys(keys)
  _ = @frame()
}

// As in the real event loop, a resize gets a frame of its own, in which the view learns its size.
fn Player.resize(edit self, size: (Int, Int)) {
  @session.resize(size)
  _ = @frame()
}

fn Player.wait(edit self, count: Size) {
  for _ in 0..count {
    @session.advance(50ms)
    _ = @frame()
  }
}

test "the arrows and the letters turn and creep" {
  var player = Player()
  player.press(each("{left}{right.repeat(7)}{up}", "adddddddw"))
  place = sand.Place { x: 5300, y: 3800 }
  expect player.game.night.fox.pose == sand.Pose { place, heading: sand.east }
}

test "the digits choose a leap" {
  (key, length) = each(("1", 1600), ("32", 2200), ("3", 2800))
  var player = Player()
  player.press(key)
  expect player.game.night.fox.landing_place().distance(sand.middle) == length
}

test "a pounce arcs above its shadow" {
  var player = Player()
  ground = player.row_of(`\▼/`) else panic("the fox is on the screen")
  player.press("dddddd ")
  player.wait(14)
  expect player.row_of(`\▼/`) == ground - 2 and player.row_of("▂▂▂") == ground
}

test "the night waits while the terminal is too small" {
  var player = Player()
  player.resize(each((79, 24), (80, 23), (20, 5)))
  player.wait(10)
  expect player.sees("Paused") and player.game.night.ticks_to_dawn == hunt.night_ticks
  player.resize(each((80, 24), (200, 60)))
  expect player.sees(`\▼/`)
  player.wait(10)
  expect player.game.night.ticks_to_dawn == hunt.night_ticks - 10
}

// Reads the height of one bar of an ear meter off the screen, in eighths of a row.
fn bar_height(screen: Str, column: Size) -> Int {
  blocks = " ▁▂▃▄▅▆▇█".char_list()
  top = screen.lines().find_where(line => line.contains(`/\`)) else panic("there are no ears")
  screen.lines()[top + 2..top + 10].sum(line => blocks.find(line.char_list()[column]) else 0)
}

fn Player.bars(edit self, kind: Kind) -> (Int, Int) {
  screen = @frame().text()
  (bar_height(screen, 53 + 3 * Int(kind)), bar_height(screen, 71 + 3 * Int(kind)))
}

test "the nearer ear's meter jumps sooner and higher" {
  var player = Player()
  var seen = List<(Int, Int)>()
  for _ in 0..47 {
    player.wait(1)
    seen.push(player.bars(:darkling))
  }

  // A full meter is 64 eighths high.
  reading = player.game.night.scratches()[0].reading
  expect (reading.left.strength, reading.right.strength) == (32, 16)
  seen.dedup()
  expect seen[..3] == [(0, 0), (21, 0), (21, 11)] and seen.last() == (0, 0)
}

fn Player.sand_text(edit self) -> Text {
  lines = @frame().text().lines().filter(line => line.starts_with("│")).map(line => "{line}")
  lines.map(line => line.split_text("│").list()[1]).join("\n")
}

test "until the fox lands, the sand looks the same wherever the beetle is" {
  var one = Player(1), other = Player(2)
  for keys in ["", "w", "dd", "w", "3", " "] {
    one.press(keys)
    other.press(keys)
    for _ in 0..30 {
      one.wait(1)
      other.wait(1)
      expect one.sand_text() == other.sand_text()
    }
  }

  one.wait(30)
  other.wait(30)
  expect one.sand_text() != other.sand_text()
}

// At 80 by 24, a cell is 200 by 400 millimeters.
fn Player.glyph_at(edit self, place: sand.Place) -> Char {
  @sand_text().lines()[place.y / 400].char_list()[place.x / 200]
}

test "a pounce reveals the whole trail beside the places where the fox listened" {
  var player = Player()
  player.wait(100)
  for _ in 0..3 {
    player.press("w")
    player.wait(10)
  }

  player.wait(100)
  player.press(" ")
  player.wait(28 + hunt.reveal_ticks)
  :revealing(attempt) = copy player.game.night.phase else panic("the fox has landed")
  (trail, stops) = (attempt.quarry.trail, player.game.night.stops)
  expect trail.size == 258 and stops.map(stop => stop.place.y) == [3800, 2900]
  for track in trail { expect player.glyph_at(track.place) != ' ' }
  for i, number in ['1', '2'] {
    expect player.glyph_at(stops[i].place) == number
    expect player.glyph_at(trail[stops[i].tick].place) == number
  }

  expect player.glyph_at(attempt.quarry.beetle.pose.place) == '●' and player.sees("Only sand.")
  player.press(each(" ", "\r"))
  expect not player.sand_text().contains("●") and not player.sand_text().contains("1")
}

test "the guide pauses the night, and leaving it isn't a pounce" {
  var player = Player()
  player.press(each("p", "?"))
  player.press("w")
  player.wait(40)
  expect player.sees("races in long zigzags (3 bites)")
  player.press(each(" ", "\r", "p"))
  expect player.sees("Frozen") and player.game.night.fox == Hunt(1).fox
  expect player.game.night.ticks_to_dawn == hunt.night_ticks
}

test "the moon sets, and Enter starts a different night" {
  var player = Player()
  player.wait(24)
  first = copy player.game.night.scratches()
  expect player.sees("dusk ☾···") and player.sees("dawn 2:59") and player.sees("· 0/8")
  for _ in 0..hunt.night_ticks { player.game.night.tick() }
  player.press(" ")
  expect player.sees("☾ dawn 0:00") and player.sees("empty belly") and player.sees("in 0 pounces")

  player.press("\r")
  player.wait(24)
  expect player.sees("dawn 2:59") and player.game.night.scratches() != first
}
