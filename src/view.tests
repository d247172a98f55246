// These tests play through the real view, with no terminal.
import random
import ./balance
import ./beetle { Kind }
import ./fox { Leap, Side }
import ./sand
import ./testing/player { Player }
import ./testing/screen { Cell }

const up = "\x1b[A"
const right = "\x1b[C"
const left = "\x1b[D"

test "the arrows and the letters turn and creep" {
  var player = Player()
  player.press(each("{left}{right.repeat(7)}{up}", "adddddddw"))
  place = sand.Place { x: 5300, y: 3800 }
  expect player.game.night.fox.pose == sand.Pose { place, heading: sand.east }
}

test "the digits choose a leap" {
  (key, length) = each(("1", 1600), ("32", 2200), ("3", 2800))
  var player = Player()
  player.press(key)
  expect player.game.night.fox.landing_place().distance(sand.middle) == length
}

test "a pounce arcs above its shadow" {
  var player = Player()
  ground = player.row_of(`\▼/`) else panic("the fox is on the screen")
  player.press("dddddd ")
  player.wait(14)
  expect player.row_of(`\▼/`) == ground - 2 and player.row_of("▂▂▂") == ground
}

test "the night waits while the terminal is too small" {
  var player = Player()
  player.resize(each((79, 24), (80, 23), (20, 5)))
  player.wait(10)
  expect player.sees("Paused") and player.game.night.ticks_to_dawn == hunt.night_ticks
  player.resize(each((80, 24), (200, 60)))
  expect player.sees(`\▼/`)
  player.wait(10)
  expect player.game.night.ticks_to_dawn == hunt.night_ticks - 10
}

test "the nearer ear's meter jumps sooner and higher" {
  var player = Player()
  var seen = List<(Int, Int)>()
  for _ in 0..47 {
    player.wait(1)
    seen.push(player.bars()[0])
  }

  // A full meter is 64 eighths high.
  reading = player.game.night.scratches()[0].reading
  expect (reading.left.strength, reading.right.strength) == (32, 16)
  seen.dedup()
  expect seen[..3] == [(0, 0), (21, 0), (21, 11)] and seen.last() == (0, 0)
}

test "until the fox lands, all but the ears looks the same wherever the beetle is" {
  var one = Player(1), other = Player(2)
  for keys in ["", "w", "dd", "w", "3", " "] {
    one.press(keys)
    other.press(keys)
    for _ in 0..30 {
      one.wait(1)
      other.wait(1)
      expect without_ears(one.cells()) == without_ears(other.cells())
    }
  }

  one.wait(30)
  other.wait(30)
  expect one.sand_text() != other.sand_text()
}

// Returns the screen without the ears, which are beside the sand.
fn without_ears(cells: [List<Cell>]) -> List<List<Cell>> {
  cells[..1] + cells[1..22].map(line => copy line[..52]) + cells[22..]
}

// Compares every character and color with those of nights that differ only under the sand.
fn Player.check_nothing_shows(edit self, edit rng: random.Rng) {
  (night, seen) = (copy @game.night, @cells())
  @game.night = hunt.with_beetles_elsewhere(night, edit rng)
  expect @cells() == seen

  // A reading all but gives the place, so only the ears may depend on what it says.
  @game.night = hunt.with_readings_to_match(@game.night)
  expect without_ears(@cells()) == without_ears(seen)
  @game.night = night
}

test "outside a reveal, nothing on the screen but the ears tells of the beetles" {
  set_time_limit(120s)
  catches = each(0, 1, 2)
  var player = Player(), rng = random.new(catches)
  player.game.night = balance.play(1, does_lead: true, until_catches: catches)
  while player.game.night.phase is not :over {
    player.press_eagerly(
      rng.choice(["a", "ddd", "w", "w", "w", "", "1", "3", " "]) else panic("it has keys")
    )
    for ticks in [0, rng.below(40)] {
      for _ in 0..ticks { player.game.night.tick() }
      if player.game.night.phase is not :revealing(_) { player.check_nothing_shows(edit rng) }
    }
  }

  player.wait(20)
  player.check_nothing_shows(edit rng)
  expect player.game.night.pounces >= 5
}

test "a pounce reveals the whole trail beside the places where the fox listened" {
  var player = Player()
  player.wait(100)
  for _ in 0..3 {
    player.press("w")
    player.wait(10)
  }

  player.wait(100)
  player.press(" ")
  player.wait(28 + hunt.reveal_ticks)
  :revealing(attempt) = copy player.game.night.phase else panic("the fox has landed")
  (trail, stops) = (attempt.quarry.trail, player.game.night.stops)
  expect trail.size == 258 and stops.map(stop => stop.place.y) == [3800, 2900]
  for track in trail { expect player.glyph_at(track.place) != ' ' }
  for i, number in ['1', '2'] {
    expect player.glyph_at(stops[i].place) == number
    expect player.glyph_at(trail[stops[i].tick].place) == number
  }

  expect player.glyph_at(attempt.quarry.beetle.pose.place) == '●' and player.sees("Only sand.")
  player.press(each(" ", "\r"))
  expect not player.sand_text().contains("●") and not player.sand_text().contains("1")
}

test "the guide pauses the night, and leaving it isn't a pounce" {
  var player = Player()
  player.press(each("p", "?"))
  player.press("w")
  player.wait(40)
  expect player.sees("races in long zigzags (3 bites)")
  player.press(each(" ", "\r", "p"))
  expect player.sees("Frozen") and player.game.night.fox == Hunt(1).fox
  expect player.game.night.ticks_to_dawn == hunt.night_ticks
}

test "the moon sets, and Enter starts a different night" {
  var player = Player()
  player.wait(24)
  first = copy player.game.night.scratches()
  expect player.sees("dusk ☾···") and player.sees("dawn 2:59") and player.sees("· 0/8")
  for _ in 0..hunt.night_ticks { player.game.night.tick() }
  player.press(" ")
  expect player.sees("☾ dawn 0:00") and player.sees("empty belly") and player.sees("in 0 pounces")

  player.wait(40)
  player.press("\r")
  player.wait(24)
  expect player.sees("dawn 2:59") and player.game.night.scratches() != first
}

test "Enter can't cut short a sound that was made just before dawn" {
  var player = Player()
  for _ in 1..hunt.night_ticks { player.game.night.tick() }
  player.press("w")

  // The night is a whole number of a darkling's scratches long, so it ends with one.
  player.wait(1)
  expect player.game.night.scratches()[0].age_ms == 0

  // The step's ring takes 11 more ticks to fade, and then the card has its 40.
  for _ in 0..11 + 40 {
    player.press("\r")
    expect player.sees("The night is over.") and not player.sees("Enter")
    player.wait(1)
  }

  expect player.sees("Enter new run") and player.bars()[0] == (0, 0)
  player.press("\r")
  expect player.sees("dawn 3:00")
}

test "the closing card waits for the last footstep's ring" {
  var player = Player()
  for _ in 1..hunt.night_ticks { player.game.night.tick() }
  player.press("w")
  player.wait(11)
  expect player.sees("The night is over.") and not player.sees("The sun is up.")
  player.wait(1)
  expect player.sees("The sun is up.")
}

test "with Enter held down, the trails stay for 1.2 s and then the closing card for 2 s" {
  var player = Player()
  player.game.night = hunt.one_bite_short()
  player.press(" ")
  player.wait(28)
  for _ in 0..24 {
    player.press("\r")
    expect player.sees("Crunch!")
    player.wait(1)
  }

  for _ in 0..40 {
    player.press("\r")
    expect player.sees("A full belly!") and player.sees("q quit") and not player.sees("Enter")
    player.wait(1)
  }

  expect player.sees("A full belly!") and player.sees("Enter next night")
  player.press("\r")
  expect player.sees("dawn 3:00") and player.sees("0/8")
}

test "an early Enter is dropped, and time in the guide isn't time on the closing card" {
  var player = Player()
  for _ in 1..hunt.night_ticks { player.game.night.tick() }
  player.wait(1 + 20)
  player.press("\rp")
  player.wait(100)
  player.press("p\r")
  player.wait(100)
  expect player.sees("The sun is up.")
  player.press("\r")
  expect player.sees("dawn 3:00")
}

type LastMove = keep_still | step | late_leap | last_bite

// Plays out the night, up to the first frame in which it's over. The fox leaves any trails `delay`
// after a tick.
fn Player.end_night(edit self, last_move: LastMove, delay: Duration) {
  if last_move is :last_bite {
    @game.night = hunt.one_bite_short()
  } else {
    @idle_until(ticks_to_dawn: 1)
  }

  if last_move is :step { @press("w") }
  if last_move is :late_leap | :last_bite {
    @press(" ")
    @wait(28 + hunt.reveal_ticks)
    @session.advance(delay)
    @press("\r")
  } else {
    @wait(1)
  }

  expect @sees("The night is over.")
}

fn Player.sees_card(edit self) -> Bool { @sees("The sun is up.") or @sees("A full belly!") }

// Waits as the real event loop does, with a frame for each timer. Returns how much of that time the
// closing card was on the screen.
fn Player.watch_card(edit self, time: Duration) -> Duration {
  var remaining = time, seen = 0ms
  while remaining > 0ms {
    span = min(@session.next_timeout() else remaining, remaining)
    if @sees_card() { seen += span }
    @session.advance(span)
    _ = @frame()
    remaining -= span
  }

  seen
}

type Fidget = enter | space | open_guide | shrink_terminal
type FidgetMs = Size where it <= 1500
type Fidgets = List<(Fidget, FidgetMs)> where it.size <= 6
type TickMs = Size where it < 50

test "whatever I do, Enter works after 2 s of each night's card, and is offered just then" (
  last_moves: [LastMove; 2],
  delay_ms: TickMs,
  fidgets: Fidgets,
) {
  set_time_limit(120s)
  var player = Player()
  for last_move in last_moves {
    player.end_night(last_move, Duration.from_ms(delay_ms))

    // The game counts in ticks, so it may lose part of one whenever the card is hidden.
    var seen = 0ms, lost = 0ms
    for (fidget, ms) in fidgets + List.filled(100, (Fidget.enter, FidgetMs(33))) {
      time = Duration.from_ms(ms)
      match fidget {
        :enter => {
          is_offered = player.sees("Enter")
          expect if is_offered { seen >= 2s } else { seen < 2s + lost }
          player.press("\r")
          expect player.sees("dawn 3:00") == is_offered
          if is_offered { break }
          seen += player.watch_card(time)
        }
        :space => {
          player.press(" ")
          seen += player.watch_card(time)
        }
        :open_guide => {
          player.press("p")
          seen += player.watch_card(time)
          player.press("\r")
          lost += 50ms
        }
        :shrink_terminal => {
          player.resize((79, 24))
          seen += player.watch_card(time)
          player.resize((80, 24))
          lost += 50ms
        }
      }

      expect player.sees("The night is over.") and player.sees("q quit")
    }

    expect player.sees("dawn 3:00")
  }
}

test "q quits at once, however the night has ended" {
  var player = Player()
  player.end_night(each(LastMove.all), 0ms)
  player.press("q")
  expect player.session.has_quit()
}

table Press  | keys: Str {
  turn_left  | "a"
  turn_right | "d"
  creep      | "w"
  shorten    | "1"
  lengthen   | "3"
  space      | " "
}

type Pause = Size where it <= 30
type Script = List<(Press, Pause)> where it.size <= 12

// A bar is rounded up, but stays below the other ear's if that's stronger.
fn full_height(strength: Int, in_other_ear: Int) -> Int {
  height = (strength * 64).ceil_div(100)
  if strength < in_other_ear { min(height, (in_other_ear * 64).ceil_div(100) - 1) } else { height }
}

test "each scratch of three beetles is held at its full height in both ears" (script: Script) {
  set_time_limit(120s)
  var player = Player()
  player.game.night = balance.play(1, does_lead: true, until_catches: 2)

  // Every script ends with a pounce, and with going on from it as early as the game allows.
  var keys = List<Text>()
  for (press, pause) in script {
    keys.push(press.keys)
    keys.grow_by(pause, "")
  }

  keys.grow_by(100, " ")
  var heard = List<(Int, Kind, Side, Int, Int)>(), bars = List<List<List<(Int, Int)>>>()
  for tick, key in keys {
    player.press_eagerly(key)
    player.wait(1)
    bars.push(Side.all.map(half => player.bars(half)))
    for scratch in player.game.night.scratches().filter(each => each.age_ms == 0) {
      is_sharing = player.game.night.overtaken_scratches().any(each => each.kind == scratch.kind)
      half: Side = if is_sharing { :right } else { :left }
      heard.push(
        (tick, scratch.kind, half, scratch.reading.left.strength, scratch.reading.right.strength)
      )
    }
  }

  expect Kind.all.all(kind => heard.any(each => each.1 == kind))
  for (tick, kind, half, in_left, in_right) in heard.filter(each => each.0 + 20 <= bars.size) {
    next_second = bars[tick..tick + 20].map(each => each[Int(half)][Int(kind)])
    expect next_second.count(each => each.0 == full_height(in_left, in_right)) >= 8
    expect next_second.count(each => each.1 == full_height(in_right, in_left)) >= 8
  }
}

test "each of three beetles has its own note, which a turn makes stale" {
  var player = Player()
  player.game.night = balance.play(1, does_lead: true, until_catches: 2)
  player.wait(30)
  lines = player.frame().text().lines().map(line => "{line}")
  expect player.game.night.scratches().size == 3 and not player.sees("you've moved")
  for scratch in player.game.night.scratches() {
    row = player.row_of(scratch.kind.name) else panic("it has no note")
    strengths = lines[row + 1].words().filter_map(word => word.to_int())
    expect strengths == [scratch.reading.left.strength, scratch.reading.right.strength]
  }

  player.press("a")
  expect player.frame().text().count("you've moved") == 3
}

test "a footstep's ring spreads to exactly its reach, and then goes" {
  var player = Player()
  player.press("w")
  player.wait(4)
  (on_ring, outside) = (sand.Place { x: 6400, y: 3500 }, sand.Place { x: 6600, y: 3500 })
  expect player.glyph_at(on_ring) != ' ' and player.glyph_at(outside) == ' '
  player.wait(8)
  expect player.glyph_at(on_ring) == ' '
}

test "a hurried step's ring shows its whole reach, around the soft step's" {
  var player = Player()
  player.press("w")
  player.wait(3)
  player.press("w")
  player.wait(4)
  side = each(-1, 1)
  expect player.sees("It carries 4.6 m.")
  expect player.glyph_at(sand.Place { x: 5000 + side * 1400, y: 3500 }) != ' '
  expect player.glyph_at(sand.Place { x: 5000 + side * 4550, y: 3200 }) != ' '
  expect player.glyph_at(sand.Place { x: 5000 + side * each(4300, 4800), y: 3200 }) == ' '
}

test "a landing's ring spreads while the trails appear" {
  var player = Player()
  player.press(" ")
  player.wait(28 + 4)
  expect player.glyph_at(sand.Place { x: 8000, y: 1600 }) != ' '
  expect player.glyph_at(sand.Place { x: 8200, y: 1600 }) == ' '
}

test "a whole night of random keys can be drawn at any size" {
  size = each((80, 24), (81, 50), (133, 37))
  var player = Player(u64(size.0)), rng = random.new(size.0)
  player.resize(size)
  while player.game.night.phase is not :over {
    player.press_eagerly(
      rng.choice(["a", "ddd", "w", "w", "w", "w", "w", "1", "3", " "]) else panic("it has keys")
    )
    for _ in 0..rng.below(40) { player.game.night.tick() }
  }

  player.wait(hunt.ripple_ticks + 40)
  expect player.sees("The sun is up.") and player.sees("Enter new run")
}

test "only the latest nine stops have numbers" {
  var player = Player()
  player.press("dddddd")
  for _ in 0..11 {
    player.wait(48)
    player.press("w")
  }

  player.press("dddddd ")
  player.wait(28 + hunt.reveal_ticks)
  stops = copy player.game.night.stops
  expect stops.map(stop => stop.place.x / 200) == [25, 26, 28, 29, 31, 32, 34, 35, 37, 38, 40]
  expect player.sand_text().lines()[8..10] == [
    "                            (2)(4)(6)(8)          ",
    "                        (··(1)(3)(5)(7)(9)        ",
  ]
}

test "a place is revealed if the fox heard a scratch there just before it froze" {
  var player = Player()
  player.wait(9)
  player.press("w")
  place = player.game.night.fox.pose.place

  // The darkling scratches in the 24th tick and the 48th.
  player.wait(16)
  expect player.game.night.fox.is_frozen() and player.bars()[0].0 > 0
  player.wait(22)
  player.press(" ")
  player.wait(28 + hunt.reveal_ticks)
  expect player.glyph_at(place) == '1'
}

test "the first step after the trails is soft, and the next can be hurried" {
  var player = Player(3)
  player.wait(10)
  player.press("1 ")
  player.wait(20 + each(hunt.reveal_ticks, 100))
  landing = player.game.night.fox.pose.place
  player.press(each(" ", "\r"))
  player.wait(each(0, 1, 4))
  player.press("w")
  expect player.game.night.fox.pose.place.distance(landing) == 300
  expect player.sees("A soft step. It carries 1.4 m.")
  player.wait(4)
  player.press("w")
  expect player.sees("A hurried step! It carries 4.1 m.")
}
