// These tests read the picture of the sand back, and measure it in millimeters.
import math { tau }
import random
import ./beetle { Beetle, Kind }
import ./fox { Footstep }
import ./sand
import ./testing/hunts { pass_ticks }
import ./testing/player { Player }
import ./testing/screen {
  Ink, Point, cell_of, is_braille, is_mark, read_ink, sand_columns, sand_rows, squared_distance,
}

const sizes: List<(Size, Size)> = [(sand_columns, sand_rows), (84, 32)]

fn drawn(hunt: Hunt, size: (Size, Size) = sizes[0]) -> Plot {
  var picture = Plot(size.0, size.1)
  draw(edit picture, hunt)
  picture
}

fn point_of(place: Place) -> Point { Point { x: F64(place.x), y: F64(place.y) } }

fn Point.distance(self, other: Point) -> F64 { (@x - other.x).hypot(@y - other.y) }

fn ink_of(picture: Plot) -> Ink {
  read_ink(picture.frame().text(), picture.columns, picture.rows)
}

data Circle { center: Point, radius: F64 }

// Rounding the center to a dot, and then each point, moves it by up to a dot's diagonal.
fn Circle.passes(self, dot: Point, dot_size: F64) -> Bool {
  (dot.distance(@center) - @radius).abs() < 1.5 * dot_size
}

// Whether the circle is dotted all the way around, except off the sand and beside a glyph. A fading
// ring's dots are up to 305 mm apart.
fn Ink.shows(self, circle: Circle) -> Bool {
  own = @dots.filter(dot => circle.passes(dot, @dot_size))
  slack = 153.0 + 1.5 * @dot_size
  for i in 0..48 {
    angle = tau * F64(i) / 48.0
    x = circle.center.x + circle.radius * angle.cos()
    y = circle.center.y + circle.radius * angle.sin()
    if not (slack < x < 10_000.0 - slack and slack < y < 7600.0 - slack) { continue }
    if @glyphs.any(glyph => glyph.distance(Point { x, y }) < slack + 2.0 * @dot_size) { continue }
    if not own.any(dot => dot.distance(Point { x, y }) < slack) { return false }
  }

  true
}

// The fox turns right this many times, takes a step, and rests for this many ticks.
data Stride { turns: sand.Heading, rest: Rest }
type Rest = Size where 3 <= it <= 13
type Walk = List<Stride> where 1 <= it.size <= 6

// In every tick, each step's ring has to be whole, and there can be no other dots but the aim's.
fn check_rings(walk: [Stride], size: (Size, Size)) {
  var hunt = Hunt(1), steps = List<(Footstep, Int)>(), now = 0, rested = 10
  for stride in walk {
    for _ in 0..stride.turns { hunt.make(:turn(:right)) }
    hunt.make(:step)
    reach = 1400 + 450 * max(10 - rested, 0)
    steps.push((Footstep { place: hunt.fox.pose.place, reach }, now))
    rested = stride.rest

    var aim = Plot(size.0, size.1)
    draw_aim(edit aim, hunt.fox)
    aim_dots = ink_of(aim).dots
    for _ in 0..stride.rest {
      // A ring reaches its full size in its fourth tick, and lasts for twelve.
      steps.retain(((_, then)) => now - then < 12)
      circles = steps.map(((step, then)) => Circle {
        center: point_of(step.place),
        radius: F64(step.reach * min(now - then + 1, 4)) / 4.0,
      })

      ink = ink_of(drawn(hunt, size))
      for circle in circles { expect ink.shows(circle) }
      for dot in ink.dots {
        expect circles.any(circle => circle.passes(dot, ink.dot_size)) or aim_dots.has(dot)
      }

      hunt.tick()
      now += 1
    }
  }
}

test "the rings of a run of steps overlap, and each is whole at its true reach" {
  rest = each(3, 6, 9, 10)
  check_rings(
    List.filled(4, Stride { turns: 2, rest }) + [Stride { turns: 0, rest: 13 }],
    each(sizes),
  )
}

test "hurried rings are at their true reach on a terminal of 25 rows" {
  walk = List.filled(6, Stride { turns: 0, rest: 3 }) + [Stride { turns: 0, rest: 13 }]
  check_rings(walk, (53, 20))
}

test "any walk's rings are whole, and no others are drawn" (walk: Walk) {
  check_rings(walk, sizes[0])
}

test "a footstep's ring spreads to exactly its reach, and then goes" {
  var player = Player()
  player.press("w")
  player.wait(4)
  (on_ring, outside) = (sand.Place { x: 6400, y: 3500 }, sand.Place { x: 6600, y: 3500 })
  expect player.glyph_at(on_ring) != ' ' and player.glyph_at(outside) == ' '
  player.wait(8)
  expect player.glyph_at(on_ring) == ' '
}

test "a hurried step's ring shows its whole reach, around the soft step's" {
  var player = Player()
  player.press("w")
  player.wait(3)
  player.press("w")
  player.wait(4)
  side = each(-1, 1)
  expect player.sees("It carries 4.6 m.")
  expect player.glyph_at(sand.Place { x: 5000 + side * 1400, y: 3500 }) != ' '
  expect player.glyph_at(sand.Place { x: 5000 + side * 4550, y: 3200 }) != ' '
  expect player.glyph_at(sand.Place { x: 5000 + side * each(4300, 4800), y: 3200 }) == ' '
}

test "a landing's ring spreads while the trails appear" {
  var player = Player()
  player.press(" ")
  player.wait(28 + 4)
  expect player.glyph_at(sand.Place { x: 8000, y: 1600 }) != ' '
  expect player.glyph_at(sand.Place { x: 8200, y: 1600 }) == ' '
}

test "the paws are drawn around where the leap really lands, even if the edge cuts it short" {
  var hunter = Fox(sand.Pose { place: Place { x: 2000, y: 3800 }, heading: each(0..24) })
  hunter.choose_leap(each(fox.Leap.all))
  var picture = Plot(sand_columns, sand_rows)
  draw_aim(edit picture, hunter)

  hunter.pounce()
  while hunter.tick() is none {}
  expect ink_of(picture).shows(Circle { center: point_of(hunter.pose.place), radius: 450.0 })
}

// Plays a hunt by its keys. A dot waits until a scratch has been heard, and a space pounces and
// waits for the whole of the trails.
fn played(keys: Str, seed: u64 = 1) -> Hunt {
  var hunt = Hunt(seed)
  for key in keys.chars {
    (move, ticks): (hunt.Move?, Size) = match key {
      'a' => (:turn(:left), 0)
      'd' => (:turn(:right), 0)
      'w' => (:step, fox.quiet_step_ticks)
      ' ' => (:pounce, hunt.fox.leap.ticks + reveal_ticks)
      else => (none, 30)
    }

    if move is some(chosen) { hunt.make(chosen) }
    pass_ticks(edit hunt, ticks)
  }

  hunt
}

// The cells around the place where the fox starts, which is the middle one, without their dots.
fn around_the_start(hunt: Hunt) -> List<Text> {
  lines = drawn(hunt).frame().text().lines().map(line => line.pad_end(50))
  lines[7..12].map(
    line => line.char_list()[20..31]
      .map(char => if is_braille(char) { " " } else { "{char}" })
      .join("")
  )
}

test "two stops in cells side by side don't read as one number" {
  hunt = played(".ddddddww.ddddddddddddw.{each("wwwwwwww", " ")}")
  expect hunt.stops.map(stop => cell_of(stop.place).0) == [25, 28, 26]
  expect around_the_start(hunt)[1..3] == ["     (3)   ", "    (1)(2) "]
}

test "two stops in the same cell are both shown" {
  hunt = played("w.w.dddddd{each("wwwwww", " ")}")
  expect hunt.stops.map(stop => cell_of(stop.place).1) == [8, 8]
  expect around_the_start(hunt)[..2] == ["    (2)    ", "    (1)    "]
}

test "the first of ten stops isn't hidden by the next one's number" {
  hunt = played("dddddd{".w".repeat(9)}.dddddd ")
  expect hunt.stops.size == 10 and hunt.stops[..2].map(stop => cell_of(stop.place).0) == [25, 26]
  expect drawn(hunt).frame().text().count("·") == 1
}

test "an older stop's brackets never enclose a number on the trail" {
  var picture = Plot(sand_columns, sand_rows)
  (column, shown) = each((1, " ·"), (2, " ·"), (3, "(·)"))
  on_trail = Label { column, row: 0, shape: :digit }
  mark = Label { column: 1, row: 0, shape: :symbol }
  draw_stops(edit picture, Layout { numbers: [], on_trail: [on_trail], plain: [mark] })
  expect picture.frame().text().lines()[0] == shown
}

test "a pounce reveals the whole trail beside the places where the fox listened" {
  var player = Player()
  player.wait(100)
  for _ in 0..3 {
    player.press("w")
    player.wait(10)
  }

  player.wait(100)
  player.press(" ")
  player.wait(28 + reveal_ticks)
  :revealing(attempt) = copy player.game.hunt.phase else panic("the fox has landed")
  (trail, stops) = (attempt.quarry.trail, player.game.hunt.stops)
  expect trail.size == 258 and stops.map(stop => stop.place.y) == [3800, 2900]
  for track in trail { expect player.glyph_at(track.place) != ' ' }
  for i, number in ['1', '2'] {
    expect player.glyph_at(stops[i].place) == number
    expect player.glyph_at(trail[stops[i].tick].place) == number
  }

  expect player.glyph_at(attempt.quarry.beetle.pose.place) == '●' and player.sees("Only sand.")
  player.press(each(" ", "\r"))
  expect not player.sand_text().contains("●") and not player.sand_text().contains("1")
}

test "only the latest nine stops have numbers" {
  var player = Player()
  player.press("dddddd")
  for _ in 0..11 {
    player.wait(48)
    player.press("w")
  }

  player.press("dddddd ")
  player.wait(28 + reveal_ticks)
  stops = copy player.game.hunt.stops
  expect stops.map(stop => cell_of(stop.place).0) == [25, 26, 28, 29, 31, 32, 34, 35, 37, 38, 40]
  expect player.sand_text().lines()[8..10] == [
    "                            (2)(4)(6)(8)          ",
    "                        (··(1)(3)(5)(7)(9)        ",
  ]
}

test "a place is revealed if the fox heard a scratch there just before it settled" {
  var player = Player()
  player.wait(9)
  player.press("w")
  place = player.game.hunt.fox.pose.place

  // The darkling scratches in the 24th tick and the 48th.
  player.wait(16)
  expect player.game.hunt.fox.is_still() and player.bars()[0].0 > 0
  player.wait(22)
  player.press(" ")
  player.wait(28 + reveal_ticks)
  expect player.glyph_at(place) == '1'
}

test "a number appears on the trail once the replay has passed it" {
  var hunt = played("dddddd..ww.")
  hunt.make(:pounce)
  pass_ticks(edit hunt, hunt.fox.leap.ticks)
  var seen = List<(Int, Int)>()
  for _ in 0..=reveal_ticks {
    text = drawn(hunt).frame().text()
    seen.push((text.count("1"), text.count("2")))
    hunt.tick()
  }

  seen.dedup()
  expect seen == [(1, 1), (2, 1), (2, 2)]
}

test "the star appears when the replay reaches its scratch" {
  var hunt = played(".", seed: 3)
  hunt.make(:pounce)
  pass_ticks(edit hunt, hunt.fox.leap.ticks)

  // The scratch is the 24th of 58 tracks, which the replay reaches in its tenth tick.
  for age in 0..=reveal_ticks {
    expect drawn(hunt).frame().text().count("*") == if age < 10 { 0 } else { 1 }
    hunt.tick()
  }
}

// The characters of a finished reveal by their cells, without the dots.
fn marks_of(
  take picture: Plot,
  attempt: Attempt,
  stops: [Stop],
  landing: Place,
) -> Map<(Int, Int), Char> {
  draw_attempt(edit picture, Attempt { ..attempt, age: reveal_ticks }, stops, landing)
  var marks = Map<(Int, Int), Char>()
  for row, line in picture.frame().text().lines() {
    for column, char in line.char_list() {
      if is_mark(char) { marks[(column, row)] = char }
    }
  }

  marks
}

fn in_the_corner(edit rng: random.Rng) -> Place { Place { x: rng.below(2400), y: rng.below(2400) } }

test "in a crowded corner, the star takes the nearest free cell, and moves or hides nothing" (
  seed: u64,
) {
  var rng = random.new(seed), beetles = List<Prey>(), stops = List<Stop>()
  for kind in Kind.all {
    var digger =
      Prey(Beetle(kind, sand.Pose { place: in_the_corner(edit rng), heading: rng.below(24) }))
    for _ in 0..60 {
      digger.dig(digger.beetle.pose, is_on_ground: false, extra_pace: 0)
    }

    beetles.push(digger)
  }

  for tick in 0..rng.below(30) { stops.push(Stop { place: in_the_corner(edit rng), tick }) }
  (landing, star_tick, size) = (in_the_corner(edit rng), rng.below(60), each(sizes))
  blank = Plot(size.0, size.1)
  quarry = beetles.remove(rng.below(3))
  attempt = Attempt { quarry, is_catch: false, others: beetles }
  without = marks_of(blank, attempt, stops, landing)
  var marks = marks_of(
    blank,
    Attempt { ..attempt, quarry: prey.with_star(quarry, star_tick) },
    stops,
    landing,
  )

  star = marks.keys().first_where(cell => marks[cell] == '*') else panic("there's no star")
  _ = marks.swap_remove(star)
  expect marks == without

  wanted = blank.cell_of(quarry.trail[star_tick].place)
  shift = squared_distance(wanted, star)
  for down in 0..blank.rows {
    for across in 0..blank.columns {
      expect squared_distance(wanted, (across, down)) >= shift or without.has((across, down))
    }
  }
}
