// A witness who can see under the sand keeps its own notes of a hunt, and holds the screen against
// them after every pounce. It never looks at the game's own trails, stops or attempts.
import random
import extra/tui { Color }
import ./beetle { Beetle }
import ./fox { Leap }
import ./hunt { Hunt, darkling_ahead_and_scarab_behind, hidden_beetles, reveal_ticks }
import ./palette
import ./sand { Place }
import ./testing/hunts { pass_ticks, three_beetles }
import ./testing/player { Player }
import ./testing/screen {
  Cell, cell_of, is_mark, read_ink, sand_columns, sand_rows, squared_distance,
}

// Where the fox and the beetles were when it stopped to listen.
data Sighting { fox_place: Place, beetles: List<Beetle> }

// What has happened since the last pounce. `moments` has the beetles of each tick.
data Notes {
  moments: List<List<Beetle>> = [],
  sightings: List<Sighting> = [],
  // The fox has kept still through the trails.
  rested: Int = 16,
  // The first scratch since the fox last moved.
  first_heard: Sighting? = none,
  // Each beetle as it scratched, until the fox left the ground.
  scratchers: List<Beetle> = [],
}

fn Notes.watch(edit self, edit hunt: Hunt, ticks: Size) {
  for _ in 0..ticks {
    is_on_ground = hunt.fox.flight is none
    @rested = if is_on_ground { @rested + 1 } else { 0 }
    hunt.tick()
    (fox_place, beetles) = (hunt.fox.pose.place, hidden_beetles(hunt))
    @moments.push(beetles)
    if is_on_ground {
      @scratchers.append(beetles.filter(each => each.is_scratching()))
    }

    if @rested <= 1 { @first_heard = none }
    if @first_heard is none and beetles.any(each => each.is_scratching()) {
      @first_heard = Sighting { fox_place, beetles }
    }

    is_new_place = @sightings.last()?.fox_place != fox_place
    if @rested >= 16 and is_new_place and @first_heard is some(sighting) {
      @sightings.push(sighting)
    }
  }
}

// Turns the fox to a leap that will catch something, or else all the way around.
fn aim(edit hunt: Hunt) {
  for _ in 0..sand.heading_count {
    var trial = copy hunt
    trial.make(:pounce)
    pass_ticks(edit trial, hunt.fox.leap.ticks)
    if trial.supper != hunt.supper { return }
    hunt.make(:turn(:right))
  }
}

fn cells_with(cells: [List<Cell>], char: Char) -> List<(Int, Int)> {
  var found = List<(Int, Int)>()
  for row, line in cells {
    for column, cell in line {
      if cell.char == char { found.push((column, row)) }
    }
  }

  found
}

// A bolt is drawn as every third place.
fn is_dotted(digger: Beetle, tick: Int) -> Bool { not digger.is_bolting() or tick % 3 == 0 }

fn check_trails(screen: Str, notes: Notes, landing: Place) {
  ink = read_ink(screen, sand_columns, sand_rows)
  lines = screen.lines().map(line => line.char_list())
  dotted =
    Set.of(ink.dots.map(dot => (dot.x.to_int_clamped(0, 9999), dot.y.to_int_clamped(0, 7599))))
  var visited = Set<(Int, Int)>()
  for tick, beetles in notes.moments {
    for each in beetles {
      place = each.pose.place
      dot = (place.x / 100 * 100 + 50, place.y / 100 * 100 + 50)
      visited.add(dot)
      if not is_dotted(each, tick) { continue }
      (column, row) = cell_of(place)
      expect dotted.has(dot) or is_mark(lines[row][column])
    }
  }

  // The only other dots are those around the paws.
  for (x, y) in dotted {
    expect visited.has((x, y)) or (Place { x, y }.distance(landing) - 450).abs() < 150
  }
}

// A cell has one color, so where trails cross it may be that of any of them.
fn check_trail_colors(cells: [List<Cell>], notes: Notes, quarry: Int) {
  var allowed = Map<(Int, Int), List<Color>>()
  for tick, beetles in notes.moments {
    for i, each in beetles {
      if not is_dotted(each, tick) { continue }
      look = palette.look(each.kind)
      calm_color = if i == quarry { look.color } else { look.faint_color }
      color = if each.is_bolting() { palette.alarm } else { calm_color }
      allowed.get_or_insert(cell_of(each.pose.place), []).push(color)
    }
  }

  for (column, row), colors in allowed {
    expect is_mark(cells[row][column].char) or colors.has(cells[row][column].style.color)
  }
}

// A number that should be shown, and the cell of its place. `arm` is 1 if it has brackets.
data Number { digit: Char, color: Color, cell: (Int, Int), arm: Int }

fn Number.is_in(self, cell: Cell) -> Bool { cell.char == @digit and cell.style.color == @color }

// The number has to be shown just once, by itself, and with no room for it nearer its place.
fn check_number(take cells: List<List<Cell>>, number: Number, others: [Number]) {
  expect cells.sum(line => line.count(cell => number.is_in(cell))) == 1
  row = cells.find_where(line => line.any(cell => number.is_in(cell))) else panic("it's there")
  column = cells[row].find_where(cell => number.is_in(cell)) else panic("it's there")
  beside = [-1, 1].map(side => cells[row].get(column + side)?.char else ' ')
  expect (beside == ['(', ')']) == (number.arm == 1) and not beside.any(char => char.is_digit())

  for side in -number.arm..=number.arm { cells[row][column + side].char = ' ' }
  shift = squared_distance(number.cell, (column, row))
  for down, line in cells {
    for across in number.arm..line.size - number.arm {
      if squared_distance(number.cell, (across, down)) >= shift { continue }
      is_covered = line[across - number.arm..=across + number.arm].any(cell => is_mark(cell.char))
      is_by_digit = [-1, 1].any(side => line.get(across + side)?.char.is_digit() else false)
      is_reserved = (across, down) != number.cell
        and others.any(other => other.cell.1 == down and (other.cell.0 - across).abs() <= 2)
      expect is_covered or is_by_digit or is_reserved
    }
  }
}

// There has to be one star if there was a scratch to aim by, with no room for it nearer its place.
fn check_star(cells: [List<Cell>], scratcher: Beetle?) {
  stars = cells_with(cells, '*')
  expect stars.size == if scratcher is none { 0 } else { 1 }
  heard = scratcher else return
  (cell, star) = (cell_of(heard.pose.place), stars[0])
  expect cells[star.1][star.0].style.color == palette.look(heard.kind).color
  for row, line in cells {
    for column, other in line {
      if squared_distance(cell, (column, row)) < squared_distance(cell, star) {
        expect is_mark(other.char)
      }
    }
  }
}

fn check_marks(take cells: List<List<Cell>>, notes: Notes, landing: Place) {
  beetles = notes.moments.last() else panic("a leap takes time")
  quarry = beetles.find_min_by(each => each.pose.place.squared_distance(landing))
    else panic("there are beetles")
  color = palette.look(beetles[quarry].kind).color
  check_trail_colors(cells, notes, quarry)
  check_star(cells, notes.scratchers.last_where(each => each.kind == beetles[quarry].kind))

  // The star is no reason for a number to have moved.
  for (column, row) in cells_with(cells, '*') { cells[row][column].char = ' ' }

  for i, each in beetles {
    (column, row) = cell_of(each.pose.place)
    look = palette.look(each.kind)
    if i == quarry or beetles.count(other => cell_of(other.pose.place) == (column, row)) == 1 {
      expect "{cells[row][column].char}" == look.glyph
      expect cells[row][column].style.color == if i == quarry { color } else { look.faint_color }
    }
  }

  var numbers = List<Number>()
  for i, sighting in notes.sightings.last_items(9) {
    digit = "123456789".char_list()[i]
    (stop, heard) = (cell_of(sighting.fox_place), cell_of(sighting.beetles[quarry].pose.place))
    numbers.push(Number { digit, color: palette.moonlight, cell: stop, arm: 1 })
    numbers.push(Number { digit, color, cell: heard, arm: 0 })
  }

  expect cells.sum(line => line.count(cell => cell.char.is_digit())) == numbers.size
  for number in numbers {
    check_number(copy cells, number, numbers.filter(other => other != number))
  }
}

// Each cell with an unnumbered stop has a mark, which is close by if something else is in that
// cell.
fn check_older_stops(cells: [List<Cell>], notes: Notes) {
  older = notes.sightings[..max(notes.sightings.size - 9, 0)]
  places = Set.of(older.map(sighting => cell_of(sighting.fox_place)))
  marks = Set.of(cells_with(cells, '·'))
  expect marks.size == places.size
  moved = marks.difference(places)
  for (column, row) in places.difference(marks) {
    expect is_mark(cells[row][column].char)
    expect moved.any(((across, down)) => (across - column).abs() <= 4 and (down - row).abs() <= 2)
  }
}

test "every pounce shows where three beetles went, and where the quarry was when it was heard" {
  start = three_beetles()
  var catches = 0, most_stops = 0
  for seed in 0..12 {
    var player = Player(), rng = random.new(seed)
    player.game.hunt = start
    while player.game.hunt.phase is :hunting and player.game.hunt.ticks_to_dawn > 900 {
      edit hunt = player.game.hunt
      var notes = Notes {}
      for _ in 0..rng.below(15) {
        for _ in 0..rng.below(sand.heading_count) { hunt.make(:turn(:right)) }
        hunt.make(:step)
        if hunt.ripples.last()?.age == 0 { notes.rested = 0 }
        notes.watch(edit hunt, if rng.below(5) == 0 { 3 } else { 30 + rng.below(30) })
      }

      hunt.make(:choose(Leap.all[rng.below(3)]))
      aim(edit hunt)
      hunt.make(:pounce)
      notes.watch(edit hunt, hunt.fox.leap.ticks)
      pass_ticks(edit hunt, reveal_ticks)

      landing = hunt.fox.pose.place
      expect notes.moments.all(beetles => beetles.size == 3)
      check_trails(player.sand_text(), notes, landing)
      check_marks(player.sand_cells(), notes, landing)
      check_older_stops(player.sand_cells(), notes)
      if player.sees("Crunch!") { catches += 1 }
      most_stops = max(most_stops, notes.sightings.size)
      player.press(" ")
    }
  }

  expect catches >= 5 and most_stops > 9
}

// Keeps still for this many ticks, leaps, and waits for the whole of the trails.
fn leap_after(edit player: Player, ticks: Size, leap: Leap) -> Notes {
  edit hunt = player.game.hunt
  var notes = Notes {}
  notes.watch(edit hunt, ticks)
  hunt.make(:choose(leap))
  hunt.make(:pounce)
  notes.watch(edit hunt, leap.ticks)
  pass_ticks(edit hunt, reveal_ticks)
  notes
}

fn Notes.darkling_cell(self, after_ms: Size) -> (Int, Int) {
  darkling = @moments[after_ms / 50 - 1].first_where(each => each.kind is :darkling)
    else panic("there's always a darkling")
  cell_of(darkling.pose.place)
}

test "the star is at the last scratch before the leap, and isn't there after the next" {
  var player = Player(3)
  notes = leap_after(edit player, 246, :long)
  expect cells_with(player.sand_cells(), '*') == [notes.darkling_cell(12_000)]
  expect cells_with(player.sand_cells(), '1').has(notes.darkling_cell(1200))
  expect player.sees(
    " (1) you listened  1 it was here  * last sound before leap  ⠂⠂ bolt  Space go on"
  )

  player.press(" ")
  expect player.sees("● darkling")
  _ = leap_after(edit player, 0, :long)
  expect player.sees("Only sand.") and not player.sand_text().contains("*")
}

test "a scratch that's heard in the air gets no star and no number" {
  var player = Player(3)
  _ = leap_after(edit player, 4, :long)
  expect player.sees("● darkling") and player.sees("Only sand.")
  expect not player.sand_text().contains(each("*", "1"))
}

test "the star makes way for a number that marks the same scratch, and for the beetle" {
  var player = Player(3)
  notes = leap_after(edit player, 30, :short)
  (cells, heard) = (player.sand_cells(), notes.darkling_cell(1200))
  expect cells_with(cells, '1').has(heard)
  expect cells_with(cells, '●') == [notes.darkling_cell(2500)]
  expect cells_with(cells, '*').map(star => squared_distance(star, heard)) == [1]
}

test "the star is at the quarry's own scratch, and not at another beetle's later one" {
  var player = Player()
  player.game.hunt = darkling_ahead_and_scarab_behind()

  // The darkling's sixth scratch is at 7.2 s, and the scarab's is at 8.1 s.
  notes = leap_after(edit player, 164, :middle)
  expect notes.scratchers.last_items(2).map(each => each.kind) == [:darkling, :scarab]
  expect notes.darkling_cell(7200) != notes.darkling_cell(8100)
  expect cells_with(player.sand_cells(), '*') == [notes.darkling_cell(7200)]
}
