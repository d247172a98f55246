// Plays through the real view, with no terminal.
import extra/term_ui as ui
import extra/tui { Frame }
import ../app { App }
import ../beetle { Kind }
import ../best { Best, Storage }
import ../fox { Leap, Side }
import ../hunt
import ../sand { Place }
import ../view
import ../waiting/relay { Wait }
import ./hunts { pass_ticks_until }
import ./screen { Cell, bar_height, cell_of }
import ./stalker

pub type Action = press(Text) | pause(Duration)

pub type Player {
  pub game: App,
  pub session: ui.Session,
  // The keys and the pauses of the moves so far, so that a test can repeat them on a real process.
  pub actions: List<Action> = [],
}

pub fn Player.new(seed: u64 = 1, storage: Storage = :memory) -> Player {
  var player = Player { game: App(seed, Best(storage)), session: ui.Session.new((80, 24)) }
  expect player.sees("E A R S")
  player.press("\r")
  player
}

pub fn Player.frame(edit self) -> Frame {
  @session.render((edit provider) => with ui.View = edit provider {
    view.show(edit @game, Wait {})
  })
}

pub fn Player.sees(edit self, text: Str) -> Bool { @frame().text().contains(text) }

pub fn Player.sees_all(edit self, texts: [Text]) -> Bool {
  shown = @frame().text()
  texts.all(text => shown.contains(text))
}

pub fn Player.row_of(edit self, text: Str) -> Int? {
  @frame().text().lines().find_where(line => line.contains(text))
}

// Returns one half of each kind of beetle's bar, in the left ear and in the right.
pub fn Player.bars(edit self, half: Side = :left) -> List<(Int, Int)> {
  (screen, offset) = (@frame().text(), if half is :left { 0 } else { 1 })
  [53, 56, 59].map(
    lane => (bar_height(screen, lane + offset), bar_height(screen, lane + offset + 18))
  )
}

pub fn Player.sand_text(edit self) -> Text {
  lines = @frame().text().lines().filter(line => line.starts_with("│")).map(line => "{line}")
  lines.map(line => line.split_text("│").list()[1]).join("\n")
}

pub fn Player.cells(edit self) -> List<List<Cell>> {
  @frame().runs().map(line => line.flat_map(run => {
    run.text.char_list().map(char => Cell { char, style: run.style })
  }))
}

// The cells inside the sand's border, at 80 by 24.
pub fn Player.sand_cells(edit self) -> List<List<Cell>> {
  @cells()[2..21].map(line => copy line[1..51])
}

pub fn Player.glyph_at(edit self, place: Place) -> Char {
  (column, row) = cell_of(place)
  @sand_text().lines()[row].char_list()[column]
}

pub fn Player.press(edit self, keys: Str) {
  @actions.push(:press(keys))
  @session.send_keys(keys)
  _ = @frame()
}

// Enter stands in for a Space on the trails, so that the next Space can be a pounce.
pub fn Player.press_eagerly(edit self, keys: Str) {
  @press(if keys == " " and @game.hunt.phase is :revealing(_) { "\r" } else { keys })
}

// As in the real event loop, a resize gets a frame of its own, in which the view learns its size.
pub fn Player.resize(edit self, size: (Int, Int)) {
  @session.resize(size)
  _ = @frame()
}

pub fn Player.pause(edit self, time: Duration) {
  @actions.push(:pause(time))
  for ms in 0..time.ms() by 50 {
    @session.advance(Duration.from_ms(min(time.ms() - ms, 50)))
    _ = @frame()
  }
}

pub fn Player.wait(edit self, count: Size) { @pause(50ms * count) }

// This is quicker than waiting, since it draws nothing.
pub fn Player.idle_until(edit self, ticks_to_dawn: Size) {
  pass_ticks_until(edit @game.hunt, ticks_to_dawn)
}

pub fn Player.wait_for_dawn(edit self) {
  @idle_until(ticks_to_dawn: 1)
  @wait(1)
}

pub fn Player.follow(edit self, plan: [Text]) {
  for keys in plan {
    if not keys.is_empty() { @press(keys) }
    @actions.push(:pause(50ms))
    @game.hunt.tick()
  }
}

pub fn Player.land_on(edit self, kind: Kind, leap: Leap, seconds_left: Size = 180) {
  @follow(stalker.plan_catch(@game.hunt, kind, leap, seconds_left))
}

pub fn Player.miss(edit self) { @follow(stalker.plan_miss(@game.hunt)) }

pub fn Player.leave_trails(edit self) {
  @wait(hunt.reveal_ticks)
  @press("\r")
}

pub fn Player.leave_card(edit self) {
  @wait(40)
  @press("\r")
}

pub fn Player.miss_and_go_on(edit self, times: Size) {
  for _ in 0..times {
    @miss()
    @leave_trails()
  }
}

pub fn Player.eat(edit self, kinds: [Kind], leap: Leap = :long) {
  for kind in kinds {
    @land_on(kind, leap)
    @leave_trails()
  }
}

pub fn Player.eat_seven_bites(edit self) { @eat([:darkling, :scarab, :tiger, :darkling]) }

pub fn Player.fill_belly(edit self) { @eat([:darkling, :scarab, :tiger, :scarab]) }

pub fn Player.reach_night(edit self, number: Size) {
  for _ in @game.hunt.night.number..number {
    @fill_belly()
    @leave_card()
  }
}

pub fn Player.darkling_travel_in_10s(edit self) -> Int {
  [before] = hunt.hidden_beetles(@game.hunt) else panic("only one beetle is awake")
  expect before.kind is :darkling
  @wait(200)
  hunt.hidden_beetles(@game.hunt)[0].pose.place.distance(before.pose.place)
}

// Fills the belly with four catches in a row and 1:33 to spare, and goes on to the card.
pub fn Player.earn_403(edit self) {
  catches: List<(Kind, Leap, Int)> = [
    (:darkling, :short, 10),
    (:scarab, :middle, 60),
    (:tiger, :long, 180),
  ]
  for (kind, leap, points) in catches {
    @land_on(kind, leap)
    expect @sees(", {points} points.")
    @leave_trails()
  }

  @land_on(:scarab, :short, seconds_left: 93)
  expect @sees_all([", 60 points.", "dawn 1:33", "Score 403 "])
  @leave_trails()
  expect @sees_all(["1:33 to spare", "Score 403 ", "The next night allows 6 misses."])
}

// Plays the start of the second night, up to the trails of its fourth pounce.
pub fn Player.earn_80_more(edit self) {
  @land_on(:darkling, :long)
  expect @sees_all([", 20 points.", "Next catch ×2"])
  @leave_trails()
  @miss_and_go_on(1)
  expect @sees("Next catch ×1")
  @land_on(:darkling, :long)
  expect @sees(", 20 points.")
  @leave_trails()
  @land_on(:scarab, :short)
  expect @sees(", 40 points.")
}
