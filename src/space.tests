// These tests go on by tapping or holding Space, through the real view.
import ./app { App }
import ./best { Best }
import ./hunt
import ./testing/hunts { easy_seed }
import ./testing/player { Player }

fn at_first_guide() -> Player {
  var player = Player()
  player.game = App(3, Best(:memory))
  expect player.sees("E A R S")
  player
}

fn at_landing() -> Player {
  var player = Player(easy_seed)
  player.press("3 ")
  while not player.sees("Crunch!") { player.wait(1) }
  player
}

test "tapping or holding Space on the trails goes on, and only a later Space pounces" {
  (replay_ticks, taps, gap) = each((24, 2, 150ms), (24, 6, 300ms), (0, 91, 33ms))
  var player = at_landing()
  player.wait(replay_ticks)
  for _ in 0..taps {
    player.press(" ")
    expect not player.sees("In the air")
    player.pause(gap)
  }

  player.pause(700ms - gap)
  expect player.sees_all(["Frozen, and listening.", "Next catch ×2"])
  player.press(" ")
  expect player.sees("In the air")
}

test "leaving the guide by Space holds off only Space, and no other key holds off anything" {
  (first, second, message) = each(
    (" ", " ", "Frozen, and listening."),
    (" ", "w", "A soft step."),
    ("\r", " ", "In the air"),
    ("p", " ", "In the air"),
    ("?", " ", "In the air"),
  )
  var player = at_first_guide()
  player.press(first)
  player.pause(150ms)
  player.press(second)
  expect player.sees(message) and player.game.hunt.ticks_to_dawn == hunt.night_ticks - 3
}

test "a Space that's too early to leave the trails holds off nothing" {
  var player = at_landing()
  player.wait(hunt.reveal_ticks - 1)
  player.press(" ")
  player.wait(1)
  player.press("\r ")
  expect player.sees("In the air")
}

type Start = guide | trails | guide_over_trails

fn ready_to_go_on(start: Start) -> Player {
  if start is :guide { return at_first_guide() }
  var player = at_landing()
  player.wait(hunt.reveal_ticks)
  if start is :guide_over_trails { player.press("p") }
  player
}

table Act               | keys: Str {
  space                 | " "
  space_while_too_small | " "
  enter                 | "\r"
  pause                 | "p"
  step                  | "w"
}

fn Player.act(edit self, act: Act) {
  if act is :space_while_too_small { @resize((79, 24)) }
  @press(act.keys)
  @resize((80, 24))
}

// All that a Space could change.
fn doings(game: App) -> (Bool, Bool, Bool) {
  (game.is_showing_guide, game.hunt.phase is :hunting, game.hunt.fox.flight is none)
}

type GapTicks = Size where it <= 11
type Acts = List<(GapTicks, Act)> where it.size <= 8

test "after Space goes on, it changes nothing until half a second passes without one" (
  start: Start,
  acts: Acts,
) {
  set_time_limit(120s)
  var player = ready_to_go_on(start), quiet_ticks = 0
  player.press(" ")
  for (gap, act) in acts + [(GapTicks(10), Act.space)] {
    player.wait(gap)
    quiet_ticks += gap
    before = doings(player.game)
    player.act(act)
    if act.keys != " " { continue }
    has_changed = before != doings(player.game)
    expect has_changed == (quiet_ticks >= 10 and act is :space)
    if has_changed { return }
    if quiet_ticks < 10 { quiet_ticks = 0 }
  }
}
