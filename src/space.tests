// These tests go on by tapping or holding Space, through the real view.
import ./app { App }
import ./best { Best }
import ./hunt
import ./view { Player }

fn at_first_guide() -> Player {
  var player = Player()
  player.game = App(3, Best(:memory))
  expect player.sees("E A R S")
  player
}

fn at_landing() -> Player {
  var player = Player(101689)
  player.pause(500ms)
  player.press("3 ")
  while not player.sees("Crunch!") { player.wait(1) }
  player
}

test "tapping or holding Space on the trails goes on, and only a later Space pounces" {
  (replay_ticks, taps, gap) = each((24, 2, 150ms), (24, 6, 300ms), (0, 91, 33ms))
  var player = at_landing()
  player.wait(replay_ticks)
  for _ in 0..taps {
    player.press(" ")
    expect not player.sees("In the air")
    player.pause(gap)
  }

  player.pause(700ms - gap)
  expect player.sees_all(["Frozen, and listening.", "Next catch ×2"])
  player.press(" ")
  expect player.sees("In the air")
}

test "leaving the guide by Space holds off only Space, and no other key holds off anything" {
  (first, second, message) = each(
    (" ", " ", "Frozen, and listening."),
    (" ", "w", "A soft step."),
    ("\r", " ", "In the air"),
    ("p", " ", "In the air"),
    ("?", " ", "In the air"),
  )
  var player = at_first_guide()
  player.press(first)
  player.pause(150ms)
  player.press(second)
  expect player.sees(message) and player.game.night.ticks_to_dawn == hunt.night_ticks - 3
}
