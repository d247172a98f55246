// These tests try the keys, the guide and the terminal's size through the real view.
import random
import ./hunt { Hunt }
import ./sand
import ./testing/hunts { pass_ticks }
import ./testing/player { Player }

const up = "\x1b[A"
const right = "\x1b[C"
const left = "\x1b[D"

test "the arrows and the letters turn and creep" {
  var player = Player()
  player.press(each("{left}{right.repeat(7)}{up}", "adddddddw"))
  place = sand.Place { x: 5300, y: 3800 }
  expect player.game.hunt.fox.pose == sand.Pose { place, heading: sand.east }
}

test "the digits choose a leap" {
  (key, length) = each(("1", 1600), ("32", 2200), ("3", 2800))
  var player = Player()
  player.press(key)
  expect player.game.hunt.fox.landing_place().distance(sand.middle) == length
}

test "a pounce arcs above its shadow" {
  var player = Player()
  ground = player.row_of(`\▼/`) else panic("the fox is on the screen")
  player.press("dddddd ")
  player.wait(14)
  expect player.row_of(`\▼/`) == ground - 2 and player.row_of("▂▂▂") == ground
}

test "the night waits while the terminal is too small" {
  var player = Player()
  player.resize(each((79, 24), (80, 23), (20, 5)))
  player.wait(10)
  expect player.sees("Paused") and player.game.hunt.ticks_to_dawn == hunt.night_ticks
  player.resize(each((80, 24), (200, 60)))
  expect player.sees(`\▼/`)
  player.wait(10)
  expect player.game.hunt.ticks_to_dawn == hunt.night_ticks - 10
}

test "the guide pauses the night, and leaving it isn't a pounce" {
  var player = Player()
  player.press(each("p", "?"))
  player.press("w")
  player.wait(40)
  expect player.sees("races in long zigzags (3 bites)")
  player.press(each(" ", "\r", "p"))
  expect player.sees("Frozen") and player.game.hunt.fox == Hunt(1).fox
  expect player.game.hunt.ticks_to_dawn == hunt.night_ticks
}

test "a whole night of random keys can be drawn at any size" {
  size = each((80, 24), (81, 50), (133, 37))
  var player = Player(u64(size.0)), rng = random.new(size.0)
  player.resize(size)
  while player.game.hunt.phase is not :over {
    player.press_eagerly(
      rng.choice(["a", "ddd", "w", "w", "w", "w", "w", "1", "3", " "]) else panic("it has keys")
    )
    pass_ticks(edit player.game.hunt, rng.below(40))
  }

  player.wait(hunt.ripple_ticks + 40)
  expect player.sees("The sun is up.") and player.sees("Enter new run")
}

test "the first step after the trails is soft, and the next can be hurried" {
  var player = Player(3)
  player.wait(10)
  player.press("1 ")
  player.wait(20 + each(hunt.reveal_ticks, 100))
  landing = player.game.hunt.fox.pose.place
  player.press(each(" ", "\r"))
  player.wait(each(0, 1, 4))
  player.press("w")
  expect player.game.hunt.fox.pose.place.distance(landing) == 300
  expect player.sees("A soft step. It carries 1.4 m.")
  player.wait(4)
  player.press("w")
  expect player.sees("A hurried step! It carries 4.1 m.")
}
