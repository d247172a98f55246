import ./beetle { Beetle }
import ./prey { Prey }
import ./testing/hunts { pass_ticks }
import ./testing/player { Player }

fn verdict_on(right: Int, ahead: Int, is_catch: Bool) -> Text {
  place = sand.Place { x: sand.middle.x + right, y: sand.middle.y - ahead }
  quarry = Prey(Beetle(:scarab, Pose { place, heading: sand.east }))
  verdict(
    Attempt { quarry, is_catch, others: [], points: 30 },
    Pose { place: sand.middle, heading: sand.north },
  )
}

expect verdict_on(0, 0, true) == "Crunch! A scarab beetle: 2 bites, 30 points."
expect verdict_on(0, 1249, false) == "Only sand. The scarab beetle was 1.2 m ahead of you."
expect verdict_on(300, -400, false) == "Only sand. The scarab beetle was 0.5 m behind you."
expect verdict_on(400, 300, false) == "Only sand. The scarab beetle was 0.5 m to your right."
expect verdict_on(-950, 0, false) == "Only sand. The scarab beetle was 1.0 m to your left."

test "each step says how far it carries" {
  var hunt = Hunt(1)
  expect message(hunt) == "Frozen, and listening."
  hunt.make(:step)
  expect message(hunt) == "A soft step. It carries 1.4 m."
  pass_ticks(edit hunt, 6)
  hunt.make(:step)
  expect message(hunt) == "A hurried step! It carries 3.2 m."
}

test "the hint is shown to a still fox that has heard something, until its first pounce" {
  hint = "Turn toward the ear that jumps first. Pounce when both reach the leap line."
  var player = Player(3)
  player.pause(500ms)
  expect player.sees("Frozen, and listening.")
  player.pause(1500ms)
  expect player.sees(hint)

  player.press("w")
  expect player.sees("A soft step. It carries 1.4 m.")
  player.pause(600ms)
  expect player.sees("Keep still…")
  player.pause(200ms)
  expect player.sees(hint)

  player.press(" ")
  player.pause(1400ms)
  player.leave_trails()
  player.pause(3s)
  expect player.sees("Frozen, and listening.") and not player.sees(hint)
}
