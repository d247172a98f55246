import ./hunt { Hunt }
import ./score { earn_403 }
import ./view { Player }

test "a new best is on each card of the run that set it, and a tie sets nothing" {
  var player = Player(view.straight_seed)
  earn_403(edit player)
  expect player.sees_all(["Score 403   Best 403", "A new best!"])
  player.leave_card()
  player.wait_for_dawn()
  expect player.sees_all(["The sun is up.", "Score 403   Best 403", "A new best!"])

  player.leave_card()
  player.press("p")
  expect player.sees_all(["E A R S", "Best 403"])
  player.press("p")

  // The same night, played the same way, makes a tie.
  player.game.night = Hunt(view.straight_seed)
  earn_403(edit player)
  expect player.sees("Score 403   Best 403") and not player.sees("A new best!")
}

test "a score of 0 is no new best" {
  var player = Player()
  player.wait_for_dawn()
  expect player.sees("Score 0   Best 0") and not player.sees("A new best!")
}
