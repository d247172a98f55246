// These tests look for anything on the screen that gives a hidden beetle away.
import random
import ./hunt { with_beetles_elsewhere, with_readings_to_match }
import ./testing/hunts { after_catches, pass_ticks }
import ./testing/player { Player }
import ./testing/screen { Cell }

test "until the fox lands, all but the ears looks the same wherever the beetle is" {
  var one = Player(1), other = Player(2)
  for keys in ["", "w", "dd", "w", "3", " "] {
    one.press(keys)
    other.press(keys)
    for _ in 0..30 {
      one.wait(1)
      other.wait(1)
      expect without_ears(one.cells()) == without_ears(other.cells())
    }
  }

  one.wait(30)
  other.wait(30)
  expect one.sand_text() != other.sand_text()
}

// Returns the screen without the ears, which are beside the sand.
fn without_ears(cells: [List<Cell>]) -> List<List<Cell>> {
  cells[..1] + cells[1..22].map(line => copy line[..52]) + cells[22..]
}

// Compares every character and color with those of hunts that differ only under the sand.
fn Player.check_nothing_shows(edit self, edit rng: random.Rng) {
  (hunt, seen) = (copy @game.hunt, @cells())
  @game.hunt = with_beetles_elsewhere(hunt, edit rng)
  expect @cells() == seen

  // A reading all but gives the place, so only the ears may depend on what it says.
  @game.hunt = with_readings_to_match(@game.hunt)
  expect without_ears(@cells()) == without_ears(seen)
  @game.hunt = hunt
}

test "outside a reveal, nothing on the screen but the ears tells of the beetles" {
  set_time_limit(120s)
  catches = each(0, 1, 2)
  var player = Player(), rng = random.new(catches)
  player.game.hunt = after_catches(catches)
  while player.game.hunt.phase is not :over {
    player.press_eagerly(
      rng.choice(["a", "ddd", "w", "w", "w", "", "1", "3", " "]) else panic("it has keys")
    )
    for ticks in [0, rng.below(40)] {
      pass_ticks(edit player.game.hunt, ticks)
      if player.game.hunt.phase is not :revealing(_) { player.check_nothing_shows(edit rng) }
    }
  }

  player.wait(20)
  player.check_nothing_shows(edit rng)
  expect player.game.hunt.pounces >= 5
}
