// These tests play whole runs by the keys, through the real view.
import ./testing/hunts { straight_seed }
import ./testing/player { Player }

test "each full belly leads to the next night, and the fifth to a new run" {
  var player = Player()
  for number in 1..=5 {
    expect player.sees_all(["Night {number} of 5", "dawn 3:00", "0/8"])
    expect if number == 1 {
      not player.sees("left")
    } else {
      player.sees("{8 - number} misses left")
    }

    player.fill_belly()
    player.wait(40)
    expect player.sees("Night {number} of 5: 4 beetles in 4 pounces")
    if number < 5 {
      expect player.sees_all(["A full belly!", "allows {7 - number} misses.", "Enter next night"])
    } else {
      expect player.sees_all(["Five full bellies!", "Enter new run"]) and not player.sees("allows")
    }

    player.press("\r")
  }

  expect player.sees_all(["Night 1 of 5", "dawn 3:00", "0/8"])
}

test "dawn with 7 bites and 2 misses finishes the run" {
  var player = Player()
  player.reach_night(2)
  player.eat_seven_bites()
  player.miss_and_go_on(2)
  player.wait_for_dawn()
  player.wait(40)
  expect player.sees_all(["The sun is up.", "7/8", "Enter new run"]) and not player.sees("allows")
  player.press("\r")
  expect player.sees_all(["Night 1 of 5", "dawn 3:00"])
}

test "twenty misses don't end the first night, or count against the second" {
  var player = Player()
  player.miss_and_go_on(20)
  expect player.game.hunt.pounces == 20 and player.sees("Frozen, and listening.")
  player.reach_night(2)
  expect player.sees("6 misses left")
}

test "the sixth miss of the second night shows its trails, and then finishes the run" {
  var player = Player(straight_seed)
  player.reach_night(2)
  player.miss_and_go_on(5)
  is_after_dawn = each(false, true)
  if is_after_dawn { player.idle_until(ticks_to_dawn: 1) }
  player.miss()
  for _ in 0..24 {
    player.press(" ")
    expect player.sees_all(["Only sand.", "Night 2 of 5", "0 misses left"])
    player.wait(1)
  }

  for _ in 0..40 {
    player.press(" \r")
    expect player.sees("Too tired to pounce.") and player.game.hunt.fox.flight is none
    player.wait(1)
  }

  expect player.sees("Enter new run") and player.sees("dawn 0:00") == is_after_dawn
  player.press("\r")
  expect player.sees_all(["Night 1 of 5", "Score 0 "]) and player.darkling_travel_in_10s() == 2000
}

test "each night allows one miss fewer, and a catch gives none back" {
  (number, limit) = each((2, 6), (3, 5), (4, 4), (5, 3))
  var player = Player()
  player.reach_night(number)
  player.miss_and_go_on(limit - 1)
  player.eat([:darkling])
  expect player.sees_all(["1 miss left", "Frozen, and listening."])
  player.miss_and_go_on(1)
  expect player.sees("Too tired to pounce.")
}
