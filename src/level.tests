// These tests play whole runs by the keys, through the real view.
import ./view { Player }

test "each full belly leads to the next night, and the fifth to a new run" {
  var player = Player()
  for number in 1..=5 {
    expect player.sees_all(["Night {number} of 5", "dawn 3:00", "0/8"])
    player.fill_belly()
    player.wait(40)
    expect player.sees("Night {number} of 5: 4 beetles in 4 pounces")
    if number < 5 {
      expect player.sees_all(["A full belly!", "Enter next night"])
    } else {
      expect player.sees_all(["Five full bellies!", "Enter new run"])
    }

    player.press("\r")
  }

  expect player.sees_all(["Night 1 of 5", "dawn 3:00", "0/8"])
}

test "dawn with 7 bites and 2 misses finishes the run" {
  var player = Player()
  player.reach_night(2)
  player.eat_seven_bites()
  player.miss_and_go_on(2)
  player.idle_until(ticks_to_dawn: 1)
  player.wait(1 + 40)
  expect player.sees_all(["The sun is up.", "7/8", "Enter new run"])
  player.press("\r")
  expect player.sees_all(["Night 1 of 5", "dawn 3:00"])
}
