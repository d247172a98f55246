// These tests earn points by the keys, and read them off the screen.
import ./beetle { Kind }
import ./fox { Leap }
import ./hunt
import ./night { Night }
import ./testing/hunts { straight_seed }
import ./testing/player { Player }
import ./testing/stalker

test "the score carries into the second night, and the row doesn't" {
  var player = Player(straight_seed)
  player.earn_403()
  player.leave_card()
  expect player.sees_all(["Night 2 of 5", "dawn 3:00", "0/8"])
  expect player.sees("Score 403   Next catch ×1   6 misses left")
  expect player.darkling_travel_in_10s() == 2400
  player.earn_80_more()
  expect player.sees("Score 483   Next catch ×3   5 misses left")
}

test "choosing another leap in the air earns nothing more" {
  var player = Player()
  var plan = stalker.plan_catch(player.game.hunt, :darkling, :short)
  plan[plan.size - each(1, 19)] = "3"
  player.follow(plan)
  expect player.sees_all([", 10 points.", "Score 10 "])
}

test "a last bite after the fifth dawn earns nothing for time, and finishes the run" {
  var player = Player()
  player.reach_night(5)
  player.eat_seven_bites()
  player.miss_and_go_on(1)
  before = player.game.hunt.score
  player.land_on(:tiger, :long, seconds_left: 0)
  expect player.sees_all([", 60 points.", "dawn 0:00", "10/8"])
  player.leave_trails()
  expect player.sees_all(["Five full bellies!", "Score {before + 60} "])
  player.leave_card()
  expect player.sees_all(["Night 1 of 5", "Score 0 ", "Next catch ×1"])
}

// A pounce at a kind that isn't awake yet is a miss.
data Pounce { quarry: Kind?, leap: Leap }

test "the score and the misses match a plain count, from any night on" (
  pounces: [Pounce; 12],
  start: Night,
) {
  var player = Player()
  player.game.hunt = hunt.starting_at(start)
  var number = Int(start) + 1, score = 0, row = 0, misses = 0, eaten = List<Int>()
  for pounce in pounces {
    if pounce.quarry is some(kind) and Int(kind) <= eaten.size {
      player.game.hunt = hunt.with_easy_catch(player.game.hunt, kind, pounce.leap)
      player.follow(["{Int(pounce.leap) + 1} "] + List.filled(pounce.leap.ticks - 1, Text()))
      bites = Int(kind) + 1
      eaten.push(bites)
      row += 1
      score += bites * [10, 15, 20][Int(pounce.leap)] * min(row, 3)
    } else {
      player.miss()
      (row, misses) = (0, misses + 1)
    }

    is_full = eaten.sum() >= 8
    if is_full { score += (player.game.hunt.ticks_to_dawn + 19) / 20 }
    expect player.sees_all(["Night {number} ", "Score {score} ", "×{min(row + 1, 3)}"])
    expect number == 1 or player.sees(" {8 - number - misses} miss")
    player.leave_trails()
    is_over = is_full or (number > 1 and misses == 8 - number)
    expect player.sees("The night is over.") == is_over
    if not is_over { continue }
    player.leave_card()
    (number, score) = if is_full and number < 5 { (number + 1, score) } else { (1, 0) }
    (row, misses, eaten) = (0, 0, [])
  }
}
