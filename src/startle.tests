// What a footstep does to a beetle's scratching, and what it leaves alone.
import random
import ./beetle { Beetle, Kind }
import ./hunt { Move, beetle_at }
import ./level { Level }
import ./prey { Scratch }
import ./view { Player }

fn Player.scratch_of(self, kind: Kind) -> Scratch {
  @game.night.scratches().first_where(each => each.kind == kind) else panic("it hasn't been heard")
}

// Returns how many milliseconds that took.
fn Player.wait_for_scratch(edit self, kind: Kind) -> Int {
  for ms in 50..=2000 by 50 {
    @wait(1)
    if @scratch_of(kind).age_ms == 0 { return ms }
  }

  panic("the {kind.name} has gone quiet")
}

// A calm darkling scratched 1 s ago, and is now this far from the fox.
fn with_darkling_at(right: Int, ahead: Int) -> Player {
  var player = Player()
  player.game.night = hunt.hunt_for([beetle_at(:darkling, right - 440, ahead)])
  player.wait(44)
  expect player.scratch_of(:darkling).age_ms == 1000
  player
}

test "a darkling that a step doesn't reach keeps its own time" {
  var player = with_darkling_at(0, 1800)
  player.press("w")
  expect player.wait_for_scratch(:darkling) == 200 and not player.sees("scurrying!")
}

test "a landing brings no extra scratch, on the trails or after them" {
  var player = Player()
  player.game.night = hunt.hunt_for([beetle_at(:darkling, 2000 - 440, 1600)])
  player.wait(24)
  player.press("1 ")
  player.wait(20)
  expect player.sees("2.0 m to your right") and player.scratch_of(:darkling).age_ms == 1000
  player.wait(60)
  expect player.scratch_of(:darkling).age_ms == 4000
  player.press(" ")
  expect player.wait_for_scratch(:darkling) == 200 and player.sees("scurrying!")
}

test "with seed 3, a long leap at 12.3 s lands 3.4 m to the darkling's left" {
  var player = Player(3)
  player.wait(246)
  player.press("3 ")
  player.wait(36)
  expect player.sees("The darkling beetle was 3.4 m to your right.")
}

fn three_beetles() -> List<Beetle> {
  [beetle_at(:darkling, 0, 1500), beetle_at(:scarab, -2000, 0), beetle_at(:tiger, 2000, -1000)]
}

// Most ticks have no move, and few have a pounce, so that a night lasts.
fn random_move(edit rng: random.Rng) -> Move? {
  match rng.below(600) {
    0 => :pounce
    1..=60 => :step
    61..=120 => :turn(:right)
    else => none
  }
}

// Sums up where every beetle is in every tick of a night of random moves.
fn checksum_of_paths(level: Level) -> Int {
  var night = hunt.hunt_for(three_beetles(), level), rng = random.new(level.number), checksum = 0
  while night.phase is not :over {
    if random_move(edit rng) is some(move) { night.make(move) }
    night.tick()
    night.carry_on()
    for each in hunt.hidden_beetles(night) {
      checksum = (checksum * 31 + each.pose.place.x * 7600 + each.pose.place.y) % 1_000_000_007
    }
  }

  checksum
}

test "the same moves give the paths that they gave before a step could bring a scratch" {
  recorded: List<Int> = [177653741, 162575703, 485497860, 990582666, 311551946]
  expect Level.all.map(level => checksum_of_paths(level)) == recorded
}
