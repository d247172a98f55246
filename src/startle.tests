// What a footstep does to a beetle's scratching, and what it leaves alone.
import random
import ./beetle { Beetle, Kind }
import ./fox { Footstep, Side }
import ./hunt { Hunt, Move, beetle_at, hidden_beetles, hunt_for, reveal_ticks }
import ./night { Night }
import ./prey { Scratch }
import ./sand { Place }
import ./testing/hunts { pass_ticks }
import ./testing/player { Player }
import ./testing/screen { cell_of }

fn Player.scratch_of(self, kind: Kind) -> Scratch {
  @game.hunt.scratches().first_where(each => each.kind == kind) else panic("it hasn't been heard")
}

// Returns how many milliseconds that took.
fn Player.wait_for_scratch(edit self, kind: Kind) -> Int {
  for ms in 50..=2000 by 50 {
    @wait(1)
    if @scratch_of(kind).age_ms == 0 { return ms }
  }

  panic("the {kind.name} has gone quiet")
}

// A calm darkling made its third scratch 1 s ago, and is now this far from the fox.
fn with_darkling_at(right: Int, ahead: Int) -> Player {
  var player = Player()
  player.game.hunt = hunt_for([beetle_at(:darkling, right - 920, ahead)])
  player.wait(92)
  expect player.scratch_of(:darkling).age_ms == 1000
  player
}

fn Player.strengths(self, kind: Kind) -> (Int, Int) {
  reading = @scratch_of(kind).reading
  (reading.left.strength, reading.right.strength)
}

test "a darkling scratches as a step scares it, and keeps time from then" {
  var player = with_darkling_at(0, 1300)
  player.press("w")
  expect player.bars()[0] == (0, 0)
  expect player.wait_for_scratch(:darkling) == 50 and player.bars(each(Side.all))[0] == (57, 57)
  expect player.strengths(:darkling) == (88, 88) and player.sees("scurrying!")
  expect player.wait_for_scratch(:darkling) == 1200
  expect player.strengths(:darkling) == (59, 59) and player.sees("scurrying!")
  expect player.wait_for_scratch(:darkling) == 1200
  expect player.strengths(:darkling) == (50, 50) and player.sees("away")
}

test "a hurried step startles each calm beetle that it reaches, and no other" {
  // The scarab comes in three ticks older, so that it and the darkling scratch together.
  var scarab = beetle_at(:scarab, 3000 - 734, 600 + 72)
  for _ in 0..3 { scarab.tick(extra_pace: 0) }
  var player = Player()
  player.game.hunt =
    hunt_for([beetle_at(:darkling, -2000 - 440, 600), scarab, beetle_at(:tiger, 3000 - 968, -3400)])
  player.wait(41)
  player.press("w")
  player.wait(3)
  player.press("w")
  paws = player.game.hunt.fox.pose.place
  distances = hidden_beetles(player.game.hunt).map(each => each.pose.place.distance(paws))
  expect distances == [2000, 3000, 5000] and player.sees("It carries 4.6 m.")
  expect Kind.all.map(kind => player.scratch_of(kind).age_ms) == [1000, 1000, 100]

  player.wait(1)
  expect player.strengths(:darkling) == (67, 26) and player.strengths(:scarab) == (19, 49)
  player.wait(7)
  expect player.bars()[..2] == [(43, 0), (0, 32)]
  player.wait(1)
  expect player.bars()[..2] == [(43, 17), (13, 32)]

  // It's now 0.4 s since the startled scratches, and 0.55 s since the tiger's.
  expect player.wait_for_scratch(:tiger) == 1050 - 550
  expect player.wait_for_scratch(:darkling) == 1200 - 900
  expect player.wait_for_scratch(:scarab) == 1350 - 1200
}

test "a second step starts the bolt over, with no scratch and no change of rhythm" {
  var player = with_darkling_at(0, 1300)
  player.press("w")
  player.wait(4)
  player.press("w")
  expect hidden_beetles(player.game.hunt)[0].bolt_ticks_left == 30
  expect player.wait_for_scratch(:darkling) == 1200 - 150
}

test "a startled scratch makes a stop, and has the star beside its number" {
  var player = with_darkling_at(0, 1300)
  player.press("w")
  player.wait(20)
  player.press("1 ")
  player.wait(20 + reveal_ticks)

  // The second stop was 3.5 m from the top, and the darkling scratched at 2.44 m.
  (column, stop_row) = cell_of(Place { x: 5000, y: 3500 })
  (_, heard_row) = cell_of(Place { x: 5000, y: 2440 })
  rows = player.sand_text().lines().map(line => line.char_list())
  expect rows[stop_row][column - 1..=column + 1] == ['(', '2', ')']
    and rows[heard_row][column] == '2'
  expect rows[heard_row][column - 1..=column + 1].has('*') and player.sand_text().count("*") == 1
}

test "a fox that leaps in the same instant as its step hears the startled scratch in the air" {
  var player = with_darkling_at(0, 1300)
  player.press("w ")
  expect player.wait_for_scratch(:darkling) == 50 and player.sees_all(["scurrying!", "In the air"])
  player.wait(27)
  expect player.game.hunt.phase is :revealing(attempt) and attempt.quarry.star_tick == 71
}

test "a darkling that a step doesn't reach keeps its own time" {
  var player = with_darkling_at(0, 1800)
  player.press("w")
  expect player.wait_for_scratch(:darkling) == 200 and not player.sees("scurrying!")
}

test "a landing brings no extra scratch, on the trails or after them" {
  var player = Player()
  player.game.hunt = hunt_for([beetle_at(:darkling, 2000 - 440, 1600)])
  player.wait(24)
  player.press("1 ")
  player.wait(20)
  expect player.sees("2.0 m to your right") and player.scratch_of(:darkling).age_ms == 1000
  player.wait(60)
  expect player.scratch_of(:darkling).age_ms == 4000
  player.press(" ")
  expect player.wait_for_scratch(:darkling) == 200 and player.sees("scurrying!")
}

test "with seed 3, a long leap at 12.3 s lands 3.4 m to the darkling's left" {
  var player = Player(3)
  player.wait(246)
  player.press("3 ")
  player.wait(36)
  expect player.sees("The darkling beetle was 3.4 m to your right.")
}

fn beetles_around_the_fox() -> List<Beetle> {
  [beetle_at(:darkling, 0, 1500), beetle_at(:scarab, -2000, 0), beetle_at(:tiger, 2000, -1000)]
}

// Most ticks have no move, and few have a pounce, so that a hunt lasts.
fn random_move(edit rng: random.Rng) -> Move? {
  match rng.below(600) {
    0 => :pounce
    1..=60 => :step
    61..=120 => :turn(:right)
    else => none
  }
}

// Sums up where every beetle is in every tick of a hunt of random moves.
fn checksum_of_paths(night: Night) -> Int {
  var hunt = hunt_for(beetles_around_the_fox(), night)
  var rng = random.new(night.number)
  var checksum = 0
  while hunt.phase is not :over {
    if random_move(edit rng) is some(move) { hunt.make(move) }
    hunt.tick()
    hunt.carry_on()
    for each in hidden_beetles(hunt) {
      checksum = (checksum * 31 + each.pose.place.x * 7600 + each.pose.place.y) % 1_000_000_007
    }
  }

  checksum
}

test "the same moves send the beetles along their recorded paths, on every night" {
  recorded: List<Int> = [177653741, 162575703, 485497860, 990582666, 311551946]
  expect Night.all.map(night => checksum_of_paths(night)) == recorded
}

// A plain model of one beetle's timing, with its own numbers. A beetle scratches at its kind's
// rhythm. A footstep scares it for 1.5 s, and if that's a step and it was calm, it scratches 50 ms
// later and keeps time from then.
data Timing { rhythm_ms: Int, next_scratch_ms: Int, calm_from_ms: Int = 0 }

fn timing_from(kind: Kind, now_ms: Int) -> Timing {
  rhythm_ms = match kind {
    :darkling => 1200
    :scarab => 1350
    :tiger => 1050
  }

  Timing { rhythm_ms, next_scratch_ms: now_ms + rhythm_ms }
}

// The beetles within reach of a footstep that has been made since the sounds last aged.
fn just_reached(hunt: Hunt) -> List<Kind> {
  ripple = hunt.ripples.last_where(each => each.age == 0) else return []
  Footstep { place, reach, .. } = ripple.footstep
  hidden_beetles(hunt)
    .filter(each => place.is_within(reach, each.pose.place))
    .map(each => each.kind)
}

test "through whole nights of random moves, each beetle is heard just when the model says" {
  var startles = 0
  for seed in 0..40 {
    var hunt = hunt_for(beetles_around_the_fox(), Night.all[seed % 5]), rng = random.new(seed)
    var timings = Kind.all.map(kind => timing_from(kind, 0)), now_ms = 0

    // The model doesn't know of the beetles that a catch brings.
    while hunt.phase is :hunting and hunt.supper.is_empty() {
      if random_move(edit rng) is some(move) { hunt.make(move) }
      for kind in just_reached(hunt) {
        edit timing = timings[Int(kind)]
        if now_ms >= timing.calm_from_ms {
          timing.next_scratch_ms = now_ms + 50
          startles += 1
        }

        timing.calm_from_ms = now_ms + 1500
      }

      hunt.tick()
      now_ms += 50
      due = Kind.all.filter(kind => timings[Int(kind)].next_scratch_ms == now_ms)
      expect hunt.scratches().filter(each => each.age_ms == 0).map(each => each.kind) == due
      for kind in due {
        timings[Int(kind)].next_scratch_ms += timings[Int(kind)].rhythm_ms
      }

      for kind in just_reached(hunt) { timings[Int(kind)].calm_from_ms = now_ms + 1500 }
      while hunt.phase is :revealing(_) {
        hunt.tick()
        hunt.carry_on()
      }
    }
  }

  expect startles > 1000
}

// One half of the darkling's bar in each ear, in each tick of the next second.
fn Player.watch_bars(edit self, hunt: Hunt, half: Side) -> List<(Int, Int)> {
  @game.hunt = hunt
  List.filled_by(20, _ => {
    @wait(1)
    @bars(half)[0]
  })
}

test "a startled scratch and the previous one both pulse in full, however close they come" {
  (right, ahead) = each((0, 1300), (1000, 300), (-700, 900))
  delay = each(0..24)
  var player = Player()
  var hunt = hunt_for([beetle_at(:darkling, right - 10 * (24 + delay), ahead)])
  pass_ticks(edit hunt, 24 + delay)

  // The previous scratch is alone if the fox keeps still, and the startled one if that's forgotten.
  previous_alone = player.watch_bars(hunt, :left)
  var forgotten = hunt_for(hidden_beetles(hunt))
  forgotten.make(:step)
  startled_alone = player.watch_bars(forgotten, :right)
  expect startled_alone[0] != (0, 0)

  end_ms = 600 + hunt.scratches()[0].reading.right_lead_ms().abs()
  shared = max(end_ms.ceil_div(50) - delay - 1, 0)
  hunt.make(:step)
  expect player.watch_bars(hunt, :left) == previous_alone[..shared] + startled_alone[shared..]
  expect player.watch_bars(hunt, :right) == startled_alone
}
