// A fox that goes by its ears alone, at a person's speed.
import ../beetle { Kind }
import ../fox { Leap }
import ../hearing { Reading }
import ../hunt { Hunt, Move, reveal_ticks }
import ../prey { Scratch }
import ./hunts { pass_ticks }

const key_ticks = 4

// A guess at a place, in millimeters from the fox.
data Guess { ahead: F64, right: F64 }

fn guess(distance: F64, degrees: F64) -> Guess {
  angle = degrees.to_radians()
  Guess { ahead: distance * angle.cos(), right: distance * angle.sin() }
}

fn distance_of(reading: Reading) -> F64 { 3000.0 * (100.0 / F64(reading.strength()) - 1.0).sqrt() }

fn source_of(reading: Reading) -> Guess {
  guess(distance_of(reading), F64(reading.right_lead_ms()) / 4.0)
}

fn press(edit hunt: Hunt, move: Move, ticks: Size = key_ticks) {
  pass_ticks(edit hunt, ticks)
  hunt.make(move)
}

fn turn(edit hunt: Hunt, turns: Int) {
  for _ in 0..turns.abs() {
    press(edit hunt, :turn(if turns < 0 { :left } else { :right }))
  }
}

// Waits for the next scratch of whichever beetle is loudest.
fn listen(edit hunt: Hunt) -> Scratch? {
  while hunt.phase is :hunting {
    hunt.tick()
    scratches = hunt.scratches()
    loudest = scratches.max_by(each => each.reading.strength()) else continue
    if loudest.age_ms == 0 and not loudest.is_scurry { return loudest }
  }

  none
}

// Takes the leap that lands nearest to where the beetle is expected, if that's near enough.
fn try_pounce(edit hunt: Hunt, kind: Kind, before: Guess, now: Guess, does_lead: Bool) {
  var best: (Leap, Int)? = none, least_miss = 250.0
  for leap in Leap.all {
    for turns in -4..=4 {
      ticks = if does_lead { leap.ticks + key_ticks * (turns.abs() + 2) } else { 0 }
      scratches = F64(ticks) / F64(kind.scratch_ticks)
      landing = guess(F64(leap.length), F64(15 * turns))
      short = now.ahead + (now.ahead - before.ahead) * scratches - landing.ahead
      wide = now.right + (now.right - before.right) * scratches - landing.right
      if short.hypot(wide) < least_miss { (best, least_miss) = ((leap, turns), short.hypot(wide)) }
    }
  }

  (leap, turns) = best else return
  turn(edit hunt, turns)
  press(edit hunt, :choose(leap))
  press(edit hunt, :pounce)
  pass_ticks(edit hunt, leap.ticks + reveal_ticks)
  hunt.carry_on()
}

pub fn play(seed: u64, does_lead: Bool, until_catches: Size? = none) -> Hunt {
  var hunt = Hunt(seed)
  while until_catches != hunt.supper.size and listen(edit hunt) is some(scratch) {
    reading = scratch.reading
    turns = reading.right_lead_ms() / 60
    if turns.abs() >= 2 {
      turn(edit hunt, turns)
    } else if distance_of(reading) > 3000.0 {
      turn(edit hunt, turns)
      for _ in 0..4 { press(edit hunt, :step, fox.quiet_step_ticks) }
    } else if scratch.history.last() is some(before) {
      try_pounce(edit hunt, scratch.kind, source_of(before), source_of(reading), does_lead)
    }
  }

  hunt
}
