// What a hunt promises about the score, the misses and the start of a night.
part of hunt

spec fn worth(kind: Kind, leap: Leap, earlier_in_row: Int) -> Int {
  single = match leap {
    :short => 10 * kind.bites
    :middle => 15 * kind.bites
    :long => 20 * kind.bites
  }

  if earlier_in_row == 0 { single } else if earlier_in_row == 1 { 2 * single } else { 3 * single }
}

spec fn spare_seconds(hunt: Hunt) -> Int {
  if hunt.bites() >= 8 { (hunt.ticks_to_dawn * ticks.ms + 999) / 1000 } else { 0 }
}

// Six misses wear the fox out on the second night, and one fewer on each night after that.
spec fn is_too_many(misses: Int, level: Level) -> Bool {
  level.number >= 2 and misses >= 8 - level.number
}

spec fn is_fresh_night(hunt: Hunt) -> Bool {
  is_fresh_attempt(hunt)
    and hunt.ticks_to_dawn == night_ticks
    and hunt.supper.is_empty()
    and hunt.pounces == 0
    and hunt.catches_in_a_row == 0
}
