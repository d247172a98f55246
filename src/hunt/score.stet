// What a hunt promises about the score and the misses, and how it starts.
part of hunt

spec fn tick_keeps_score_rules(before: Hunt, after: Hunt) -> Bool {
  every_landing_is_counted(before, after)
    and after.fox.leap == before.fox.leap
    and a_catch_earns_its_worth(before, after)
    and only_eating_scores(before, after)
}

// So the landings that aren't in the supper are the misses.
spec fn every_landing_is_counted(before: Hunt, after: Hunt) -> Bool {
  after.pounces == before.pounces + if has_landed(before, after) { 1 } else { 0 }
}

// A catch earns its worth and any seconds to spare, a miss ends the row, and nothing else scores.
spec fn a_catch_earns_its_worth(before: Hunt, after: Hunt) -> Bool {
  if not has_landed(before, after) {
    after.score == before.score and after.catches_in_a_row == before.catches_in_a_row
  } else if after.phase is :revealing(shown) and shown.is_catch {
    shown.points == worth(shown.quarry.beetle.kind, after.fox.leap, before.catches_in_a_row)
      and after.score == before.score + shown.points + spare_seconds(after)
      and after.catches_in_a_row == before.catches_in_a_row + 1
  } else {
    after.score == before.score and after.catches_in_a_row == 0
  }
}

// No points are ever taken away, and there are none to be had without eating.
spec fn only_eating_scores(before: Hunt, after: Hunt) -> Bool {
  after.score >= before.score
    and (after.score > before.score) == (after.supper.size > before.supper.size)
}

spec fn worth(kind: Kind, leap: Leap, row_so_far: Int) -> Int {
  single = match leap {
    :short => 10 * kind.bites
    :middle => 15 * kind.bites
    :long => 20 * kind.bites
  }

  if row_so_far == 0 { single } else if row_so_far == 1 { 2 * single } else { 3 * single }
}

spec fn spare_seconds(hunt: Hunt) -> Int {
  if hunt.bites() >= 8 { (hunt.ticks_to_dawn * ticks.ms + 999) / 1000 } else { 0 }
}

// Six misses wear the fox out on the second night, and one fewer on each night after that.
spec fn is_too_many(misses: Int, night: Night) -> Bool {
  night.number >= 2 and misses >= 8 - night.number
}

spec fn is_fresh_hunt(hunt: Hunt) -> Bool {
  is_fresh_attempt(hunt)
    and hunt.ticks_to_dawn == night_ticks
    and hunt.supper.is_empty()
    and hunt.pounces == 0
    and hunt.catches_in_a_row == 0
}
