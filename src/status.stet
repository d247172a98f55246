// The words around the sand: the time, the supper, the score, what just happened and how the hunt
// ended.
import extra/tui { Run }
import ./best { Best }
import ./fox
import ./hunt { Attempt, Hunt, are_alike_above_ground, full_belly_bites, night_ticks }
import ./night { Night }
import ./palette { on_night }
import ./sand { Pose }

const sky_columns = 18

// The moon crosses the sky as the night passes.
pub fn sky(hunt: Hunt) -> List<Run> {
  to_go = (hunt.ticks_to_dawn * sky_columns).ceil_div(night_ticks)
  [
    Run { text: " {night_number(hunt)}  ", style: on_night(palette.moonlight) },
    Run { text: " dusk {"·".repeat(sky_columns - to_go)}", style: on_night(palette.dusk) },
    Run { text: "☾", style: on_night(palette.moonlight) },
    Run { text: "{"·".repeat(to_go)} dawn ", style: on_night(palette.dusk) },
    Run { text: time_to_dawn(hunt), style: on_night(palette.moonlight) },
  ]
}

fn night_number(hunt: Hunt) -> Text { "Night {hunt.night.number} of {Night.all.size}" }

fn time_to_dawn(hunt: Hunt) -> Text {
  seconds = hunt.seconds_to_dawn()
  "{seconds / 60}:{(seconds % 60).zero_pad(2)}"
}

// There's a mark for each bite.
pub fn belly(hunt: Hunt) -> List<Run> {
  var runs: List<Run> = [Run { text: " supper ", style: on_night(palette.dusk) }]
  for kind in hunt.supper {
    look = palette.look(kind)
    runs.push(Run { text: look.glyph.repeat(kind.bites), style: on_night(look.color) })
  }

  room = "·".repeat(max(full_belly_bites - hunt.bites(), 0))
  count = "{hunt.bites()}/{full_belly_bites}"
  runs + [Run { text: "{room} {count}", style: on_night(palette.dusk) }]
}

// This goes in the sand's top border.
pub fn standing(hunt: Hunt) -> Text {
  if hunt.phase is :over { return "" }
  scoring = "Score {hunt.score}   Next catch ×{hunt.multiplier()}"
  left = hunt.misses_left() else return scoring
  "{scoring}   {left.with_noun("miss", "misses")} left"
}

// The lines of the card that ends a hunt.
pub fn ending(hunt: Hunt, best: Best) -> List<Text> {
  (title, remark) = outcome(hunt)
  beetles = hunt.supper.size.with_noun("beetle", "beetles")
  tally = "{night_number(hunt)}: {beetles} in {hunt.pounces.with_noun("pounce", "pounces")}"
  var lines: List<Text> = [title, remark, "", tally, "Score {hunt.score}   Best {best.points}"]
  if best.is_new { lines.push("A new best!") }
  if best.unsaved is not none { lines.push("Best not saved.") }
  if hunt.next_night()?.miss_limit is some(limit) {
    lines += ["", "The next night allows {limit} misses."]
  }

  lines
}

fn outcome(hunt: Hunt) -> (Text, Text) {
  if hunt.is_worn_out() { return ("Too tired to pounce.", appetite(hunt.bites())) }
  if not hunt.is_belly_full() { return ("The sun is up.", appetite(hunt.bites())) }
  title = if hunt.night is :fifth { "Five full bellies!" } else { "A full belly!" }
  (title, "You trot home with {time_to_dawn(hunt)} to spare.")
}

fn appetite(bites: Int) -> Text {
  if bites == 0 { return "You creep home with an empty belly." }
  if bites * 2 < full_belly_bites { return "That was only a snack." }
  "A light supper, but enough to sleep on."
}

pub fn message(hunt: Hunt) -> Text {
  match hunt.phase {
    :hunting => advice(hunt)
    :revealing(attempt) => verdict(attempt, hunt.fox.pose)
    :over => "The night is over."
  }
}

// Outside a reveal, the words depend on the beetles only through whether any has been heard.
pub proof fn hides_the_beetles(hunt: Hunt, other_hunt: Hunt, best: Best) {
  require are_alike_above_ground(hunt, other_hunt)
  require hunt.scratches().is_empty() == other_hunt.scratches().is_empty()
  claim message(hunt) == message(other_hunt) and ending(hunt, best) == ending(other_hunt, best)
  claim standing(hunt) == standing(other_hunt)
  claim identical(sky(hunt), sky(other_hunt))
  claim identical(belly(hunt), belly(other_hunt))
}

// This is drawn from the fox and its ears alone.
fn advice(hunt: Hunt) -> Text {
  if hunt.fox.flight is not none { return "In the air…" }
  if hunt.ripples.last() is some(ripple) {
    reach = ripple.footstep.reach
    if reach > fox.quiet_reach { return "A hurried step! It carries {meters(reach)}." }
    return "A soft step. It carries {meters(reach)}."
  }

  if not hunt.fox.is_still() { return "Keep still…" }
  if hunt.pounces == 0 and not hunt.scratches().is_empty() {
    return "Turn toward the ear that jumps first. Pounce when both reach the leap line."
  }

  "Frozen, and listening."
}

fn verdict(attempt: Attempt, landed: Pose) -> Text {
  kind = attempt.quarry.beetle.kind
  if attempt.is_catch {
    bites = kind.bites.with_noun("bite", "bites")
    return "Crunch! A {kind.name} beetle: {bites}, {attempt.points} points."
  }

  place = attempt.quarry.beetle.pose.place
  (ahead, right) = (landed.forward_offset(place), landed.right_offset(place))
  side = if ahead.abs() > right.abs() {
    if ahead > 0 { "ahead of you" } else { "behind you" }
  } else {
    if right > 0 { "to your right" } else { "to your left" }
  }

  "Only sand. The {kind.name} beetle was {meters(landed.place.distance(place))} {side}."
}

fn meters(length: sand.Distance) -> Text {
  tenths = (length + 50) / 100
  "{tenths / 10}.{tenths % 10} m"
}
