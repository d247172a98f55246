// The words around the sand: the time, the supper, the score, what just happened and how the night
// ended.
import extra/tui { Run }
import ./best { Best }
import ./fox
import ./hunt { Attempt, Hunt }
import ./level { Level }
import ./palette { on_night }
import ./sand { Pose }

const sky_columns = 18

// The moon crosses the sky as the night passes.
pub fn sky(night: Hunt) -> List<Run> {
  to_go = (night.ticks_to_dawn * sky_columns).ceil_div(hunt.night_ticks)
  [
    Run { text: " {night_number(night)}  ", style: on_night(palette.moonlight) },
    Run { text: " dusk {"·".repeat(sky_columns - to_go)}", style: on_night(palette.dusk) },
    Run { text: "☾", style: on_night(palette.moonlight) },
    Run { text: "{"·".repeat(to_go)} dawn ", style: on_night(palette.dusk) },
    Run { text: time_to_dawn(night), style: on_night(palette.moonlight) },
  ]
}

fn night_number(night: Hunt) -> Text { "Night {night.level.number} of {Level.all.size}" }

fn time_to_dawn(night: Hunt) -> Text {
  seconds = night.seconds_to_dawn()
  "{seconds / 60}:{(seconds % 60).zero_pad(2)}"
}

// There's a mark for each bite.
pub fn belly(night: Hunt) -> List<Run> {
  var runs: List<Run> = [Run { text: " supper ", style: on_night(palette.dusk) }]
  for kind in night.supper {
    look = palette.look(kind)
    runs.push(Run { text: look.glyph.repeat(kind.bites), style: on_night(look.color) })
  }

  room = "·".repeat(max(hunt.full_belly_bites - night.bites(), 0))
  count = "{night.bites()}/{hunt.full_belly_bites}"
  runs + [Run { text: "{room} {count}", style: on_night(palette.dusk) }]
}

// This goes in the sand's top border.
pub fn standing(night: Hunt) -> Text {
  if night.phase is :over { return "" }
  scoring = "Score {night.score}   Next catch ×{night.multiplier()}"
  left = night.misses_left() else return scoring
  "{scoring}   {left.with_noun("miss", "misses")} left"
}

// The lines of the card that ends a night.
pub fn ending(night: Hunt, best: Best) -> List<Text> {
  (title, remark) = outcome(night)
  beetles = night.supper.size.with_noun("beetle", "beetles")
  tally = "{night_number(night)}: {beetles} in {night.pounces.with_noun("pounce", "pounces")}"
  var lines: List<Text> = [title, remark, "", tally, "Score {night.score}   Best {best.points}"]
  if best.is_new { lines.push("A new best!") }
  if best.unsaved is not none { lines.push("Best not saved.") }
  if night.next_level()?.miss_limit is some(limit) {
    lines += ["", "The next night allows {limit} misses."]
  }

  lines
}

fn outcome(night: Hunt) -> (Text, Text) {
  if night.is_worn_out() { return ("Too tired to pounce.", appetite(night.bites())) }
  if not night.is_belly_full() { return ("The sun is up.", appetite(night.bites())) }
  title = if night.level is :fifth { "Five full bellies!" } else { "A full belly!" }
  (title, "You trot home with {time_to_dawn(night)} to spare.")
}

fn appetite(bites: Int) -> Text {
  if bites == 0 { return "You creep home with an empty belly." }
  if bites * 2 < hunt.full_belly_bites { return "That was only a snack." }
  "A light supper, but enough to sleep on."
}

pub fn message(night: Hunt) -> Text {
  match night.phase {
    :hunting => advice(night)
    :revealing(attempt) => verdict(attempt, night.fox.pose)
    :over => "The night is over."
  }
}

// Outside a reveal, the words depend on the beetles only through whether any has been heard.
pub proof fn hides_the_beetles(night: Hunt, other_night: Hunt, best: Best) {
  require hunt.are_alike_above_ground(night, other_night)
  require night.scratches().is_empty() == other_night.scratches().is_empty()
  claim message(night) == message(other_night) and ending(night, best) == ending(other_night, best)
  claim standing(night) == standing(other_night)
  claim identical(sky(night), sky(other_night))
  claim identical(belly(night), belly(other_night))
}

// This is drawn from the fox and its ears alone.
fn advice(night: Hunt) -> Text {
  if night.fox.flight is not none { return "In the air…" }
  if night.ripples.last() is some(ripple) {
    reach = ripple.footstep.reach
    if reach > fox.quiet_reach { return "A hurried step! It carries {meters(reach)}." }
    return "A soft step. It carries {meters(reach)}."
  }

  if not night.fox.is_frozen() { return "Keep still…" }
  if night.pounces == 0 and not night.scratches().is_empty() {
    return "Turn toward the ear that jumps first. Pounce when both reach the leap line."
  }

  "Frozen, and listening."
}

fn verdict(attempt: Attempt, landed: Pose) -> Text {
  kind = attempt.quarry.beetle.kind
  if attempt.is_catch {
    bites = kind.bites.with_noun("bite", "bites")
    return "Crunch! A {kind.name} beetle: {bites}, {attempt.points} points."
  }

  place = attempt.quarry.beetle.pose.place
  (ahead, right) = (landed.forward_offset(place), landed.right_offset(place))
  side = if ahead.abs() > right.abs() {
    if ahead > 0 { "ahead of you" } else { "behind you" }
  } else {
    if right > 0 { "to your right" } else { "to your left" }
  }

  "Only sand. The {kind.name} beetle was {meters(landed.place.distance(place))} {side}."
}

fn meters(length: sand.Distance) -> Text {
  tenths = (length + 50) / 100
  "{tenths / 10}.{tenths % 10} m"
}
