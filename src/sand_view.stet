// Draws the sand, with the fox, its aim and its footsteps, and after a pounce the hidden trails.
import extra/tui { Color }
import ./fox { Flight, Fox }
import ./hunt { Attempt, Hunt, Ripple, Stop, are_alike_above_ground, paw_radius, reveal_ticks }
import ./labels { Grid, Label, Shape }
import ./palette
import ./plot { Plot }
import ./prey { Prey }
import ./sand { Place }

const fox_sprite = `\▼/`

// A ripple spreads for this long, and then rests at the footstep's true reach.
const spread_ticks = 4

// A stop's number has to fit in one cell, so any stops before the latest nine have a plain mark.
const numbered_stops = 9

// Where the stops' numbers go, the same numbers on the quarry's trail, the plain marks and the
// star.
data Layout { numbers: List<Label>, on_trail: List<Label>, plain: List<Label>, star: Label? = none }

pub fn draw(edit picture: Plot, hunt: Hunt) {
  draw_ripples(edit picture, hunt.ripples)
  if hunt.phase is :revealing(attempt) {
    draw_attempt(edit picture, attempt, hunt.stops, hunt.fox.pose.place)
  } else {
    draw_stops(edit picture, lay_out(picture, hunt.stops, on_trail: [], fixed: []))
    draw_aim(edit picture, hunt.fox)
    draw_fox(edit picture, hunt.fox)
  }
}

// Outside a reveal, no dot, mark or color on the sand depends on the beetles.
pub fn hides_the_beetles(blank: Plot, hunt: Hunt, other_hunt: Hunt) -> ProofOnly<Bool> {
  claim result

  var picture = copy blank, other_picture = copy blank
  draw(edit picture, hunt)
  draw(edit other_picture, other_hunt)
  proof_only(if are_alike_above_ground(hunt, other_hunt) { identical(picture, other_picture) })
}

// Later marks cover earlier ones, so these go from the least important to the most.
fn draw_attempt(edit picture: Plot, attempt: Attempt, stops: [Stop], landing: Place) {
  draw_paws(edit picture, landing)
  for other in attempt.others {
    draw_trail(edit picture, other, attempt.age, palette.look(other.beetle.kind).faint_color)
  }

  quarry = attempt.quarry
  color = palette.look(quarry.beetle.kind).color
  draw_trail(edit picture, quarry, attempt.age, color)

  numbered = stops.last_items(numbered_stops)
  layout = lay_out_attempt(picture, attempt, stops, landing)
  draw_stops(edit picture, layout)
  for i, label in layout.on_trail {
    if numbered[i].tick < shown_tracks(quarry, attempt.age) {
      picture.put(label.column, label.row, "{i + 1}", color)
    }
  }

  if quarry.star_tick is some(tick) and tick < shown_tracks(quarry, attempt.age) {
    label = layout.star else panic("every star is given a room")
    picture.put(label.column, label.row, "*", color)
  }

  picture.mark(landing, fox_sprite, palette.fur)
  for other in attempt.others {
    draw_beetle(edit picture, other, attempt.age, palette.look(other.beetle.kind).faint_color)
  }

  draw_beetle(edit picture, quarry, attempt.age, color)
}

// The labels avoid where the beetles end up, so that they keep still while the trails are replayed.
fn lay_out_attempt(picture: Plot, attempt: Attempt, stops: [Stop], landing: Place) -> Layout {
  // Every star gets a cell, which no number, stop or beetle is in.
  claim (result.star is none) == (attempt.quarry.star_tick is none)
  claim if result.star is some(star) {
    every label in result.numbers + result.on_trail + result.plain {
      labels.are_distinct(star, label)
    }
  }

  claim if result.star is some(star) {
    every each in attempt.others + [attempt.quarry] {
      labels.are_distinct(star, label_at(picture, each.beetle.pose.place, :symbol))
    }
  }

  var fixed = attempt.others.map(other => label_at(picture, other.beetle.pose.place, :symbol))
  fixed.push(label_at(picture, attempt.quarry.beetle.pose.place, :symbol))
  fixed.push(label_at(picture, landing, :wide))
  heard_at = stops.last_items(numbered_stops).map(stop => attempt.quarry.trail[stop.tick].place)
  layout = lay_out(picture, stops, heard_at.map(place => label_at(picture, place, :digit)), fixed)

  // The star is arranged by itself, since the others would leave room for it if it were among them.
  star_tick = attempt.quarry.star_tick else return layout
  wanted = label_at(picture, attempt.quarry.trail[star_tick].place, :symbol)
  taken = fixed + layout.numbers + layout.on_trail + layout.plain + layout.brackets()
  Layout { ..layout, star: grid_of(picture).arrange([wanted], taken)[0] }
}

fn lay_out(picture: Plot, stops: [Stop], on_trail: [Label], fixed: [Label]) -> Layout {
  numbers = stops.last_items(numbered_stops).map(stop => label_at(picture, stop.place, :wide))
  var plain = List<Label>()
  for stop in stops[..stops.size - numbers.size] {
    plain.push_unique(label_at(picture, stop.place, :symbol))
  }

  placed = grid_of(picture).arrange(numbers + on_trail + plain, fixed)
  first_plain = numbers.size + on_trail.size
  Layout {
    numbers: placed[..numbers.size],
    on_trail: placed[numbers.size..first_plain],
    plain: placed[first_plain..],
  }
}

fn grid_of(picture: Plot) -> Grid { Grid { columns: picture.columns, rows: picture.rows } }

fn label_at(picture: Plot, place: Place, shape: Shape) -> Label {
  (column, row) = picture.cell_of(place)
  Label { column, row, shape }
}

// Where the plain marks have brackets. Any around a number on the trail would make it look like a
// stop's.
fn Layout.brackets(self) -> List<Label> {
  digits = @numbers + @on_trail
  @plain.map(label => Label { ..label, shape: :wide }).filter(label => label.is_clear_of(digits))
}

fn draw_stops(edit picture: Plot, layout: Layout) {
  for label in layout.brackets() {
    picture.put(label.column, label.row, "( )", palette.moonlight)
  }

  // These go after all the brackets, so that none covers a stop that's one step away.
  for label in layout.plain { picture.put(label.column, label.row, "·", palette.moonlight) }
  for i, label in layout.numbers {
    picture.put(label.column, label.row, "({i + 1})", palette.moonlight)
  }
}

// The reveal replays each trail from its start.
fn shown_tracks(revealed: Prey, age: Size) -> Int {
  revealed.trail.size * min(age, reveal_ticks) / reveal_ticks
}

fn draw_trail(edit picture: Plot, revealed: Prey, age: Size, color: Color) {
  for tick, track in revealed.trail[..shown_tracks(revealed, age)] {
    if not track.is_bolting {
      picture.dot(track.place, color)
    } else if tick % 3 == 0 {
      picture.dot(track.place, palette.alarm)
    }
  }
}

fn draw_beetle(edit picture: Plot, revealed: Prey, age: Size, color: Color) {
  if revealed.trail[..shown_tracks(revealed, age)].last() is some(track) {
    picture.mark(track.place, palette.look(revealed.beetle.kind).glyph, color)
  }
}

fn draw_ripples(edit picture: Plot, ripples: [Ripple]) {
  for ripple in ripples {
    reach = ripple.footstep.reach
    radius = reach * min(ripple.age + 1, spread_ticks) / spread_ticks
    color = if reach > fox.quiet_reach { palette.alarm } else { palette.dry_grass }
    picture.ring(ripple.footstep.place, radius, 140 + 15 * ripple.age, color)
  }
}

fn draw_aim(edit picture: Plot, hunter: Fox) {
  landing = hunter.landing_place()
  if hunter.flight is none {
    for length in 400..(hunter.pose.place.distance(landing) - paw_radius) by 200 {
      if hunter.pose.ahead(length) is some(place) { picture.dot(place, palette.dry_grass) }
    }
  }

  draw_paws(edit picture, landing)
}

fn draw_paws(edit picture: Plot, landing: Place) {
  picture.ring(landing, paw_radius, 110, palette.fur)
}

fn draw_fox(edit picture: Plot, hunter: Fox) {
  flight = hunter.flight else return picture.mark(hunter.pose.place, fox_sprite, palette.fur)
  for tick in 0..flight.ticks_flown { picture.dot(on_arc(flight, tick), palette.moonlight) }
  picture.mark(hunter.pose.place, "▂▂▂", palette.night)
  picture.mark(on_arc(flight, flight.ticks_flown), fox_sprite, palette.fur)
}

// Height is drawn as distance up the screen, as far as there's room for it.
fn on_arc(flight: Flight, tick: Size) -> Place {
  below = flight.place_after(tick)
  height = 4 * tick * (flight.ticks - tick)
  Place { ..below, y: max(below.y - height, 0) }
}
