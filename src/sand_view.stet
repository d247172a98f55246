// Draws the sand, with the fox, its aim and its footsteps.
import ./fox { Flight, Fox }
import ./hunt { Hunt, Ripple }
import ./palette
import ./plot { Plot }
import ./sand { Place }

const fox_sprite = `\▼/`

// A ripple spreads for this long, and then rests at the footstep's true reach.
const spread_ticks = 4

pub fn draw(edit picture: Plot, night: Hunt) {
  for ripple in night.ripples { draw_ripple(edit picture, ripple) }
  draw_aim(edit picture, night.fox)
  draw_fox(edit picture, night.fox)
}

fn draw_ripple(edit picture: Plot, ripple: Ripple) {
  reach = ripple.footstep.reach
  radius = reach * min(ripple.age + 1, spread_ticks) / spread_ticks
  color = if reach > fox.quiet_reach { palette.alarm } else { palette.dry_grass }
  picture.ring(ripple.footstep.place, radius, 140 + 15 * ripple.age, color)
}

fn draw_aim(edit picture: Plot, hunter: Fox) {
  landing = hunter.landing_place()
  if hunter.flight is none {
    for length in 400..(hunter.pose.place.distance(landing) - hunt.paw_radius) by 200 {
      if hunter.pose.ahead(length) is some(place) { picture.dot(place, palette.dry_grass) }
    }
  }

  picture.ring(landing, hunt.paw_radius, 90, palette.fur)
}

fn draw_fox(edit picture: Plot, hunter: Fox) {
  flight = hunter.flight else return picture.mark(hunter.pose.place, fox_sprite, palette.fur)
  for tick in 0..flight.ticks_flown { picture.dot(on_arc(flight, tick), palette.moonlight) }
  picture.mark(hunter.pose.place, "▂▂▂", palette.night)
  picture.mark(on_arc(flight, flight.ticks_flown), fox_sprite, palette.fur)
}

// Height is drawn as distance up the screen, as far as there's room for it.
fn on_arc(flight: Flight, tick: Size) -> Place {
  below = flight.place_after(tick)
  height = 4 * tick * (flight.ticks - tick)
  Place { ..below, y: max(below.y - height, 0) }
}
