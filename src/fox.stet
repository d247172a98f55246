// The fox: turning, creeping and leaping, and the noise that its feet make.
import ./sand { Distance, Place, Pose }

const step_length = 300

// A held key can't take steps faster than this.
const min_step_ticks = 3

// A step is quiet after this long a rest, and carries farther for each tick that it's hurried.
pub const quiet_step_ticks = 10
pub const quiet_reach = 1400
const reach_per_hurried_tick = 450

// This is farther than the longest leap, so a near miss never leaves an easy second try.
pub const landing_reach = 3000

// This is longer than the rest between two quiet steps, so a creeping fox is never still.
pub const still_ticks = 16

pub table Leap | length: Distance | ticks: Size | points_per_bite: Size {
  short        | 1600             | 20          | 10
  middle       | 2200             | 28          | 15
  long         | 2800             | 36          | 20
}

pub table Side | turns: Int {
  left         | -1
  right        | 1
}

// Whatever is within `reach` of `place` hears it.
pub data Footstep { place: Place, reach: Distance, is_landing: Bool = false }

pub data Flight { from: Place, to: Place, ticks: Size, ticks_flown: Size = 0 }
  where ticks_flown < ticks

// Returns the place that's below the fox after this many ticks in the air.
pub fn Flight.place_after(self, ticks: Size) -> Place {
  require ticks <= @ticks

  Place {
    x: @from.x + (@to.x - @from.x) * ticks / @ticks,
    y: @from.y + (@to.y - @from.y) * ticks / @ticks,
  }
}

pub type Fox {
  pub readonly pose: Pose,
  pub readonly leap: Leap = :middle,
  pub readonly flight: Flight? = none,
  ticks_at_rest: Size = still_ticks,
}

pub fn Fox.new(pose: Pose) -> Fox { Fox { pose } }

// The screen calls this "Frozen", but in the code only the terminal freezes.
pub fn Fox.is_still(self) -> Bool { @flight is none and @ticks_at_rest >= still_ticks }

pub fn Fox.settle(edit self) { @ticks_at_rest = still_ticks }

pub fn Fox.turn(edit self, side: Side) {
  claim if old @flight is not none { self == old self }

  if @flight is none { @pose.heading = sand.turned(@pose.heading, side.turns) }
}

pub fn Fox.choose_leap(edit self, leap: Leap) {
  claim if old @flight is not none { self == old self }

  if @flight is none { @leap = leap }
}

// Returns none if the fox can't take a step yet, or faces the edge of the sand.
pub fn Fox.step(edit self) -> Footstep? {
  claim if old @flight is not none { result is none }
  claim if result is some(footstep) { footstep.place == @pose.place } else { self == old self }

  // Every step can be heard, none fills the sand, and a rested one carries less far than any leap.
  claim if result is some(footstep) { 1000 <= footstep.reach <= 5000 }
  claim every leap: Leap {
    if old @ticks_at_rest >= 10 and result is some(footstep) { footstep.reach < leap.length }
  }

  // A still fox's step is soft, and only the edge can stop it.
  claim if (old self).is_still() {
    if result is some(footstep) { footstep.reach == 1400 } else { @pose.ahead(300) is none }
  }

  if @flight is not none or @ticks_at_rest < min_step_ticks { return none }
  @pose.place = try @pose.ahead(step_length)
  hurried_ticks = max(quiet_step_ticks - @ticks_at_rest, 0)
  @ticks_at_rest = 0
  Footstep { place: @pose.place, reach: quiet_reach + hurried_ticks * reach_per_hurried_tick }
}

// Where the fox will land, or would if it leapt now. A leap stops short at the edge of the sand.
pub fn Fox.landing_place(self) -> Place {
  if @flight is some(flight) { return flight.to }
  for shortfall in 0..@leap.length by 10 {
    if @pose.ahead(@leap.length - shortfall) is some(place) { return place }
  }

  @pose.place
}

pub fn Fox.pounce(edit self) {
  claim if old @flight is not none { self == old self }

  // A fox on the ground always takes off, for the place that it was aiming at.
  claim @flight is some(flight) and flight.to == (old self).landing_place()

  if @flight is none {
    @flight = Flight { from: @pose.place, to: @landing_place(), ticks: @leap.ticks }
  }
}

// Returns the thump of the landing, if the fox lands in this tick.
pub fn Fox.tick(edit self) -> Footstep? {
  // A leap ends where it was aimed.
  claim if old @flight is some(flight) {
    if result is some(thump) {
      thump.place == flight.to and @pose.place == flight.to and @flight is none
    } else {
      @flight is some(later) and later.to == flight.to
    }
  } else {
    result is none and @pose == old @pose
  }

  // It can't hang in the air.
  claim if old @flight is some(flight) and @flight is some(later) {
    later.ticks == flight.ticks and later.ticks_flown == flight.ticks_flown + 1
  }

  flight = @flight else {
    @ticks_at_rest += 1
    return none
  }

  ticks_flown = flight.ticks_flown + 1
  if ticks_flown < flight.ticks {
    @pose.place = flight.place_after(ticks_flown)
    @flight = Flight { ..flight, ticks_flown }
    return none
  }

  @pose.place = flight.to
  @flight = none
  @ticks_at_rest = 0
  Footstep { place: flight.to, reach: landing_reach, is_landing: true }
}
