// Places and directions on the sand. Lengths are in millimeters, and as on the screen, x grows to
// the east and y to the south.
import math { tau }

pub const width = 10_000
pub const height = 7600

// No two places are farther apart than this.
pub const max_distance = 12_600

pub type X = Int where 0 <= it < width
pub type Y = Int where 0 <= it < height
pub type Distance = Int where 0 <= it <= max_distance
pub data Place { x: X, y: Y }

pub const middle = Place { x: width / 2, y: height / 2 }

// A heading counts turns of 15 degrees, clockwise from the east.
pub const heading_count = 24
pub type Heading = Int where 0 <= it < heading_count

pub const east = 0
pub const south = 6
pub const west = 12
pub const north = 18

// A vector that's `unit` long, as nearly as whole numbers allow.
pub data Direction { x: Component, y: Component }
pub type Component = Int where -unit <= it <= unit
const unit = 1000

const directions: List<Direction> = List.filled_by(heading_count, heading => {
  angle = tau * F64(heading) / F64(heading_count)
  Direction { x: component(angle.cos()), y: component(angle.sin()) }
})

fn component(fraction: F64) -> Component {
  (fraction * F64(unit)).round().to_int(-unit, unit) else panic("a sine is between -1 and 1")
}

pub fn direction(heading: Heading) -> Direction { directions[heading] }

// The headings start at the east. Each is a unit long, and 15 degrees clockwise of the one before,
// an angle whose sine is 0.259 and whose cosine is 0.966.
claim direction(east) == Direction { x: 1000, y: 0 }

claim every heading: Heading {
  (this, next) = (direction(heading), direction(turned(heading, 1)))
  (this.x * this.x + this.y * this.y - 1_000_000).abs() < 1000
    and (this.x * next.y - this.y * next.x - 259_000).abs() < 1000
    and (this.x * next.x + this.y * next.y - 966_000).abs() < 1000
}

// Turns clockwise, or the other way if `turns` is negative.
pub fn turned(heading: Heading, turns: Int) -> Heading {
  (heading + turns).floor_mod(heading_count)
}

// The exact measure that claims use, which has no rounding.
pub spec fn squared_gap(a: Place, b: Place) -> Int {
  (a.x - b.x) * (a.x - b.x) + (a.y - b.y) * (a.y - b.y)
}

pub fn Place.squared_distance(self, other: Place) -> Int {
  claim result == squared_gap(self, other)
  claim 0 <= result <= max_distance * max_distance

  (across, down) = (@x - other.x, @y - other.y)
  across * across + down * down
}

// Rounds down.
pub fn Place.distance(self, other: Place) -> Distance {
  claim result * result <= squared_gap(self, other) < (result + 1) * (result + 1)

  @squared_distance(other).isqrt()
}

pub fn Place.is_within(self, radius: Distance, other: Place) -> Bool {
  claim result == (squared_gap(self, other) <= radius * radius)

  @squared_distance(other) <= radius * radius
}

// Where an animal is, and which way it faces.
pub data Pose { place: Place, heading: Heading }

// Returns the place that's this far ahead, or none if that's off the sand.
pub fn Pose.ahead(self, length: Distance) -> Place? {
  // A direction can be a hair over a unit long, but not enough to lengthen a beetle's move.
  claim if length <= 30 and result is some(place) { squared_gap(place, @place) <= length * length }

  forward = direction(@heading)
  x = try X.of(@place.x + forward.x * length / unit)
  y = try Y.of(@place.y + forward.y * length / unit)
  Place { x, y }
}

// Returns the place on the sand that's nearest to being this far ahead.
pub fn Pose.ahead_or_edge(self, length: Distance) -> Place {
  forward = direction(@heading)
  Place {
    x: (@place.x + forward.x * length / unit).clamp(0, width - 1),
    y: (@place.y + forward.y * length / unit).clamp(0, height - 1),
  }
}

// How far `target` lies in front, in micrometers. It's negative for a place behind.
pub fn Pose.forward_offset(self, target: Place) -> Int {
  forward = direction(@heading)
  forward.x * (target.x - @place.x) + forward.y * (target.y - @place.y)
}

// How far `target` lies to the right, in micrometers. It's negative for a place to the left.
pub fn Pose.right_offset(self, target: Place) -> Int {
  forward = direction(@heading)
  forward.x * (target.y - @place.y) - forward.y * (target.x - @place.x)
}

// Returns the heading that points most nearly at `target`.
pub fn Place.heading_to(self, target: Place) -> Heading {
  var best = Pose { place: self, heading: east }
  for heading in 0..heading_count {
    pose = Pose { place: self, heading }
    if pose.forward_offset(target) > best.forward_offset(target) { best = pose }
  }

  best.heading
}
