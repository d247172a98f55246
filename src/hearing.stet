// What the fox's two ears make of one scratch.
import ./sand { Place, Pose }

// A percentage of a full meter. Even the faintest scratch registers.
pub type Strength = Int where 1 <= it <= 100

// How far a sound is from the line through the fox's nose and tail, in rough degrees.
type Slant = Int where 0 <= it <= right_angle
const right_angle = 90

// The far ear's lag is slowed to where an eye can follow it.
const lag_ms_per_degree = 4
pub const max_lag_ms = right_angle * lag_ms_per_degree
pub type Lag = Int where 0 <= it <= max_lag_ms

// A scratch this far away half fills a meter, so the meters change most around pouncing range.
const half_strength_distance = 3000

// How much of a sound from one side the head keeps from the other ear.
const max_shadow_percent = 60

pub data Pulse { strength: Strength, lag_ms: Lag }
pub data Reading { left: Pulse, right: Pulse }

// The squared distance from `source` to an ear that's `side` steps to the right of the head.
pub spec fn gap_to_ear(listener: Pose, side: Int, source: Place) -> Int {
  forward = sand.direction(listener.heading)
  across = listener.place.x - side * forward.y - source.x
  down = listener.place.y + side * forward.x - source.y
  across * across + down * down
}

pub spec fn leads(first: Pulse, second: Pulse) -> Bool {
  first.lag_ms < second.lag_ms and first.strength > second.strength
}

// Whether this is the strength of a scratch at that squared distance, rounded down. It's 100
// underfoot, 50 at 3 m and 20 at 6 m.
spec fn tells_distance(strength: Int, gap: Int) -> Bool {
  strength * (9_000_000 + gap) <= 900_000_000 < (strength + 1) * (9_000_000 + gap)
}

// How far `source` is from the line through the nose and the tail.
spec fn off_the_spine(listener: Pose, source: Place) -> Int {
  forward = sand.direction(listener.heading)
  (forward.x * (source.y - listener.place.y) - forward.y * (source.x - listener.place.x)).abs()
}

// How far `source` is from the line through both ears.
spec fn off_the_ears(listener: Pose, source: Place) -> Int {
  forward = sand.direction(listener.heading)
  (forward.x * (source.x - listener.place.x) + forward.y * (source.y - listener.place.y)).abs()
}

// Whether this is the sideways share of the way to `source`, out of 90 and rounded up.
spec fn tells_direction(degrees: Int, listener: Pose, source: Place) -> Bool {
  sideways = off_the_spine(listener, source)
  whole = sideways + off_the_ears(listener, source)
  if sideways == 0 {
    degrees == 0
  } else {
    (degrees - 1) * whole < 90 * sideways <= degrees * whole
  }
}

// Whether `far` is `near` less 60% for a right angle, and in proportion for less, rounded down.
spec fn is_shadowed(far: Int, near: Int, degrees: Int) -> Bool {
  far * 150 <= near * (150 - degrees) < (far + 1) * 150
}

pub fn hear(listener: Pose, source: Place) -> Reading {
  spec to_left = gap_to_ear(listener, -1, source)
  spec to_right = gap_to_ear(listener, 1, source)

  // The nearer ear responds sooner and more strongly.
  claim if to_left < to_right { leads(result.left, result.right) }
  claim if to_right < to_left { leads(result.right, result.left) }
  claim if to_left == to_right { result.left == result.right }

  // The stronger pulse tells the distance, whichever way the fox faces.
  claim result.strength() == strength_between(listener.place, source)
  claim tells_distance(result.strength(), sand.squared_gap(listener.place, source))

  // One ear responds at once. The other's lag and its strength both tell the direction.
  spec lag_ms = max(result.left.lag_ms, result.right.lag_ms)
  claim min(result.left.lag_ms, result.right.lag_ms) == 0
  claim lag_ms % 4 == 0 and tells_direction(lag_ms / 4, listener, source)
  claim is_shadowed(min(result.left.strength, result.right.strength), result.strength(), lag_ms / 4)

  near = Pulse { strength: strength_between(listener.place, source), lag_ms: 0 }
  far = shadowed(near.strength, slant(listener, source))
  if listener.right_offset(source) > 0 {
    Reading { left: far, right: near }
  } else {
    Reading { left: near, right: far }
  }
}

// How strongly the nearer ear responds.
pub fn strength_between(listener: Place, source: Place) -> Strength {
  claim result >= 5
  claim tells_distance(result, sand.squared_gap(listener, source))

  half = half_strength_distance * half_strength_distance
  100 * half / (half + listener.squared_distance(source))
}

pub proof fn farther_is_never_stronger(listener: Place, near: Place, far: Place) {
  require sand.squared_gap(listener, near) <= sand.squared_gap(listener, far)
  claim strength_between(listener, near) >= strength_between(listener, far)
}

// Out to 7 m, a scratch that crosses a band 0.3 m wide toward the fox gets stronger.
pub proof fn nearer_is_stronger(listener: Place, near: Place, far: Place, decimeters: Int) {
  require 3 <= decimeters <= 70
  require sand.squared_gap(listener, far) >= 10_000 * decimeters * decimeters
  require sand.squared_gap(listener, near) <= 10_000 * (decimeters - 3) * (decimeters - 3)
  claim strength_between(listener, near) > strength_between(listener, far) by { cases decimeters }
}

// The sideways share of the offset is within 5 degrees of the true angle. It's rounded up, so that
// only a sound that's exactly in line has no slant.
fn slant(listener: Pose, source: Place) -> Slant {
  claim (result == 0) == (listener.right_offset(source) == 0)
  claim tells_direction(result, listener, source)

  sideways = listener.right_offset(source).abs()
  if sideways == 0 { return 0 }
  (right_angle * sideways).ceil_div(sideways + listener.forward_offset(source).abs())
}

fn shadowed(strength: Strength, degrees: Slant) -> Pulse {
  require strength >= 5
  claim if degrees == 0 { result.strength == strength } else { result.strength < strength }
  claim is_shadowed(result.strength, strength, degrees)

  loss = (strength * degrees * max_shadow_percent).ceil_div(right_angle * 100)
  Pulse { strength: strength - loss, lag_ms: degrees * lag_ms_per_degree }
}

pub fn Reading.strength(self) -> Strength { max(@left.strength, @right.strength) }

// How much sooner the right ear responded. It's negative if the left ear was first.
pub fn Reading.right_lead_ms(self) -> Int { @left.lag_ms - @right.lag_ms }

// A pulse jumps to its strength, stays there for long enough to be read, and then falls away.
const hold_ms = 400
const fade_ms = 200

// Any shorter, and a blink could hide it.
claim hold_ms >= 300

// By this long after a scratch, both of its pulses are over.
pub const reading_ms = max_lag_ms + hold_ms + fade_ms

// Whether both pulses are over, this long after the scratch.
pub fn Reading.is_over(self, age_ms: Size) -> Bool {
  claim if result { @left.level(age_ms) == 0 and @right.level(age_ms) == 0 }

  age_ms >= max(@left.lag_ms, @right.lag_ms) + hold_ms + fade_ms
}

// How full the meter is, this long after the scratch.
pub fn Pulse.level(self, age_ms: Size) -> Int {
  claim 0 <= result <= @strength
  claim if @lag_ms <= age_ms <= @lag_ms + hold_ms { result == @strength }
  claim if age_ms < @lag_ms or age_ms >= reading_ms { result == 0 }

  remaining_ms = @lag_ms + hold_ms + fade_ms - age_ms
  if age_ms < @lag_ms or remaining_ms <= 0 { return 0 }
  if remaining_ms >= fade_ms { @strength } else { @strength * remaining_ms / fade_ms }
}
