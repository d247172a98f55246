// A beetle under the sand. Each kind has a habit that can be learned, so its path isn't random.
part beetle/rhythm_proof

import random { Rng }
import ./fox { Footstep, Side }
import ./sand { Distance, Heading, Place, Pose }

// `pace` is how far it digs in a tick, and `bites` is how much of a supper it makes.
pub table Kind | bites: Size | pace: Distance | scratch_ticks: Size | habit: Str {
  darkling     | 1           | 10             | 24                  | "plods in a straight line"
  scarab       | 2           | 16             | 27                  | "rolls along in wide circles"
  tiger        | 3           | 22             | 21                  | "races in long zigzags"
}

// How much farther a calm beetle digs in a tick on a later night.
pub type ExtraPace = Int where 0 <= it <= 8

const scarab_turn_ticks = 30
const tiger_leg_ticks = 160
const tiger_turns = 4

const bolt_pace = 60

// This is longer than the time between any two scratches, so the fox always hears a bolt.
const bolt_ticks = 30

// A new beetle is farther from the fox than any leap.
const min_arrival_distance = 3500

pub type Beetle {
  pub readonly kind: Kind,
  pub readonly pose: Pose,
  pub readonly bolt_ticks_left: Size = 0,
  // A step has just scared it out of its calm, so it will scratch in the next tick.
  pub readonly is_startled: Bool = false,
  next_turn: Side = :right,
  age: Size = 0,
  // The ticks since it scratched. Its habits go by its age, so a fresh rhythm can't bend its path.
  quiet_ticks: Size = 0,
}
  claim @quiet_ticks < @kind.scratch_ticks
  claim if @is_startled { @bolt_ticks_left == bolt_ticks }

pub fn Beetle.new(kind: Kind, pose: Pose) -> Beetle { Beetle { kind, pose } }

pub fn Beetle.arrive(kind: Kind, fox_place: Place, edit rng: Rng) -> Beetle {
  claim result.kind == kind and not result.is_bolting()
  claim not result.pose.place.is_within(min_arrival_distance, fox_place)

  loop {
    place = Place { x: rng.below(sand.width), y: rng.below(sand.height) }
    if not place.is_within(min_arrival_distance, fox_place) {
      pose = Pose { place, heading: rng.below(sand.heading_count) }
      return Beetle { kind, pose, next_turn: Side.all[rng.below(Side.all.size)] }
    }
  }
}

pub fn Beetle.is_bolting(self) -> Bool { @bolt_ticks_left > 0 }

pub fn Beetle.is_scratching(self) -> Bool { @quiet_ticks == 0 }

pub spec fn ticks_since_scratch(beetle: Beetle) -> Int { beetle.quiet_ticks }

// Whether it has scratched in this tick just if it was startled or due, and counts on from there.
pub spec fn has_kept_time(before: Beetle, after: Beetle) -> Bool {
  is_due = before.is_startled or before.quiet_ticks + 1 == before.kind.scratch_ticks
  not after.is_startled and after.quiet_ticks == if is_due { 0 } else { before.quiet_ticks + 1 }
}

pub spec fn reaches(footstep: Footstep, beetle: Beetle) -> Bool {
  sand.squared_gap(footstep.place, beetle.pose.place) <= footstep.reach * footstep.reach
}

// Whether it has all of a bolt still to run.
pub spec fn has_just_bolted(beetle: Beetle) -> Bool {
  beetle.is_bolting() and beetle.bolt_ticks_left == bolt_ticks
}

// Whether it heads away from `threat`, or at least not toward it, both across and down the sand.
spec fn faces_away(pose: Pose, threat: Place) -> Bool {
  forward = sand.direction(pose.heading)
  forward.x * (pose.place.x - threat.x) >= 0 and forward.y * (pose.place.y - threat.y) >= 0
}

pub fn Beetle.react_to(edit self, footstep: Footstep) {
  claim if reaches(footstep, old self) { has_just_bolted(self) } else { self == old self }
  claim if reaches(footstep, old self) { faces_away(@pose, footstep.place) }

  if footstep.place.is_within(footstep.reach, @pose.place) {
    if not @is_bolting() and not footstep.is_landing { @is_startled = true }
    @pose.heading = footstep.place.heading_to(@pose.place)
    @bolt_ticks_left = bolt_ticks
  }
}

pub fn Beetle.tick(edit self, extra_pace: ExtraPace) {
  // Time alone never starts a bolt, or draws one out.
  claim @bolt_ticks_left == max(old @bolt_ticks_left - 1, 0)

  // Nor does a beetle run without one: it keeps to 0.44 m/s and the night's extra, or 0.6 at most.
  spec top_pace = 22 + extra_pace
  claim if not (old self).is_bolting() {
    sand.squared_gap(@pose.place, old @pose.place) <= top_pace * top_pace <= 30 * 30
  }

  // A bolt never turns back toward what it set out from, or gets any nearer to it.
  claim every threat: Place {
    if (old self).is_bolting() and faces_away(old @pose, threat) {
      faces_away(@pose, threat)
        and sand.squared_gap(@pose.place, threat) >= sand.squared_gap(old @pose.place, threat)
    }
  }

  claim has_kept_time(old self, self)

  @age += 1
  @quiet_ticks = if @is_startled { 0 } else { (@quiet_ticks + 1) % @kind.scratch_ticks }
  @is_startled = false
  if @is_bolting() {
    @bolt_ticks_left -= 1

    // It slides along an edge, since a rebound would take it back toward the footstep.
    @pose.place = @pose.ahead_or_edge(bolt_pace)
  } else {
    @follow_habit()
    @pose = dug(@pose, @kind.pace + extra_pace)
  }
}

fn Beetle.follow_habit(edit self) {
  match @kind {
    :darkling => {}
    :scarab => if @age % scarab_turn_ticks == 0 {
      @pose.heading = sand.turned(@pose.heading, @next_turn.turns)
    }
    :tiger => if @age % tiger_leg_ticks == 0 {
      @pose.heading = sand.turned(@pose.heading, @next_turn.turns * tiger_turns)
      @next_turn = if @next_turn is :left { :right } else { :left }
    }
  }
}

// Moves ahead, or rebounds like a ball from the edge of the sand.
fn dug(from: Pose, length: Distance) -> Pose {
  claim if length <= 30 {
    sand.squared_gap(result.place, from.place) <= length * length
  }

  headings: [Heading; 4] = [
    from.heading,
    sand.turned(sand.west, -from.heading),
    sand.turned(sand.east, -from.heading),
    sand.turned(sand.west, from.heading),
  ]
  for heading in headings {
    if Pose { ..from, heading }.ahead(length) is some(place) { return Pose { place, heading } }
  }

  panic("even in a corner, one of the four leads away from both edges")
}
