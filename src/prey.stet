// One beetle, with what the fox last heard of it and the trail that it has left.
import ./beetle { Beetle, ExtraPace, Kind }
import ./fox { Footstep }
import ./hearing { Reading }
import ./sand { Place, Pose }
import ./ticks

// A beetle's pulses are over before its next scratch is due, so only a startled one overlaps them.
claim every kind: Kind { kind.scratch_ticks * ticks.ms >= hearing.reading_ms }

const remembered_readings = 3

// A scratch as it was heard. It doesn't hold the beetle's place, so it's safe to show.
pub data Scratch {
  kind: Kind,
  reading: Reading,
  listener: Pose,
  is_scurry: Bool,
  // The readings before this one that were heard from the same pose, oldest first.
  history: List<Reading>,
  age_ms: Size = 0,
}

// Where a beetle was in one tick.
pub data Track { place: Place, is_bolting: Bool }

pub type Prey {
  pub readonly beetle: Beetle,
  pub readonly last_scratch: Scratch? = none,
  // The scratch before the last is kept so that its pulses can play out.
  pub readonly previous_scratch: Scratch? = none,
  pub readonly trail: List<Track> = [],
  // The star, drawn as `*`, marks the sound that a leap is aimed by: the trail's last scratch that
  // was heard from the ground. This is its position in the trail.
  pub readonly star_tick: Size? = none,
}
  claim if @last_scratch is some(scratch) { scratch.kind == @beetle.kind }
  claim if @previous_scratch is some(scratch) {
    scratch.kind == @beetle.kind and @last_scratch is some(last) and last.age_ms <= scratch.age_ms
  }

  claim if @star_tick is some(tick) { tick < @trail.size }

pub fn Prey.new(beetle: Beetle) -> Prey { Prey { beetle } }

// Whether the ears have just been given the true reading of where this beetle is now.
pub spec fn is_heard_truly(prey: Prey, listener: Pose) -> Bool {
  prey.last_scratch is some(scratch)
    and scratch.age_ms == 0
    and scratch.kind == prey.beetle.kind
    and scratch.listener == listener
    and scratch.reading == hearing.hear(listener, prey.beetle.pose.place)
}

pub spec fn is_heard_if_startled(before: Prey, after: Prey) -> Bool {
  if before.beetle.is_startled {
    after.last_scratch is some(scratch) and scratch.age_ms == 0 and scratch.is_scurry
  }
}

// Whether its last scratch has aged along with the beetle, and for this many ticks besides. The one
// before it has to be over before the beetle can be startled again, so there's never a third.
pub spec fn has_scratch_aged(prey: Prey, extra_ticks: Int) -> Bool {
  ticks_to_startle = if prey.beetle.is_startled { 0 } else { prey.beetle.bolt_ticks_left }
  if prey.last_scratch is some(scratch) {
    scratch.age_ms >= (beetle.ticks_since_scratch(prey.beetle) + extra_ticks) * ticks.ms
      and is_over_in(prey.previous_scratch, ticks_to_startle - extra_ticks)
  }
}

pub spec fn has_aged_a_tick(before: Scratch?, after: Scratch?) -> Bool {
  was = before else return after is none
  after is some(later)
    and later.age_ms == was.age_ms + ticks.ms
    and later == Scratch { ..was, age_ms: later.age_ms }
}

// Whether its scratches are the same ones, a tick later.
pub spec fn have_scratches_aged_a_tick(before: Prey, after: Prey) -> Bool {
  has_aged_a_tick(before.last_scratch, after.last_scratch)
    and has_aged_a_tick(before.previous_scratch, after.previous_scratch)
}

// Whether both of a scratch's pulses will be over in this many ticks.
pub spec fn is_over_in(heard: Scratch?, more_ticks: Int) -> Bool {
  if heard is some(scratch) { scratch.age_ms + more_ticks * ticks.ms >= hearing.reading_ms }
}

pub spec fn is_silent_in(prey: Prey, more_ticks: Int) -> Bool {
  is_over_in(prey.last_scratch, more_ticks) and is_over_in(prey.previous_scratch, more_ticks)
}

// Whether a scratch in this many ticks would cut no other short. Only a startled one may overlap.
pub spec fn has_room_to_scratch_in(prey: Prey, more_ticks: Int) -> Bool {
  is_over_in(prey.previous_scratch, more_ticks)
    and (prey.beetle.is_startled or is_over_in(prey.last_scratch, more_ticks))
}

// Whether the trail has grown by one track, which is where the beetle now is.
pub spec fn has_left_track(before: Prey, after: Prey) -> Bool {
  is_bolting = before.beetle.bolt_ticks_left > 1
  after.beetle.kind == before.beetle.kind
    and after.trail == before.trail + [Track { place: after.beetle.pose.place, is_bolting }]
}

// Whether the star has moved to the newest track if that's a scratch to aim by, and else stayed
// put.
pub spec fn has_latest_star(before: Prey, after: Prey, can_aim: Bool) -> Bool {
  if can_aim and after.beetle.is_scratching() {
    after.star_tick is some(tick) and tick == after.trail.size - 1
  } else {
    after.star_tick == before.star_tick
  }
}

pub fn Prey.dig(edit self, listener: Pose, is_on_ground: Bool, extra_pace: ExtraPace) {
  claim has_left_track(old self, self)
  claim if has_scratch_aged(old self, 1) {
    has_scratch_aged(self, 0)
      and (has_room_to_scratch_in(old self, 0) or not @beetle.is_scratching())
  }

  claim if @beetle.is_scratching() {
    is_heard_truly(self, listener) and @previous_scratch == old @last_scratch
  } else {
    @last_scratch == old @last_scratch and @previous_scratch == old @previous_scratch
  }

  claim has_latest_star(old self, self, is_on_ground)

  @beetle.tick(extra_pace)
  @trail.push(Track { place: @beetle.pose.place, is_bolting: @beetle.is_bolting() })
  if @beetle.is_scratching() {
    if is_on_ground { @star_tick = @trail.size - 1 }
    scratch = Scratch {
      kind: @beetle.kind,
      reading: hearing.hear(listener, @beetle.pose.place),
      listener,
      is_scurry: @beetle.is_bolting(),
      history: @history_from(listener),
    }

    @previous_scratch = replace(edit @last_scratch, scratch)
  }
}

fn Prey.history_from(self, listener: Pose) -> List<Reading> {
  scratch = @last_scratch else return []
  if scratch.listener != listener { return [] }
  scratch.history.last_items(remembered_readings - 1) + [scratch.reading]
}

// Where in the trail its last scratch is, if that was heard from `place` in these last few ticks.
pub fn Prey.tick_heard_from(self, place: Place, last_ticks: Size) -> Size? {
  scratch = try @last_scratch
  age = scratch.age_ms / ticks.ms
  if scratch.listener.place != place or age >= last_ticks { return none }
  Size.of(@trail.size - 1 - age)
}

pub fn Prey.pulsing_previous_scratch(self) -> Scratch? {
  scratch = try @previous_scratch
  if scratch.reading.is_over(scratch.age_ms) { none } else { scratch }
}

pub fn Prey.age_scratches(edit self) {
  if edit @last_scratch is some(scratch) { scratch.age_ms += ticks.ms }
  if edit @previous_scratch is some(scratch) { scratch.age_ms += ticks.ms }
}

pub fn Prey.react_to(edit self, footstep: Footstep) { @beetle.react_to(footstep) }

pub fn Prey.clear_trail(edit self) {
  @trail.clear()
  @star_tick = none
}
