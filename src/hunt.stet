// One night's hunt. The prey only leave this module in an Attempt, after a pounce, so the screen
// can't give them away.
//
// All of the code is in this file. The rules that its claims name are in hunt/, in a file for each
// subject. Keep those apart from the code, however alike they look, or one slip would change both.
part hunt/catching, hunt/footsteps, hunt/score, hunt/scratches, hunt/trails

import random { Rng }
import ./beetle { Beetle, Kind }
import ./fox { Footstep, Fox, Leap, Side }
import ./hearing
import ./night { Night }
import ./prey { Prey, Scratch }
import ./sand { Place, Pose }
import ./ticks

pub const night_ticks = 180 * ticks.per_second
pub const full_belly_bites = 8
pub const paw_radius = 450
pub const ripple_ticks = 12
const max_multiplier = 3

// The claims below share these with the code, so they'd say little without limits of their own.
claim 200 <= paw_radius <= 500
claim ripple_ticks * ticks.ms >= 500

// The trails take this long to appear, which also lets the last sounds play out.
pub const reveal_ticks = 24

pub type Move = turn(Side) | step | choose(Leap) | pounce

// A footstep that's still to be seen, spreading over the sand.
pub data Ripple { footstep: Footstep, age: Size = 0 }

// A place where the fox stopped to listen. `tick` is the position in each trail when it first heard
// something there.
pub data Stop { place: Place, tick: Size }

// What a pounce reveals. The quarry is the beetle that was nearest to the landing, and `points` is
// what catching it earned.
pub data Attempt {
  quarry: Prey,
  is_catch: Bool,
  others: List<Prey>,
  points: Size = 0,
  age: Size = 0,
}

pub type Phase = hunting | revealing(Attempt) | over

pub type Hunt {
  pub readonly night: Night = :first,
  pub readonly phase: Phase = :hunting,
  pub readonly ticks_to_dawn: Size = night_ticks,
  pub readonly fox: Fox = Fox(Pose { place: sand.middle, heading: sand.north }),
  pub readonly ripples: List<Ripple> = [],
  // These are the stops since the last pounce.
  pub readonly stops: List<Stop> = [],
  pub readonly supper: List<Kind> = [],
  pub readonly pounces: Size = 0,
  // This includes the run's earlier nights.
  pub readonly score: Size = 0,
  catches_in_a_row: Size = 0,
  prey: List<Prey>,
  rng: Rng,
}
  // No two beetles are of one kind, so each has its own bar in the ears.
  claim every i in 0..@prey.size {
    every j in 0..i { @prey[i].beetle.kind != @prey[j].beetle.kind }
  }

  // The trails keep time with each other, and each has a track for every stop.
  claim every each in @prey { each.trail.size == @prey[0].trail.size }
  claim every each in @prey { @stops.all(stop => stop.tick < each.trail.size) }

  // Scratches go on fading while the trails are shown.
  claim every each in @prey {
    prey.has_scratch_aged(each, if @phase is :revealing(attempt) { attempt.age } else { 0 })
  }

  // The hunt never stops while a startled beetle has yet to be heard.
  claim every each in @prey {
    if each.beetle.is_startled { @phase is :hunting }
  }

  // The trails are only shown to a fox that's on the ground.
  claim if @phase is :revealing(_) { @fox.flight is none }

  // The quarry stays in the sand for as long as it's shown.
  claim if @phase is :revealing(attempt) {
    any each in @prey { each.beetle == attempt.quarry.beetle }
  }

  // Only a tick, in which the fox may land, changes the tallies. A hunt keeps its night.
  claim every method except [tick, catch_nearest] {
    (@score, @catches_in_a_row, @pounces) == (old @score, old @catches_in_a_row, old @pounces)
  }

  claim every method { @night == old @night }

  // A full belly ends the hunting, so the seconds to spare can't be earned twice.
  claim if @phase is :hunting { @supper.sum(kind => kind.bites) < 8 }

  // A worn-out fox has hunted its last that night, and goes home hungry.
  claim if is_too_many(@pounces - @supper.size, @night) {
    @phase is not :hunting and @fox.flight is none and @supper.sum(kind => kind.bites) < 8
  }

pub fn Hunt.tick(edit self) {
  claim @prey.size == old @prey.size
  claim tick_keeps_footstep_rules(old self, self)
  claim tick_keeps_scratch_rules(old self, self)
  claim tick_keeps_catching_rules(old self, self)
  claim tick_keeps_score_rules(old self, self)
  claim tick_keeps_trail_rules(old self, self)

  @age_sounds()
  if edit @phase is :revealing(attempt) { attempt.age += 1 }
  if @phase is not :hunting { return }

  // This is asked first, so that a scratch in the tick of a landing counts as heard in the air.
  is_on_ground = @fox.flight is none
  landing = @fox.tick()
  @dig(is_on_ground)
  spec dug = self
  @note_stop()
  prove has_stopped_to_listen(old self, dug) or @stops == old @stops
  if landing is some(thump) {
    @sound(thump)
    @catch_nearest()
  }

  // Dawn waits for a fox that's in the air.
  if @ticks_to_dawn > 0 { @ticks_to_dawn -= 1 }
  if @ticks_to_dawn == 0 and @phase is :hunting and @fox.flight is none { @phase = :over }

  // This comes after the clock has moved, so that it agrees with the closing card.
  if @is_belly_full() { @score += @seconds_to_dawn() }
}

pub fn Hunt.make(edit self, move: Move) {
  claim @prey.size == old @prey.size
  claim move_keeps_footstep_rules(old self, self, move)
  claim move_keeps_catching_rules(old self, self, move)

  // No move catches or reveals anything by itself, or makes a stop.
  claim @supper == old @supper and @phase == old @phase
  claim @stops == old @stops

  if @phase is not :hunting { return }
  match move {
    :turn(side) => @fox.turn(side)
    :step => if @fox.step() is some(footstep) { @sound(footstep) }
    :choose(leap) => @fox.choose_leap(leap)
    :pounce => @fox.pounce()
  }
}

// Once the trails have been shown in full, this goes back to hunting or ends the hunt.
pub fn Hunt.carry_on(edit self) {
  claim @supper == old @supper and @ripples == old @ripples
  claim @fox.pose == old @fox.pose and @fox.leap == old @fox.leap and @fox.flight == old @fox.flight
  claim carry_on_keeps_trail_rules(old self, self)
  claim carry_on_keeps_catching_rules(old self, self)
  claim carry_on_keeps_scratch_rules(old self, self)
  claim carry_on_keeps_footstep_rules(old self, self)

  :revealing(attempt) = @phase else return
  if attempt.age < reveal_ticks { return }
  if @ticks_to_dawn == 0 or @is_belly_full() or @is_worn_out() {
    @phase = :over
    return
  }

  if attempt.is_catch {
    @prey.retain(each => each.beetle.kind != attempt.quarry.beetle.kind)
  }

  for edit each in @prey { each.clear_trail() }
  @stops.clear()
  @fox.settle()  // It has sat still for all the time that the trails were shown.
  @phase = :hunting
  @restock()
}

// The first hunt of a run.
pub fn Hunt.new(seed: u64) -> Hunt {
  claim is_fresh_hunt(result) and result.night is :first and result.score == 0

  at_dusk(:first, seed, score: 0)
}

// The hunt after this one, which begins a new run if this one has finished its own.
pub fn Hunt.next_hunt(self, seed: u64) -> Hunt {
  claim is_fresh_hunt(result)
  claim if @bites() >= 8 and @night.number < 5 {
    result.night.number == @night.number + 1 and result.score == @score
  } else {
    result.night.number == 1 and result.score == 0
  }

  if @next_night() is some(next) { at_dusk(next, seed, @score) } else { Hunt(seed) }
}

// Returns none unless this hunt has earned another night in the same run.
pub fn Hunt.next_night(self) -> Night? {
  if @is_belly_full() { @night.next() } else { none }
}

fn at_dusk(night: Night, seed: u64, score: Size) -> Hunt {
  var hunt = Hunt { night, score, prey: [], rng: random.new(seed) }
  hunt.restock()
  hunt
}

pub fn Hunt.bites(self) -> Int { @supper.sum(kind => kind.bites) }

pub fn Hunt.is_belly_full(self) -> Bool { @bites() >= full_belly_bites }

pub fn Hunt.seconds_to_dawn(self) -> Size { @ticks_to_dawn.ceil_div(ticks.per_second) }

// What the next catch's points will be multiplied by.
pub fn Hunt.multiplier(self) -> Size { min(@catches_in_a_row + 1, max_multiplier) }

// Returns none if this night has no limit.
pub fn Hunt.misses_left(self) -> Int? {
  @night.miss_limit.map(limit => limit - (@pounces - @supper.size))
}

pub fn Hunt.is_worn_out(self) -> Bool {
  claim result == is_too_many(@pounces - @supper.size, @night)

  @misses_left() is some(left) and left <= 0
}

// The latest scratch of each beetle that has been heard.
pub fn Hunt.scratches(self) -> List<Scratch> {
  // None is left out, and none is made up.
  claim every each in @prey {
    if each.last_scratch is some(scratch) { result.has(scratch) }
  }

  claim every scratch in result { @prey.any(each => each.last_scratch == scratch) }

  @prey.filter_map(each => each.last_scratch)
}

// Each beetle's scratch before its last, for as long as that's still pulsing.
pub fn Hunt.pulsing_previous_scratches(self) -> List<Scratch> {
  claim every each in @prey {
    if each.previous_scratch is some(scratch) {
      scratch.reading.is_over(scratch.age_ms) or result.has(scratch)
    }
  }

  claim every scratch in result { @prey.any(each => each.previous_scratch == scratch) }

  @prey.filter_map(each => each.pulsing_previous_scratch())
}

// Whether every ripple and every pulse has played out.
pub fn Hunt.is_silent(self) -> Bool {
  @ripples.is_empty() and @scratches().all(scratch => scratch.age_ms >= hearing.reading_ms)
}

fn Hunt.age_sounds(edit self) {
  claim @prey.size == old @prey.size
  claim every i in 0..@prey.size {
    @prey[i].beetle == (old @prey)[i].beetle
      and @prey[i].trail == (old @prey)[i].trail
      and @prey[i].star_tick == (old @prey)[i].star_tick
      and prey.have_scratches_aged_a_tick((old @prey)[i], @prey[i])
  }

  claim ripples_last_their_full_time(old self, self)

  for edit each in @prey { each.age_scratches() }
  for edit ripple in @ripples { ripple.age += 1 }
  @ripples.retain(ripple => ripple.age < ripple_ticks)
}

fn Hunt.dig(edit self, is_on_ground: Bool) {
  proved require @phase is :hunting and @prey.all(each => prey.has_scratch_aged(each, 1))
  claim @prey.size == old @prey.size
  claim every i in 0..@prey.size { prey.has_left_track((old @prey)[i], @prey[i]) }
  claim every i in 0..@prey.size { prey.has_latest_star((old @prey)[i], @prey[i], is_on_ground) }
  claim every i in 0..@prey.size { is_no_more_scared((old @prey)[i], @prey[i]) }
  claim every i in 0..@prey.size { prey.is_heard_if_startled((old @prey)[i], @prey[i]) }
  claim every i in 0..@prey.size { beetle.has_kept_time((old @prey)[i].beetle, @prey[i].beetle) }
  claim every i in 0..@prey.size {
    if @prey[i].beetle.is_scratching() {
      prey.has_room_to_scratch_in((old @prey)[i], 0)
        and prey.is_heard_truly(@prey[i], @fox.pose)
        and @prey[i].previous_scratch == (old @prey)[i].last_scratch
    } else {
      @prey[i].last_scratch == (old @prey)[i].last_scratch
        and @prey[i].previous_scratch == (old @prey)[i].previous_scratch
    }
  }

  for edit each in @prey { each.dig(@fox.pose, is_on_ground, @night.extra_pace) }
}

fn Hunt.note_stop(edit self) {
  place = @fox.pose.place
  if not @fox.is_still() or @stops.last()?.place == place { return }
  heard = @prey.filter_map(each => each.tick_heard_from(place, last_ticks: fox.still_ticks))
  if heard.min() is some(tick) { @stops.push(Stop { place, tick }) }
}

fn Hunt.sound(edit self, footstep: Footstep) {
  proved require @phase is :hunting
  claim @ripples == old @ripples + [Ripple { footstep }]
  claim @prey.size == old @prey.size
  claim every i in 0..@prey.size {
    @prey[i] == (old @prey)[i] or beetle.reaches(footstep, @prey[i].beetle)
  }

  claim every each in @prey {
    if beetle.reaches(footstep, each.beetle) { beetle.has_just_bolted(each.beetle) }
  }

  claim beetles_are_at_most_scared(old self, self)
  claim every i in 0..@prey.size {
    if beetle.reaches(footstep, @prey[i].beetle) and not footstep.is_landing {
      is_startled_if_calm((old @prey)[i], @prey[i])
    } else {
      @prey[i].beetle.is_startled == (old @prey)[i].beetle.is_startled
    }
  }

  @ripples.push(Ripple { footstep })
  for edit each in @prey { each.react_to(footstep) }
}

fn Hunt.catch_nearest(edit self) {
  proved require @phase is :hunting and @fox.flight is none
  proved require @prey.all(each => not each.beetle.is_startled)
  claim @phase is :revealing(shown) and is_true_account(shown, self)

  paws = @fox.pose.place
  nearest = @prey.find_min_by(each => paws.squared_distance(each.beetle.pose.place))
    else panic("the sand is restocked after every catch")

  var others = @prey
  quarry = others.remove(nearest)
  is_catch = paws.is_within(paw_radius, quarry.beetle.pose.place)
  kind = quarry.beetle.kind
  points = if is_catch { kind.bites * @fox.leap.points_per_bite * @multiplier() } else { 0 }
  if is_catch { @supper.push(kind) }
  @score += points
  @catches_in_a_row = if is_catch { @catches_in_a_row + 1 } else { 0 }
  @pounces += 1
  @phase = :revealing(Attempt { quarry, is_catch, others, points })
}

// There's one beetle of each kind that's awake, and each catch wakes another kind.
fn Hunt.restock(edit self) {
  proved require is_fresh_attempt(self)
  claim is_fresh_attempt(self)
  claim every each in old @prey { @prey.has(each) }
  claim every each in @prey { (old @prey).has(each) or is_newcomer(@fox, each) }

  for kind in Kind.all.first_items(@supper.size + 1) {
    if not @prey.any(each => each.beetle.kind == kind) {
      @prey.push(Prey(Beetle.arrive(kind, @fox.pose.place, edit @rng)))
    }
  }
}
