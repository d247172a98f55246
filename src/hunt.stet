// One night's hunt. The prey are private to this module, so the screen can't give them away.
import random { Rng }
import ./beetle { Beetle }
import ./fox { Footstep, Fox, Leap, Side }
import ./prey { Prey, Scratch }
import ./sand { Pose }

pub const ripple_ticks = 12

pub type Move = turn(Side) | step | choose(Leap) | pounce

// A footstep that's still to be seen, spreading over the sand.
pub data Ripple { footstep: Footstep, age: Size = 0 }

pub type Hunt {
  pub readonly fox: Fox = Fox(Pose { place: sand.middle, heading: sand.north }),
  pub readonly ripples: List<Ripple> = [],
  prey: List<Prey>,
  rng: Rng,
}

pub fn Hunt.new(seed: u64) -> Hunt {
  var hunt = Hunt { prey: [], rng: random.new(seed) }
  hunt.prey.push(Prey(Beetle.arrive(:darkling, hunt.fox.pose.place, edit hunt.rng)))
  hunt
}

// The latest scratch of each beetle that has been heard.
pub fn Hunt.scratches(self) -> List<Scratch> { @prey.filter_map(each => each.last_scratch) }

// A scare starts a bolt, or starts it over.
spec fn is_no_more_scared(before: Prey, after: Prey) -> Bool {
  after.beetle.bolt_ticks_left <= before.beetle.bolt_ticks_left
}

// Whether the fox has just put its foot down, and the ripple of that reaches this beetle.
spec fn is_reached(hunt: Hunt, target: Prey) -> Bool {
  hunt.ripples.last() is some(ripple)
    and ripple.age == 0
    and ripple.footstep.place == hunt.fox.pose.place
    and beetle.reaches(ripple.footstep, target.beetle)
}

pub fn Hunt.make(edit self, move: Move) {
  // A step scares just the beetles that it reaches, and no other move affects any.
  claim @prey.size == old @prey.size
  claim every i in 0..@prey.size {
    if move is :step and @ripples.size > old @ripples.size and is_reached(self, (old @prey)[i]) {
      @prey[i].beetle.is_bolting()
    } else {
      @prey[i] == (old @prey)[i]
    }
  }

  // The fox never gets anywhere without a ripple, and can't steer in the air.
  claim if @fox.pose.place != old @fox.pose.place { @ripples.size > old @ripples.size }
  claim if old @fox.flight is not none { @fox == old @fox }

  match move {
    :turn(side) => @fox.turn(side)
    :step => if @fox.step() is some(footstep) { @sound(footstep) }
    :choose(leap) => @fox.choose_leap(leap)
    :pounce => @fox.pounce()
  }
}

fn Hunt.sound(edit self, footstep: Footstep) {
  @ripples.push(Ripple { footstep })
  for edit each in @prey { each.react_to(footstep) }
}

pub fn Hunt.tick(edit self) {
  // Only the thump of a landing can scare a beetle here, and only if it reaches it.
  claim @prey.size == old @prey.size
  claim every i in 0..@prey.size {
    is_no_more_scared((old @prey)[i], @prey[i])
      or (old @fox.flight is not none and @fox.flight is none and is_reached(self, @prey[i]))
  }

  // Every scratch reaches the ears, from where the beetle and the fox really are.
  claim every each in @prey {
    if each.beetle.is_scratching() { prey.is_heard_truly(each, @fox.pose) }
  }

  @age_sounds()
  landing = @fox.tick()
  for edit each in @prey { each.dig(@fox.pose) }
  if landing is some(thump) { @sound(thump) }
}

fn Hunt.age_sounds(edit self) {
  for edit each in @prey { each.age_scratch() }
  for edit ripple in @ripples { ripple.age += 1 }
  @ripples.retain(ripple => ripple.age < ripple_ticks)
}
