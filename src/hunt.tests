// The helpers that need a Hunt's private fields. Its tests are in hunt/, by subject.
import ./testing/hunts { pass_ticks }

// The fox starts in the middle, facing north. This beetle is placed from there, and heads east.
pub fn beetle_at(kind: beetle.Kind, right: Int, ahead: Int) -> Beetle {
  place = sand.Place { x: sand.middle.x + right, y: sand.middle.y - ahead }
  Beetle(kind, Pose { place, heading: sand.east })
}

pub fn hunt_for(beetles: [Beetle], night: Night = :first) -> Hunt {
  Hunt { night, prey: beetles.map(each => Prey(each)), rng: random.new(1) }
}

fn Hunt.bolting(self) -> List<Bool> { @prey.map(each => each.beetle.is_bolting()) }

// The usual leap lands 2200 ahead after 28 ticks, in which a darkling digs 280 and a scarab 448.
fn Hunt.pounce(edit self) -> Attempt {
  @make(:pounce)
  pass_ticks(edit self, @fox.leap.ticks)
  :revealing(attempt) = @phase else panic("the fox should have landed")
  attempt
}

// A pounce from here takes the last bite.
pub fn one_bite_short() -> Hunt {
  Hunt {
    ..hunt_for([beetle_at(:darkling, -280, 2200)]),
    supper: [:tiger, :scarab, :scarab],
    pounces: 3,
  }
}

// These let the screen's tests look under the sand, and meddle there.
pub fn hidden_beetles(hunt: Hunt) -> List<Beetle> { hunt.prey.map(each => each.beetle) }

pub fn darkling_ahead_and_scarab_behind() -> Hunt {
  hunt_for([beetle_at(:darkling, -1000, 2200), beetle_at(:scarab, -3000, -2000)])
}

pub fn starting_at(night: Night) -> Hunt { at_dusk(night, seed: 1, score: 0) }

// Leaves one beetle in the sand, which this leap will catch.
pub fn with_easy_catch(hunt: Hunt, kind: Kind, leap: Leap) -> Hunt {
  quarry = beetle_at(kind, -leap.ticks * (kind.pace + hunt.night.extra_pace), leap.length)
  Hunt { ..hunt, fox: Hunt(1).fox, prey: [Prey(quarry)] }
}

pub fn with_beetles_elsewhere(hunt: Hunt, edit rng: Rng) -> Hunt {
  doubles = hunt.prey.map(each => prey.double_of(each, edit rng))
  Hunt { ..hunt, prey: doubles, rng: random.new(rng.next()) }
}

pub fn with_readings_to_match(hunt: Hunt) -> Hunt {
  Hunt { ..hunt, prey: hunt.prey.map(each => prey.heard_anew(each)) }
}
