// A fox that can see under the sand works out which keys to press, so that a test can make just the
// catches and misses that it wants in a real hunt. A plan has the keys to press before each tick,
// and ends as the fox lands.
import ../beetle { Kind }
import ../fox { Leap }
import ../hunt { Hunt, hidden_beetles }
import ../sand { Heading, Place }

// `hunt` is what the plan has led to so far, and `keys` have been pressed since its last tick.
type Stalker { hunt: Hunt, plan: List<Text> = [], keys: Text = "" }

fn Stalker.tick(edit self) {
  @plan.push(replace(edit @keys, ""))
  @hunt.tick()
}

fn Stalker.face(edit self, heading: Heading) {
  while @hunt.fox.pose.heading != heading {
    @hunt.make(:turn(:right))
    @keys += "d"
  }
}

fn Stalker.step(edit self, heading: Heading) {
  @face(heading)
  @hunt.make(:step)
  @keys += "w"
}

fn Stalker.after_leap(take self, heading: Heading, leap: Leap) -> Stalker {
  @face(heading)
  @hunt.make(:choose(leap))
  @hunt.make(:pounce)
  @keys += "{Int(leap) + 1} "
  for _ in 0..leap.ticks { @tick() }
  self
}

fn place_at_landing(hunt: Hunt, kind: Kind, leap: Leap) -> Place {
  var quarry = hidden_beetles(hunt).filter(each => each.kind == kind)[0]
  for _ in 0..leap.ticks { quarry.tick(hunt.night.extra_pace) }
  quarry.pose.place
}

// The fox keeps a leap's length from the beetle, and lands with `seconds_left` or fewer to go.
pub fn plan_catch(hunt: Hunt, kind: Kind, leap: Leap, seconds_left: Size = 180) -> List<Text> {
  var stalker = Stalker { hunt }
  while stalker.hunt.phase is :hunting {
    (here, target) = (stalker.hunt.fox.pose.place, place_at_landing(stalker.hunt, kind, leap))
    (heading, excess) = (here.heading_to(target), here.distance(target) - leap.length)
    if excess.abs() < 300 and stalker.hunt.ticks_to_dawn - leap.ticks < seconds_left * 20 {
      trial = stalker.after_leap(heading, leap)
      if trial.hunt.supper == hunt.supper + [kind] { return trial.plan }
    }

    if excess.abs() > 150 and stalker.plan.size % fox.quiet_step_ticks == 0 {
      stalker.step(if excess > 0 { heading } else { target.heading_to(here) })
    }

    stalker.tick()
  }

  panic("the {kind.name} got away")
}

pub fn plan_miss(hunt: Hunt) -> List<Text> {
  inward = hunt.fox.pose.place.heading_to(sand.middle)
  for turns in 0..sand.heading_count {
    trial = Stalker { hunt }.after_leap(sand.turned(inward, turns), :short)
    if trial.hunt.supper == hunt.supper { return trial.plan }
  }

  panic("three beetles can't surround the fox")
}
