// A fox that goes by its ears alone plays whole hunts. That shows that the game can be won as the
// guide says to play it.
import ./best { Best }
import ./hunt { Hunt, Move }
import ./status
import ./testing/by_ear

fn forty_hunts(does_lead: Bool) -> List<Hunt> {
  List.filled_by(40, seed => by_ear.play(u64(seed), does_lead))
}

test "a fox that leaps to where the sound will be usually fills its belly" {
  fed = forty_hunts(does_lead: true).filter(hunt => hunt.is_belly_full())
  expect fed.size >= 28
  expect fed.all(hunt => status.ending(hunt, Best(:memory))[0] == "A full belly!")
}

test "a fox that leaps to where the sound was usually gets something, but not enough" {
  hunts = forty_hunts(does_lead: false)
  expect hunts.count(hunt => hunt.bites() > 0) >= 36
  expect hunts.count(hunt => hunt.is_belly_full()) <= 14
}
