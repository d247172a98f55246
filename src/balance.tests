// A fox that goes by its ears alone plays whole nights. That shows that the game can be won as the
// guide says to play it.
import ./best { Best }
import ./hunt { Hunt, Move }
import ./status
import ./testing/by_ear

fn forty_nights(does_lead: Bool) -> List<Hunt> {
  List.filled_by(40, seed => by_ear.play(u64(seed), does_lead))
}

test "a fox that leaps to where the sound will be usually fills its belly" {
  fed = forty_nights(does_lead: true).filter(night => night.is_belly_full())
  expect fed.size >= 28
  expect fed.all(night => status.ending(night, Best(:memory))[0] == "A full belly!")
}

test "a fox that leaps to where the sound was usually gets something, but not enough" {
  nights = forty_nights(does_lead: false)
  expect nights.count(night => night.bites() > 0) >= 36
  expect nights.count(night => night.is_belly_full()) <= 14
}
