// These tests end a hunt through the real view, and watch its closing card.
import ./hunt
import ./testing/hunts { pass_ticks }
import ./testing/player { Player }

test "the moon sets, and Enter starts a different night" {
  var player = Player()
  player.wait(24)
  first = copy player.game.hunt.scratches()
  expect player.sees("dusk ☾···") and player.sees("dawn 2:59") and player.sees("· 0/8")
  pass_ticks(edit player.game.hunt, hunt.night_ticks)
  player.press(" ")
  expect player.sees("☾ dawn 0:00") and player.sees("empty belly") and player.sees("in 0 pounces")

  player.wait(40)
  player.press("\r")
  player.wait(24)
  expect player.sees("dawn 2:59") and player.game.hunt.scratches() != first
}

test "Enter can't cut short a sound that was made just before dawn" {
  var player = Player()
  player.idle_until(ticks_to_dawn: 1)
  player.press("w")

  // The night is a whole number of a darkling's scratches long, so it ends with one.
  player.wait(1)
  expect player.game.hunt.scratches()[0].age_ms == 0

  // The step's ring takes 11 more ticks to fade, and then the card has its 40.
  for _ in 0..11 + 40 {
    player.press("\r")
    expect player.sees("The night is over.") and not player.sees("Enter")
    player.wait(1)
  }

  expect player.sees("Enter new run") and player.bars()[0] == (0, 0)
  player.press("\r")
  expect player.sees("dawn 3:00")
}

test "the closing card waits for the last footstep's ring" {
  var player = Player()
  player.idle_until(ticks_to_dawn: 1)
  player.press("w")
  player.wait(11)
  expect player.sees("The night is over.") and not player.sees("The sun is up.")
  player.wait(1)
  expect player.sees("The sun is up.")
}

test "with Enter held down, the trails stay for 1.2 s and then the closing card for 2 s" {
  var player = Player()
  player.game.hunt = hunt.one_bite_short()
  player.press(" ")
  player.wait(28)
  for _ in 0..24 {
    player.press("\r")
    expect player.sees("Crunch!")
    player.wait(1)
  }

  for _ in 0..40 {
    player.press("\r")
    expect player.sees("A full belly!") and player.sees("q quit") and not player.sees("Enter")
    player.wait(1)
  }

  expect player.sees("A full belly!") and player.sees("Enter next night")
  player.press("\r")
  expect player.sees("dawn 3:00") and player.sees("0/8")
}

test "an early Enter is dropped, and time in the guide isn't time on the closing card" {
  var player = Player()
  player.idle_until(ticks_to_dawn: 1)
  player.wait(1 + 20)
  player.press("\rp")
  player.wait(100)
  player.press("p\r")
  player.wait(100)
  expect player.sees("The sun is up.")
  player.press("\r")
  expect player.sees("dawn 3:00")
}

type LastMove = keep_still | step | late_leap | last_bite

// Plays out the hunt, up to the first frame in which it's over. The fox leaves any trails `delay`
// after a tick.
fn Player.end_night(edit self, last_move: LastMove, delay: Duration) {
  if last_move is :last_bite {
    @game.hunt = hunt.one_bite_short()
  } else {
    @idle_until(ticks_to_dawn: 1)
  }

  if last_move is :step { @press("w") }
  if last_move is :late_leap | :last_bite {
    @press(" ")
    @wait(28 + hunt.reveal_ticks)
    @session.advance(delay)
    @press("\r")
  } else {
    @wait(1)
  }

  expect @sees("The night is over.")
}

fn Player.sees_card(edit self) -> Bool { @sees("The sun is up.") or @sees("A full belly!") }

// Waits as the real event loop does, with a frame for each timer. Returns how much of that time the
// closing card was on the screen.
fn Player.watch_card(edit self, time: Duration) -> Duration {
  var remaining = time, seen = 0ms
  while remaining > 0ms {
    span = min(@session.next_timeout() else remaining, remaining)
    if @sees_card() { seen += span }
    @session.advance(span)
    _ = @frame()
    remaining -= span
  }

  seen
}

type Fidget = enter | space | open_guide | shrink_terminal
type FidgetMs = Size where it <= 1500
type Fidgets = List<(Fidget, FidgetMs)> where it.size <= 6
type TickMs = Size where it < 50

test "whatever I do, Enter works after 2 s of each night's card, and is offered just then" (
  last_moves: [LastMove; 2],
  delay_ms: TickMs,
  fidgets: Fidgets,
) {
  set_time_limit(120s)
  var player = Player()
  for last_move in last_moves {
    player.end_night(last_move, Duration.from_ms(delay_ms))

    // The game counts in ticks, so it may lose part of one whenever the card is hidden.
    var seen = 0ms, lost = 0ms
    for (fidget, ms) in fidgets + List.filled(100, (Fidget.enter, FidgetMs(33))) {
      time = Duration.from_ms(ms)
      match fidget {
        :enter => {
          is_offered = player.sees("Enter")
          expect if is_offered { seen >= 2s } else { seen < 2s + lost }
          player.press("\r")
          expect player.sees("dawn 3:00") == is_offered
          if is_offered { break }
          seen += player.watch_card(time)
        }
        :space => {
          player.press(" ")
          seen += player.watch_card(time)
        }
        :open_guide => {
          player.press("p")
          seen += player.watch_card(time)
          player.press("\r")
          lost += 50ms
        }
        :shrink_terminal => {
          player.resize((79, 24))
          seen += player.watch_card(time)
          player.resize((80, 24))
          lost += 50ms
        }
      }

      expect player.sees("The night is over.") and player.sees("q quit")
    }

    expect player.sees("dawn 3:00")
  }
}

test "q quits at once, however the night has ended" {
  var player = Player()
  player.end_night(each(LastMove.all), 0ms)
  player.press("q")
  expect player.session.has_quit()
}
