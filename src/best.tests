import io
import system { FakeDisk }
import ./hunt { Hunt }
import ./status
import ./testing/hunts { easy_seed, straight_seed }
import ./testing/player { Player }

with Fs, Disk, FileInfo, FileControl = FakeDisk.new()

fn start_with_file() -> Player { Player(straight_seed, :file("b")) }

test "a new best is on each card of the run that set it, and a tie sets nothing" {
  var player = if each(false, true) { start_with_file() } else { Player(straight_seed) }
  player.earn_403()
  expect player.sees_all(["Score 403   Best 403", "A new best!"])
  player.leave_card()
  player.wait_for_dawn()
  expect player.sees_all(["The sun is up.", "Score 403   Best 403", "A new best!"])

  player.leave_card()
  player.press("p")
  expect player.sees_all(["E A R S", "Best 403"])
  player.press("p")

  // The same hunt, played the same way, makes a tie.
  player.game.hunt = Hunt(straight_seed)
  player.earn_403()
  expect player.sees("Score 403   Best 403") and not player.sees("A new best!")
}

test "a score of 0 is no new best, and needs no save" {
  io.save("b", each("", "dear diary"))
  var player = start_with_file()
  player.wait_for_dawn()
  expect player.sees("Score 0   Best 0") and not player.sees("A new best!")
  expect not player.sees("not saved")
}

test "the best is saved as the card appears, and not before" {
  var player = start_with_file()
  player.eat([:darkling, :scarab, :tiger])
  player.land_on(:scarab, :long)
  player.wait(100)
  expect not io.exists("b")
  player.press(" ")
  expect player.sees("A new best!") and io.read_text("b") == "{player.game.hunt.score}\n"
}

test "a run that ties the saved best sets nothing" {
  io.save("b", "483\n")
  var player = start_with_file()
  player.earn_403()
  player.leave_card()
  player.earn_80_more()
  player.leave_trails()
  player.wait_for_dawn()
  expect player.sees("Score 483   Best 483") and not player.sees("A new best!")
}

test "a score that another game saves during the night is the one to beat" {
  rival = each("900", "403")
  io.save("b", "100")
  var player = start_with_file()
  io.save("b", rival)
  Fs.free_bytes = each(0, 1_000_000)
  player.earn_403()
  expect player.sees("Score 403   Best {rival}") and io.read_text("b") == rival
  expect not player.sees("A new best!") and not player.sees("not saved")
}

test "a new best isn't mine once another game has beaten it" {
  var best = Best(:file("b"))
  best.record(403)
  io.save("b", "900")
  best.record(483)
  expect best.points == 900 and not best.is_new
}

test "a file that was lowered takes my score, though the best that I see stays" {
  io.save("b", "900")
  var best = Best(:file("b"))
  io.save("b", "100")
  best.record(403)
  expect best.points == 900 and not best.is_new and io.read_text("b") == "403\n"
}

fn check_play_goes_on_unsaved(edit player: Player) {
  player.earn_403()
  expect player.sees_all(["Best 403", "Best not saved."])
  player.leave_card()
  expect player.sees_all(["Night 2 of 5", "Score 403 "])
}

test "a file that holds something else is left alone, even if it was good at the start" {
  text = each("dear diary", "-5")
  io.save("b", each(text, "100"))
  var player = start_with_file()
  io.save("b", text)
  check_play_goes_on_unsaved(edit player)
  expect io.read_text("b") == text
}

test "a file that can't be read as a score counts as 0 for a new best" {
  io.save("b", "900")
  if each(false, true) { Fs.denied = ["b"] } else { io.save("b", "dear diary") }
  var best = Best(:file("b"))
  best.record(20)
  expect best.points == 20 and best.is_new and best.unsaved == 20
}

test "a folder is left alone" {
  io.make_folders("b")
  var player = start_with_file()
  check_play_goes_on_unsaved(edit player)
  expect io.list_names("b").is_empty()
}

test "with no home folder, the best can't be saved" {
  var player = Player(straight_seed, :no_home)
  check_play_goes_on_unsaved(edit player)
}

test "a save that fails is reported, and the next night's can work" {
  io.save("b", "100")
  if each(false, true) { Fs.denied = ["b"] } else { Fs.free_bytes = 0 }
  var player = start_with_file()
  check_play_goes_on_unsaved(edit player)
  (Fs.denied, Fs.free_bytes) = ([], 1_000_000)
  expect io.read_text("b") == "100"
  player.wait_for_dawn()
  expect player.sees("A new best!") and not player.sees("not saved")
  expect io.read_text("b") == "403\n"
}

// Earns 20 with no folder to save it in, waits for dawn and starts a new run.
fn after_unsaved_run() -> Player {
  var player = Player(easy_seed, :file("x/b"))
  player.eat([:darkling])
  player.wait_for_dawn()
  expect player.sees_all(["Score 20   Best 20", "A new best!", "Best not saved."])
  player.leave_card()
  player
}

test "a later run's card still says that the best isn't saved" {
  var player = after_unsaved_run()
  player.wait_for_dawn()
  expect player.sees_all(["Score 0   Best 20", "Best not saved."]) and not player.sees("new best")
}

test "a later run saves the best once it can, unless the file matches or beats it" {
  (rival, after) = each(("", "20\n"), ("19", "20\n"), ("20", "20"), ("50", "50"))
  var player = after_unsaved_run()
  io.make_folders("x")
  if rival != "" { io.save("x/b", rival) }
  player.wait_for_dawn()
  expect io.read_text("x/b") == after
  expect not player.sees("not saved") and not player.sees("new best")
}

type Points = Size where it <= 6
type DiskState = working | full | unreadable
type Event = save(Points) | new_run | disk(DiskState) | rival(Points)

test "no score is given up until the file has as much, and each card says if one is owed" (
  events: List<Event>,
) {
  run_as_written()
  var best = Best(:file("b")), state = DiskState.working, in_file = 0, owed = List<Int>()
  for event in events {
    match event {
      :new_run => best.begin_run()
      :disk(next) => state = next
      :rival(score) => {
        io.save("b", "{score}")
        in_file = score
      }
      :save(score) => {
        if state is :full { Fs.free_bytes = 0 }
        if state is :unreadable { Fs.denied = ["b"] }
        best.record(score)
        (Fs.denied, Fs.free_bytes) = ([], 1_000_000)

        if score > 0 { owed.push(score) }
        if state is :working { in_file = max(in_file, owed.max() else 0) }
        if state is not :unreadable { owed.retain(each => each > in_file) }
        expect best_file.load("b") == in_file
        expect status.ending(Hunt(1), best).has("Best not saved.") == not owed.is_empty()
      }
    }
  }
}
