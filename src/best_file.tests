import sim
import system { FakeDisk }
import tasks

with Fs, Disk, FileInfo, FileControl = FakeDisk.new()

test "a score has up to nine digits, with any space around them" {
  cases: List<(Text, Size)> = [
    ("", 0),
    (" \n", 0),
    ("403\n", 403),
    ("\t 007\r\n", 7),
    ("999999999", 999_999_999),
    (" ".repeat(300_000) + "12", 12),
  ]
  (text, score) = each(cases)
  io.save("b", text)
  expect load("b") == score
}

test "a file that holds anything else is left as it is" {
  text = each("dear diary", "-5", "+5", "4 5", "4\n5\n", "1.5", "1_0", "1000000000", "0000000001")
  io.save("b", text)
  expect raise("b", 403) fails NotAScore {}
  expect io.read_text("b") == text and io.list_names(".") == ["b"]
}

test "only a higher score is written" {
  (score, after) = each((0, " 100"), (99, " 100"), (100, " 100"), (101, "101\n"))
  io.save("b", " 100")
  expect raise("b", score) == 100 and io.read_text("b") == after
}

test "a missing file means 0, and is only made for a higher score" {
  expect raise("b", 0) == 0 and not io.exists("b")
  expect raise("b", 15) == 0 and io.read_text("b") == "15\n"
}

test "of several games that save at once, the highest that succeeds is kept" {
  io.save("b", "100")
  scores: List<Size> = [403, 900, 50, 483]
  var saved = List<Size>()
  simulate(() => {
    saved = tasks.map(scores, score => max(raise("b", score), score) catch _ { 100 })
  })

  held = load("b")
  expect saved.all(score => score <= held) and (held == 100 or scores.has(held))
}

test "a power cut during a save leaves the old score or the new one" {
  io.save("b", "100")
  Disk.power_loss_after = each(0..10)
  is_saved = { raise("b", 403) == 100 } catch _ { false }
  Disk.restart(each(0..10))
  expect load("b") == 403 or (load("b") == 100 and not is_saved)
}
