// The file that holds the best score, which other games may be using too.
import io

const max_digits = 9
pub type Score = Size where it <= 999_999_999

// The screen stands still during a save, so this is all the time that another game's lock gets.
const lock_wait = 1s

pub type NotAScore {}

fn parse(contents: [u8]) -> Size? {
  digits = contents.trim()
  if digits.is_empty() { return 0 }
  if digits.size > max_digits { return none }
  try digits.parse_digits(10)
}

pub fn load(path: Path) -> Size {
  stat = io.stat(path) else return 0

  // A pipe might never answer, and a huge file might not fit in memory. Any piece of a good file
  // parses by itself, so the first one that doesn't ends the reading.
  if stat.kind is not :file { fail NotAScore {} }
  var contents = List<u8>()
  io.open(path).read_with(piece => {
    if parse(piece) is none { fail NotAScore {} }
    contents.extend(piece)
  })

  parse(contents) else fail NotAScore {}
}

// Saves the score if it's higher than what the file holds now. Returns what the file held.
pub fn raise(path: Path, score: Score) -> Size {
  claim never uses files except [files.read, io.update]

  // Looking first means that a file which needs no change needn't be writable, or even exist.
  var held = load(path)
  if score <= held { return held }
  io.update(path, wait: lock_wait, saved => {
    // What's written is never lower than what's there, and nothing replaces anything but a score.
    claim if succeeds {
      parse(saved else []) is some(was) and parse(result) == max(was, score)
    }

    contents = saved else []
    held = parse(contents) else fail NotAScore {}
    if score > held { copy "{score}\n".bytes } else { copy contents }
  })

  held
}
