// Counts the keys that have been read, but that the view hasn't had yet. The event loop runs the
// view after each of them, and only shows what it drew after the last.
import extra/term_ui as ui
import extra/tui { InputParser }

pub shared port KeyCount = Tally { count_read, note_handled, has_more }

default KeyCount = Tally { parser: InputParser.new(ui.Options {}.max_paste_bytes) }

type Tally { parser: InputParser, keys: Size = 0 }

// A key too few only wastes a picture, but one too many would leave the screen blank.
fn Tally.count_read(edit self, bytes: [u8]) {
  // The event loop may have given up on a sequence that was cut short, and so find other keys.
  var is_in_doubt = @parser.is_waiting()
  @parser.push(bytes)
  @keys = 0
  while @parser.next() is some(event) {
    if event is :key(_, :plain) and not is_in_doubt { @keys += 1 }

    // It also draws a frame after Ctrl-Z, before it goes on with the rest.
    if event is :key(_, :ctrl) { is_in_doubt = true }
  }
}

// Call this for each key that the view gets.
fn Tally.note_handled(edit self) {
  if @keys > 0 { @keys -= 1 }
}

fn Tally.has_more(self) -> Bool { @keys > 0 }
