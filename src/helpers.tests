import ./planner { Bounds, Carried }
import ./session { Session }

// A five-minute session that has just started. With one phrase, that's introduced at 0s, and its
// first repeat runs from 23s to 35s.
pub fn started(phrase_count: Size = 1, carried: Carried = Map()) -> Session {
  var fresh = Session.new(Bounds { length: 5m, phrase_count, carried })
  fresh.start(Moment.epoch())
  fresh
}

// Lets time pass, a tenth of a second at a time.
pub fn wait(edit running: Session, time: Duration) {
  for _ in 0..time / 100ms { running.tick(100ms) }
}

pub table LineEnding  | text: Str {
  lf                  | "\n"
  cr_lf               | "\r\n"
  cr                  | "\r"
  vertical_tab        | "\u{b}"
  form_feed           | "\u{c}"
  next_line           | "\u{85}"
  line_separator      | "\u{2028}"
  paragraph_separator | "\u{2029}"
}

// Adds a line to a file's text.
pub fn add_line(edit text: Text, line: Str, ending: LineEnding) {
  // Without this space, two endings would read as one CR LF.
  if text.ends_with("\r") and line.is_empty() and ending is :lf { text += " " }
  text += "{line}{ending.text}"
}

pub fn is_line_ending(char: Char) -> Bool { LineEnding.all.any(ending => ending.text == "{char}") }
