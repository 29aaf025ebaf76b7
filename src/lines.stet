// How lines are split, cleaned, numbered and refused, in both the file of phrases and the progress
// file.
import unicode

pub table Fault | message: LogLine {
  no_bar        | "expected a situation, a | and a call"
  extra_bar     | "there's more than one |"
  no_situation  | "there's no situation before the |"
  no_call       | "there's no call after the |"
  bad_parts     | "expected a level, a |, a situation, a | and a call"
  bad_level     | "expected a level from 1 to 6 before the first |"
  listed_twice  | "this phrase is listed twice"
}

pub data BadLine { number: Int, fault: Fault }

BadLine is Shown {
  fn text(self) -> LogLine { "line {@number}: {@fault.message}" }
}

// Cleans each line, and passes it to `read_line` unless it's blank. The first fault ends the
// reading, and is given its line's number.
pub fn read_each(text: Str, read_line: fn(Str) fails Fault) {
  for index, raw_line in split(text) {
    line = cleaned(raw_line)
    if line.is_empty() { continue }
    read_line(line) catch fault { fail BadLine { number: index + 1, fault } }
  }
}

// Unlike `Str.lines`, this knows the line breaks that word processors write.
fn split(text: Str) -> List<Str> {
  text.split_text("\r\n").flat_map(part => unicode.split_where(part, char => {
    char is '\n' | '\r' | '\u{b}' | '\u{c}' | '\u{85}' | '\u{2028}' | '\u{2029}'
  }))
}

// Lines that are canonically equivalent come out the same. That step is last, since a character
// that's dropped may have come between a letter and its accent.
fn cleaned(line: Str) -> Text { unicode.nfc(printable(from_first_visible(line))) }

// Leaves one space between words, and drops the invisible characters that would control a terminal.
// They come with pasted text, and a tutor who was asked to remove one couldn't find it.
fn printable(line: Str) -> Text {
  var kept = ""
  for char in line.chars {
    if char.is_space() or not char.is_unsafe_to_print() { kept.push_char(char) }
  }

  unicode.words(kept).join(" ")
}

// Skips whatever can't be seen, such as a byte-order mark. Later on, it may be part of a word.
pub fn from_first_visible(text: Str) -> Str {
  unicode.split_prefix_where(text, char => {
    char.is_space() or char.is_unsafe_to_print() or unicode.is_default_ignorable(char)
  }).1
}
