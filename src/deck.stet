// The tutor's file of phrases. Each line is `situation | call`.
import unicode

pub data Phrase { situation: Text, call: Text }

// The phrases, in the order that they are to be introduced.
pub type Deck = List<Phrase> where it.size > 0

pub table Fault | message: LogLine {
  no_bar        | "expected a situation, a | and a call"
  extra_bar     | "there's more than one |"
  no_situation  | "there's no situation before the |"
  no_call       | "there's no call after the |"
}

pub type Error = bad_line(number: Int, fault: Fault) | listed_twice(number: Int) | no_phrases

Error is Shown {
  fn text(self) -> LogLine {
    match self {
      :bad_line(number, fault) => "line {number}: {fault.message}"
      :listed_twice(number) => "line {number}: this phrase is listed twice"
      :no_phrases => "the file has no phrases"
    }
  }
}

pub fn parse(text: Str, allows_duplicates: Bool = true) -> Deck {
  var phrases = List<Phrase>(), seen = Set<Phrase>()
  for index, raw_line in lines(text) {
    line = cleaned(raw_line)
    if line.is_empty() or is_comment(line) { continue }
    phrase = parse_phrase(line) catch fault { fail Error.bad_line(index + 1, fault) }
    if not allows_duplicates and not seen.add(phrase) { fail Error.listed_twice(index + 1) }
    phrases.push(phrase)
  }

  if phrases.is_empty() { fail Error.no_phrases }
  phrases
}

// Unlike `Str.lines`, this knows the line breaks that word processors write.
pub fn lines(text: Str) -> List<Str> {
  text.split_text("\r\n").flat_map(part => unicode.split_where(part, char => {
    char is '\n' | '\r' | '\u{b}' | '\u{c}' | '\u{85}' | '\u{2028}' | '\u{2029}'
  }))
}

// A # that's followed directly by a digit is a shirt number.
fn is_comment(line: Str) -> Bool { line.starts_with("#") and line.get(1) is not some('0'..='9') }

// The line has to have been cleaned.
pub fn parse_phrase(line: Str) -> Phrase {
  (situation, some(call)) = line.cut('|') else fail Fault.no_bar
  if call.has('|') { fail Fault.extra_bar }
  if situation.is_empty() { fail Fault.no_situation }
  if from_first_visible(call).is_empty() { fail Fault.no_call }
  Phrase { situation: situation.trim(), call: call.trim() }
}

// Lines that are canonically equivalent come out the same. That step is last, since a character
// that's dropped may have come between a letter and its accent.
pub fn cleaned(line: Str) -> Text { unicode.nfc(printable(from_first_visible(line))) }

// Leaves one space between words, and drops the invisible characters that would control a terminal.
// They come with pasted text, and a tutor who was asked to remove one couldn't find it.
fn printable(line: Str) -> Text {
  var kept = ""
  for char in line.chars {
    if char.is_space() or not char.is_unsafe_to_print() { kept.push_char(char) }
  }

  unicode.words(kept).join(" ")
}

// Skips whatever can't be seen, such as a byte-order mark. Later on, it may be part of a word.
fn from_first_visible(text: Str) -> Str {
  unicode.split_prefix_where(text, char => {
    char.is_space() or char.is_unsafe_to_print() or unicode.is_default_ignorable(char)
  }).1
}
