// The tutor's file of phrases. Each line is `situation | call`, or a comment.
import ./lines { Fault }
import ./phrase { Phrase }

// The phrases, in the order that they are to be introduced.
pub type Deck = List<Phrase> where it.size > 0

pub data NoPhrases {}

NoPhrases is Shown {
  fn text(self) -> LogLine { "the file has no phrases" }
}

pub fn parse(text: Str, allows_duplicates: Bool = true) -> Deck {
  var phrases = List<Phrase>(), seen = Set<Phrase>()
  lines.read_each(text, line => {
    if is_comment(line) { return }
    phrase = Phrase.parse(line)
    if not allows_duplicates and not seen.add(phrase) { fail Fault.listed_twice }
    phrases.push(phrase)
  })

  if phrases.is_empty() { fail NoPhrases {} }
  phrases
}

// A # that's followed directly by a digit is a shirt number.
fn is_comment(line: Str) -> Bool { line.starts_with("#") and line.get(1) is not some('0'..='9') }
