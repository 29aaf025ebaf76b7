// A phrase, which both files write as `situation | call`.
import ./lines { Fault }

pub data Phrase { situation: Text, call: Text }

// The text has to be clean, as a line from `lines.read_each` is.
pub fn Phrase.parse(text: Str) -> Phrase {
  (situation, some(call)) = text.cut('|') else fail Fault.no_bar
  if call.has('|') { fail Fault.extra_bar }
  if situation.is_empty() { fail Fault.no_situation }
  if lines.from_first_visible(call).is_empty() { fail Fault.no_call }
  Phrase { situation: situation.trim(), call: call.trim() }
}
