import unicode
import ./helpers { LineEnding, add_line, is_line_ending }
import ./lines { BadLine }
import ./pace { Answer, Kind, Prompt }

fn entries(saved: Progress) -> List<(Text, Text, Level)> {
  saved.map((phrase, level) => (phrase.situation, phrase.call, level))
}

test "lines keep their order and are cleaned, and blank ones are skipped" {
  text =
    "\u{feff}6|Man \t on|¡Cuidado!\r\n\n \u{200b}\n 1 | \u{200b}#9 is free |\u{200f} ¡Al nueve!"
  expect entries(parse(text))
    == [("Man on", "¡Cuidado!", :last), ("#9 is free", "¡Al nueve!", :first)]
}

test "an empty file has no progress" { expect parse(each("", "\n", "\u{feff}")).is_empty() }

test "the levels are numbered from 1 to 6" {
  number = each(1..=6)
  line = "{number} | One | Uno\n"
  expect parse(line).value_at(0).answer_time == 1s * (8 - number) and write(parse(line)) == line
}

test "a line with a bad level is refused with its number" {
  level = each("0", "7", "-1", "+3", "3.0", "3 4", "", "three", "# 3", "99999999999999999999")
  expect parse("3 | One | Uno\n\n{level} | Two | Dos") fails BadLine {
    number: 3,
    fault: :bad_level,
  }
}

test "a line with a part too few or too many is refused" {
  line = each("3", "# Ana", "3 | One", "3 | | Uno", "3 | One | \u{200b}", "3 | One | Uno | Un")
  expect parse(line) fails BadLine { number: 1, fault: :bad_parts }
}

test "a phrase that's listed twice is refused by the later line" {
  expect parse("3 | One | Uno\n\n4|One|Uno") fails BadLine { number: 3, fault: :listed_twice }
  expect parse("3 | One | Uno\n3 | One | Un\n3 | one | Uno").size == 3
}

// A line with no level is blank.
test "the kinds of line ending change no level and no line's number" (
  lines: List<(Level?, LineEnding)>,
) {
  var text = "", expected = ""
  for index, (level, ending) in lines {
    line = if level is some(saved) { "{Int(saved) + 1} | Situation | Call {index}" } else { "" }
    add_line(edit text, line, ending)
    if level is not none { expected += "{line}\n" }
  }

  expect write(parse(text)) == expected
  expect parse("{text}7 | One | Uno") fails BadLine { number, .. } and number == lines.size + 1
}

fn expect_read_back(phrases: Deck, level: Level) {
  saved = Map.of(phrases, phrase => (phrase, level))
  expect entries(parse(write(saved))) == entries(saved)
}

test "any phrase of a deck is read back as it was saved" (
  situation: Text,
  call: Text,
  level: Level,
) {
  expect_read_back(deck.parse("{situation}a|{call}b") catch _ { return }, level)
}

test "a phrase is read back with any unseen character at its edges" {
  for code in 0..0x110000 {
    char = Char.of(u32(code)) else continue
    is_unseen = char.is_space() or char.is_unsafe_to_print() or unicode.is_default_ignorable(char)
    if not is_unseen or is_line_ending(char) { continue }
    edge = "{char} {char}"
    expect_read_back(deck.parse("{edge}a{edge}|{edge}b{edge}\n{char}c{char}|{char}d{char}"), :third)
  }
}

test "a phrase is carried if a line has its situation and its call" {
  saved = parse("6 | Two | Dos\n2 | Gone | Ido\n5 | Three | Trés\n4|One|Uno")
  known = carried(saved, deck.parse("One | Uno\nTwo | Dos\nThree | Tres"))
  expect known.into_list() == [(1, :last), (0, :fourth)]
}

fn turn(phrase: Size, kind: Kind, answer: Answer = :said) -> Turn {
  Turn { prompt: Prompt { phrase, kind, start: 0s }, answer }
}

test "only phrases that were asked get a level, and they go last in order of their last repeats" {
  turns = [
    turn(0, :repeat(:third)),
    turn(1, :introduction),
    turn(2, :repeat(:last), :missed),
    turn(0, :repeat(:fourth)),
    turn(3, :introduction),
    turn(1, :repeat(:first)),
  ]
  levels = earned(turns, deck.parse("a | A\nb | B\nc | C\nd | D"))
  saved = parse("3 | a | A\n5 | z | Z\n6 | c | C\n2 | y | Y\n1 | x | X")
  expect write(merge(saved, levels))
    == "5 | z | Z\n2 | y | Y\n1 | x | X\n1 | c | C\n5 | a | A\n2 | b | B\n"
}

// Two spellings are one phrase, wherever phrases are compared, just if `is_same`.
fn expect_same_phrase(one: Str, other: Str, is_same: Bool) {
  for (first, second) in [("s{one} | c", "s{other} | c"), ("s | c{one}", "s | c{other}")] {
    (saved, phrases) = (parse("5 | {first}"), deck.parse(second))
    expect carried(saved, phrases).size == if is_same { 1 } else { 0 }
    expect merge(saved, earned([turn(0, :repeat(:first))], phrases)).size
      == if is_same { 1 } else { 2 }
    if is_same {
      expect parse("5 | {first}\n2 | {second}") fails BadLine { number: 2, fault: :listed_twice }
      expect deck.parse("{first}\n{second}", allows_duplicates: false) fails BadLine {
        number: 2,
        fault: :listed_twice,
      }
    }
  }
}

test "every character is the same as its canonical decomposition, and unlike its other forms" {
  for code in 0..0x110000 {
    char = Char.of(u32(code)) else continue
    if char.is_space() { continue }  // Every kind of space is cleaned to the same one.
    (text, decomposed) = ("{char}", unicode.nfd("{char}"))
    if decomposed != text { expect_same_phrase(text, decomposed, true) }
    for form in [unicode.nfkd(text), unicode.lower(decomposed)] {
      if form != decomposed and not form.has('|') and not unicode.is_default_ignorable(char) {
        expect_same_phrase(text, form, false)
      }
    }
  }
}

// The marks above and below a letter can come in either order. The last is dropped as it's read.
table Piece | text: Str {
  a         | "a"
  a_acute   | "\u{e1}"
  a_dotted  | "\u{1ea1}"
  acute     | "\u{301}"
  dot_below | "\u{323}"
  direction | "\u{200e}"
}

type Spelling = List<Piece> where it.size <= 4

test "two spellings are one phrase just if they're canonically equivalent" (
  one: Spelling,
  other: Spelling,
) {
  spelled = [one, one.reversed(), other].map(pieces => pieces.map(piece => piece.text).join(""))
  seen = spelled.map(text => unicode.nfd(text.replace(Piece.direction.text, "")))
  expect_same_phrase(spelled[0], seen[0], true)
  for at in 1..3 {
    expect_same_phrase(spelled[0], spelled[at], seen[0] == seen[at])
  }
}
