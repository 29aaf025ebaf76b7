import unicode
import ./helpers { LineEnding, add_line, is_line_ending }
import ./lines { BadLine }

const spanish: [u8] = embed "../phrases/spanish.txt"

test "phrases keep their order, and comments and blank lines are skipped" {
  expect parse("# Calls\n\nBehind you | ¡Atrás!\n  # Later\nMark the #9|¡Al nueve!") == [
    Phrase { situation: "Behind you", call: "¡Atrás!" },
    Phrase { situation: "Mark the #9", call: "¡Al nueve!" },
  ]
}

test "a file from a word processor is tidied" {
  expect parse("\u{feff}# Calls\r\nBehind\t\u{a0}you |\u{200f} 後ろ\u{7}\r\n")
    == [Phrase { situation: "Behind you", call: "後ろ" }]
}

test "a bad line is refused with its number" {
  expect parse("a | b\n\nc") fails BadLine { number: 3, fault: :no_bar }
  expect parse("a | b | c") fails BadLine { number: 1, fault: :extra_bar }
  expect parse("\u{a0}| b") fails BadLine { number: 1, fault: :no_situation }
  expect parse("a | \u{7}") fails BadLine { number: 1, fault: :no_call }
}

test "a phrase that's listed twice is refused only on request" {
  text = "a | b\n# Again\na | c\na|b"
  expect parse(text).size == 3
  expect parse(text, allows_duplicates: false) fails BadLine { number: 4, fault: :listed_twice }
}

test "a file with no phrases is refused" { expect parse(each("", "# a | b\n")) fails NoPhrases {} }

test "whatever is read is safe to print" (situation: Text, call: Text) {
  for phrase in parse("a{situation}|{call}b") catch _ { return } {
    for char in (phrase.situation + phrase.call).chars { expect not char.is_unsafe_to_print() }
  }
}

test "the sample file is read" { expect parse(spanish.utf8_lossy()).size == 20 }

test "a line that looks blank, or like a comment, is skipped" {
  // The second file of two that were joined has its own byte-order mark.
  expect parse("a | b\n\u{200b}\n\u{feff}# situation | call\n")
    == [Phrase { situation: "a", call: "b" }]
}

test "no invisible character makes a line, a comment or a call into something else" {
  for code in 0..0x110000 {
    char = Char.of(u32(code)) else continue
    if not unicode.is_default_ignorable(char) { continue }
    expect parse("{char}\n{char} {char}# x | y\n{char}a | b")
      == [Phrase { situation: "a", call: "b" }]
    expect parse("{char} | b") fails BadLine { number: 1, fault: :no_situation }
    expect parse("a | {char}") fails BadLine { number: 1, fault: :no_call }
  }
}

test "the joiners that spell a word are kept" {
  call = each("می\u{200c}روم", "ශ්\u{200d}රී", "⚽\u{fe0f}")
  expect parse("a | {call}")[0].call == call
}

// Pasted right-to-left text has such marks around its numbers.
test "a character that's dropped doesn't come between a # and its digit" {
  expect parse("#\u{200e}9 is free | b")[0].situation == "#9 is free"
}

type Digit = Int where 0 <= it <= 9
type Opening = word | number | shirt_number(Digit)
type Remark = bare | spaced | word | doubled

// What the tutor meant by a line.
type Line = blank | comment(Remark, has_call: Bool) | phrase(Opening) | forgotten_call(Opening)

// How a line is indented.
table Margin | text: Str {
  flush      | ""
  spaces     | "  "
  tab        | "\t"
  invisible  | "\u{feff}"
}

fn situation_on(number: Int, opening: Opening) -> Text {
  match opening {
    :word => "Mark #{number}"
    :number => "{number} against one"
    :shirt_number(digit) => "#{digit}{number} is free"
  }
}

fn written(line: Line, number: Int) -> Text {
  match line {
    :blank => ""
    :comment(remark, has_call) => {
      words = match remark {
        :bare => "#"
        :spaced => "# {number} is free"
        :word => "#Defending"
        :doubled => "##{number}"
      }

      if has_call { "{words}| Call" } else { words }
    }
    :phrase(opening) => "{situation_on(number, opening)} | Call {number}"
    :forgotten_call(opening) => situation_on(number, opening)
  }
}

test "each line is taken, refused by its number, or skipped, as the tutor meant it" (
  lines: List<(Margin, Line, LineEnding)>,
) {
  var text = "", phrases = List<Phrase>(), first_bad: Int? = none
  for index, (margin, line, ending) in lines {
    number = index + 1
    add_line(edit text, "{margin.text}{written(line, number)}", ending)
    if line is :forgotten_call(_) and first_bad is none { first_bad = number }
    if line is :phrase(opening) {
      phrases.push(Phrase { situation: situation_on(number, opening), call: "Call {number}" })
    }
  }

  if first_bad is some(number) {
    expect parse(text) fails BadLine { number: refused, fault: :no_bar } and refused == number
  } else if phrases.is_empty() {
    expect parse(text) fails NoPhrases {}
  } else {
    expect parse(text) == phrases
  }
}

test "of all characters, only 0 to 9 keep a # from beginning a comment" {
  var text = ""
  for code in 0..0x110000 {
    char = Char.of(u32(code)) else continue
    if not is_line_ending(char) { text += "#{char} | Call\n" }
  }

  expect parse(text).map(phrase => phrase.situation) == List.filled_by(10, digit => "#{digit}")
}

test "of all characters, just the line endings end a comment" {
  var text = ""
  for code in 0..0x110000 {
    char = Char.of(u32(code)) else continue
    text += "# Note{char}{code} | Call\n"
  }

  expect parse(text).map(phrase => phrase.situation.to_int())
    == [0xa, 0xb, 0xc, 0xd, 0x85, 0x2028, 0x2029]
}
