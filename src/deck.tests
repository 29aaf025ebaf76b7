const spanish: [u8] = embed "../phrases/spanish.txt"

test "phrases keep their order, and comments and blank lines are skipped" {
  expect parse("# Calls\n\nBehind you | ¡Atrás!\n  # Later\nMark the #9|¡Al nueve!") == [
    Phrase { situation: "Behind you", call: "¡Atrás!" },
    Phrase { situation: "Mark the #9", call: "¡Al nueve!" },
  ]
}

test "a file from a word processor is tidied" {
  expect parse("\u{feff}# Calls\r\nBehind\t\u{a0}you |\u{200f} 後ろ\u{7}\r\n")
    == [Phrase { situation: "Behind you", call: "後ろ" }]
}

test "a bad line is refused with its number" {
  expect parse("a | b\n\nc") fails :bad_line(3, :no_bar)
  expect parse("a | b | c") fails :bad_line(1, :extra_bar)
  expect parse("\u{a0}| b") fails :bad_line(1, :no_situation)
  expect parse("a | \u{7}") fails :bad_line(1, :no_call)
}

test "a file with no phrases is refused" { expect parse(each("", "# a | b\n")) fails :no_phrases }

test "whatever is read is safe to print" (situation: Text, call: Text) {
  for phrase in parse("a{situation}|{call}b") catch _ { return } {
    for char in (phrase.situation + phrase.call).chars { expect not char.is_unsafe_to_print() }
  }
}

test "the sample file is read" { expect parse(spanish.utf8_lossy()).size == 20 }

test "a line that looks blank, or like a comment, is skipped" {
  // The second file of two that were joined has its own byte-order mark.
  expect parse("a | b\n\u{200b}\n\u{feff}# situation | call\n")
    == [Phrase { situation: "a", call: "b" }]
}

test "no invisible character makes a line, a comment or a call into something else" {
  for code in 0..0x110000 {
    char = Char.of(u32(code)) else continue
    if not unicode.is_default_ignorable(char) { continue }
    expect parse("{char}\n{char} {char}# x | y\n{char}a | b")
      == [Phrase { situation: "a", call: "b" }]
    expect parse("{char} | b") fails :bad_line(1, :no_situation)
    expect parse("a | {char}") fails :bad_line(1, :no_call)
  }
}

test "the joiners that spell a word are kept" {
  call = each("می\u{200c}روم", "ශ්\u{200d}රී", "⚽\u{fe0f}")
  expect parse("a | {call}")[0].call == call
}
