// Digits that can be read from a few meters away.

pub const height = 5

// Each # is drawn as two cells, which is about square.
table dots(char: Char) -> [Str; 5] {
  '0'  => ["###", "# #", "# #", "# #", "###"]
  '1'  => [" # ", "## ", " # ", " # ", "###"]
  '2'  => ["###", "  #", "###", "#  ", "###"]
  '3'  => ["###", "  #", " ##", "  #", "###"]
  '4'  => ["# #", "# #", "###", "  #", "  #"]
  '5'  => ["###", "#  ", "###", "  #", "###"]
  '6'  => ["###", "#  ", "###", "# #", "###"]
  '7'  => ["###", "  #", "  #", "  #", "  #"]
  '8'  => ["###", "# #", "###", "# #", "###"]
  '9'  => ["###", "# #", "###", "  #", "###"]
  ':'  => [" ", "#", " ", "#", " "]
  else => panic("a countdown has only digits and a colon")
}

// Returns rows of equal width.
pub fn rows(countdown: Str) -> List<Text> {
  List.filled_by(height, row => {
    countdown.char_list()
      .map(char => dots(char)[row])
      .join(" ")
      .replace(" ", "  ")
      .replace("#", "██")
  })
}

expect rows("1:7") == [
  "  ██        ██████",
  "████    ██      ██",
  "  ██            ██",
  "  ██    ██      ██",
  "██████          ██",
]
