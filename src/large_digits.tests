// The bars that a calculator lights for each digit. They go clockwise from a at the top, and g is
// the middle one. The 1 has a shape of its own.
const lit_bars = [
  (0, "abcdef"),
  (2, "abdeg"),
  (3, "abcdg"),
  (4, "bcfg"),
  (5, "acdfg"),
  (6, "acdefg"),
  (7, "abc"),
  (8, "abcdefg"),
  (9, "abcdfg"),
]

// The column and row of the middle of each bar.
const bars = [
  ("a", 2, 0),
  ("b", 4, 1),
  ("c", 4, 3),
  ("d", 2, 4),
  ("e", 0, 3),
  ("f", 0, 1),
  ("g", 2, 2),
]

test "each digit has the bars that it has on a calculator" {
  for (digit, expected) in lit_bars {
    cells = rows("{digit}").map(row => row.char_list())
    lit = bars.filter(((_, column, row)) => cells[row][column] == '█')
    expect lit.map(bar => bar.0).join("") == expected
  }
}

test "the digits look like this" {
  expect rows("0123456789") == [
    "██████    ██    ██████  ██████  ██  ██  ██████  ██████  ██████  ██████  ██████",
    "██  ██  ████        ██      ██  ██  ██  ██      ██          ██  ██  ██  ██  ██",
    "██  ██    ██    ██████    ████  ██████  ██████  ██████      ██  ██████  ██████",
    "██  ██    ██    ██          ██      ██      ██  ██  ██      ██  ██  ██      ██",
    "██████  ██████  ██████  ██████      ██  ██████  ██████      ██  ██████  ██████",
  ]
}
