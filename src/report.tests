import ./planner { Bounds, Carried }
import ./helpers { started, wait }

fn deck_of(size: Int) -> Deck {
  List.filled_by(size, at => Phrase { situation: "situation {at}", call: "call {at}" })
}

// Marks a miss at each of these seconds, and stops at `end`.
fn ridden(phrase_count: Size, misses: [Int], end: Duration, carried: Carried = Map()) -> Session {
  var session = started(phrase_count, carried)
  for second in misses {
    wait(edit session, 1s * second - session.clock)
    session.mark_miss()
  }

  wait(edit session, end - session.clock)
  session.stop()
  session
}

test "every phrase is in one group, with its answers in order" {
  // Phrase 0 is asked at 24s and 60s, 1 at 36s and 2 at 48s. Phrase 3 is introduced at 72s.
  expected = """
    Phrase drill, today
    Time:     1:25 of 5:00
    Phrases:  4 of 6 introduced
    Repeats:  4 asked, 2 marked as missed

    Still being missed
      call 2  (situation 2)
          ✗   missed 1 of 1, now 7s to answer

    Missed, then said
      call 0  (situation 0)
          ✗ ✓   missed 1 of 2, now 6s to answer

    Never missed
      call 1  (situation 1)
          ✓   missed 0 of 1, now 6s to answer

    Introduced, but not asked
      call 3  (situation 3)

    Not reached
      call 4  (situation 4)
      call 5  (situation 5)

    """
  expect write(ridden(6, [25, 49], 85s), deck_of(6), "today") == expected
}

test "within a group, the phrase with the most misses is first" {
  // Phrase 0 is asked at 23s, and 1 at 35s and 62s.
  text = write(ridden(2, [24, 36, 63], 5m), deck_of(2), "today")
  expect text.lines().last_items(4) == [
    "  call 1  (situation 1)",
    "      ✗ ✗ ✓ ✓ ✓   missed 2 of 5, now 4s to answer",
    "  call 0  (situation 0)",
    "      ✗ ✓ ✓ ✓   missed 1 of 4, now 4s to answer",
  ]
}

// The pattern of misses repeats. An hour gives long rows of marks, or long lists of phrases.
test "a long session's report has every answer of every phrase" (pattern: List<Bool>) {
  phrase_count = each(2, 40)
  var session = Session.new(Bounds { length: 1h, phrase_count })
  var marks = List.filled(phrase_count, Text()), asked = 0
  session.start(Moment.epoch())
  while session.drill.current is some(prompt) {
    while session.showing() is none { session.tick(250ms) }
    if prompt.kind is :repeat(_) {
      is_missed = not pattern.is_empty() and pattern[asked % pattern.size]
      if is_missed { session.mark_miss() }
      marks[prompt.phrase] += if is_missed { "✗ " } else { "✓ " }
      asked += 1
    }

    while session.showing() == prompt { session.tick(250ms) }
  }

  text = write(session, deck_of(phrase_count), "today")
  for at, row in marks {
    name_line = "  call {at}  (situation {at})\n"
    expect text.count(name_line) == 1
    if not row.is_empty() { expect text.contains("{name_line}      {row}  missed") }
  }
}

test "carried phrases are counted apart, and ties keep the deck's order" {
  // Phrases 5, 3 and 1 are asked at 0s, 11s and 21s, 2 is introduced at 30s, and 6 is stopped.
  carried: Carried = Map.of_pairs([(6, :last), (5, :second), (3, :third), (1, :fourth), (0, :last)])
  expected = """
    Phrase drill, today
    Time:     0:40 of 5:00
    Phrases:  1 of 2 introduced
    Carried:  3 of 5 asked
    Repeats:  3 asked, 1 marked as missed

    Still being missed
      call 1  (situation 1)
          ✗   missed 1 of 1, was 4s, now 7s to answer

    Never missed
      call 3  (situation 3)
          ✓   missed 0 of 1, was 5s, now 4s to answer
      call 5  (situation 5)
          ✓   missed 0 of 1, was 6s, now 5s to answer

    Introduced, but not asked
      call 2  (situation 2)

    Carried, but not asked
      call 0  (situation 0)
      call 6  (situation 6)

    Not reached
      call 4  (situation 4)

    """
  expect write(ridden(7, [22], 40s, carried), deck_of(7), "today") == expected
}
