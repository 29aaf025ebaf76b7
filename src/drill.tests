import ./pace { Kind }
import ./planner { Carried }

// Plays a whole session. The answers are used in turn, and after the last every call is said.
fn play(
  length: Duration,
  phrase_count: Size,
  answers: [Answer] = [],
  carried: Carried = Map(),
) -> List<Turn> {
  var drill = Drill.new(Bounds { length, phrase_count, carried })
  while drill.current is not none { drill.advance(answers.get(drill.turns.size) else :said) }
  drill.turns
}

fn timetable(turns: [Turn]) -> List<(Int, Kind)> {
  turns.map(turn => (turn.prompt.start.seconds(), turn.prompt.kind))
}

test "a phrase comes back at growing intervals" {
  expect timetable(play(5m, 1)) == [
    (0, :introduction),
    (23, :repeat(:first)),
    (65, :repeat(:second)),
    (136, :repeat(:third)),
    (266, :repeat(:fourth)),
  ]
}

test "a missed phrase starts again from the first level" {
  expect timetable(play(4m, 1, [:said, :said, :said, :missed])[3..])
    == [(136, :repeat(:third)), (161, :repeat(:first)), (203, :repeat(:second))]
}

type Seconds = Int where 120 <= it <= 1800
type PhraseCount = Int where 1 <= it <= 30

test "prompts don't overlap or pass the end" (
  seconds: Seconds,
  count: PhraseCount,
  answers: List<Answer>,
) {
  var free_at = 0s
  for turn in play(1s * seconds, count, answers) {
    expect turn.prompt.start >= free_at
    free_at = turn.prompt.end()
  }

  expect 0s < free_at <= 1s * seconds
}

fn expect_first_repeats(turns: [Turn]) {
  for turn in turns {
    expect turns.count(other => other.prompt.phrase == turn.prompt.phrase) >= 3
  }
}

test "every phrase that's introduced is asked twice" (
  seconds: Seconds,
  count: PhraseCount,
  answers: List<Answer>,
) {
  expect_first_repeats(play(1s * seconds, count, answers))
}

test "a player who misses everything still gets every first repeat" {
  for seconds in 120..600 {
    expect_first_repeats(play(1s * seconds, 30, List.filled(99, Answer.missed)))
  }
}

fn introductions(turns: [Turn]) -> Int { turns.count(turn => turn.prompt.kind is :introduction) }

test "a player who struggles is given fewer new phrases" {
  expect introductions(play(20m, 30)) == 21
  expect introductions(play(20m, 30, List.filled(200, Answer.missed))) == 3
}

// Each time that a phrase is said, it then really waits at least as long as it just did.
fn expect_growing_waits(turns: [Turn]) {
  for phrase in 0..introductions(turns) {
    own = turns.filter(turn => turn.prompt.phrase == phrase)
    waits = List.filled_by(own.size - 1, at => own[at + 1].prompt.start - own[at].prompt.end())
    for at in 1..waits.size {
      if own[at].answer is :said { expect waits[at] >= waits[at - 1] }
    }
  }
}

test "for a player who misses nothing, the real gaps never shrink, however busy the session is" {
  expect_growing_waits(play(30m, each(1..40)))
}

test "a first repeat that's held up by two misses isn't followed by a shorter wait" {
  // Two short prompts of the last level are missed just before phrase 22 is introduced.
  turns = play(22m, 23, List.filled(116, Answer.said) + [:missed, :missed])
  own = turns.filter(turn => turn.prompt.phrase == 22)
  expect own[1].prompt.start - own[0].prompt.end() == 36s
  expect_growing_waits(turns)
}

// Misses are sparse here, since a player who misses often never reaches the long gaps.
test "whatever is missed, a phrase that's said never waits less" (stretches: List<u8>) {
  answers = stretches.flat_map(said => List.filled(said % 64, Answer.said) + [:missed])
  expect_growing_waits(play(30m, 30, answers))
}

test "until the last minutes, a missed phrase is back within a minute" (answers: List<Answer>) {
  turns = play(20m, 30, answers + answers + answers)
  for at, turn in turns {
    if turn.answer is :said or turn.prompt.end() > 17m { continue }
    next = turns[at + 1..].first_where(later => later.prompt.phrase == turn.prompt.phrase)
      else panic("it never came back")
    expect next.prompt.kind == :repeat(:first) and next.prompt.start <= turn.prompt.end() + 1m
  }
}

test "carried phrases come lowest level first, and every fourth is a new one" {
  carried: Carried = Map.of_pairs([(4, :fourth), (0, :last), (3, :first), (1, :fourth), (5, :last)])
  turns = play(5m, 7, [], carried)[..8]
  expect turns.map(turn => turn.prompt.phrase) == [3, 4, 1, 2, 0, 3, 2, 5]
  expect timetable(turns) == [
    (0, :repeat(:first)),
    (12, :repeat(:fourth)),
    (21, :repeat(:fourth)),
    (30, :introduction),
    (38, :repeat(:last)),
    (45, :repeat(:second)),
    (56, :repeat(:first)),
    (68, :repeat(:last)),
  ]
}

test "a carried phrase that's missed starts again from the first level" {
  expect timetable(play(2m, 1, [:missed], Map.of_pairs([(0, :last)])))
    == [(0, :repeat(:last)), (22, :repeat(:first)), (64, :repeat(:second))]
}

test "however many phrases are carried, every new one that's introduced is asked twice" (
  seconds: Seconds,
  levels: List<Level>,
  answers: List<Answer>,
) {
  carried: Carried = Map.of_pairs(List.filled_by(levels.size, at => (2 * at, levels[at])))
  turns = play(1s * seconds, 2 * levels.size + 1, answers, carried)
  expect_first_repeats(turns.filter(turn => turn.prompt.phrase % 2 == 1))
}

// One phrase and three minutes. It's introduced at 0s, and its repeats start at 23s, 65s and 136s.
fn after_turns(count: Int) -> Drill {
  var drill = Drill.new(Bounds { length: 3m, phrase_count: 1 })
  for _ in 0..count { drill.advance(:said) }
  drill
}

// The first repeat ends at 35s, and the second is allowed its gap of 30s and then 12s.
test "a prompt's session can be shortened as far as it and the owed repeats fit" {
  (count, shortest) = each((0, 77s), (1, 77s), (2, 76s), (3, 146s))
  var drill = after_turns(count)
  expect not drill.set_length_in_prompt(shortest - 1s) and drill == after_turns(count)
  expect drill.set_length_in_prompt(shortest) and drill.bounds.length == shortest
  expect drill.current == after_turns(count).current
}

test "a rest's session can be shortened as far as the owed repeats fit, but not into the past" {
  (count, now, shortest) = each((1, 10s, 77s), (2, 40s, 76s), (3, 100s, 100s))
  var drill = after_turns(count)
  expect not drill.set_length_in_rest(shortest - 1s, now) and drill == after_turns(count)
  expect drill.set_length_in_rest(shortest, now) and drill.bounds.length == shortest
  expect (drill.current is none) == (count == 3)
}

test "a missed phrase that had no room comes back as soon as a rest is lengthened" {
  var drill = after_turns(3)
  expect drill.set_length_in_prompt(150s)
  drill.advance(:missed)
  expect drill.current is none
  now = each(150s, 170s)
  expect drill.set_length_in_rest(4m, now)
  expect drill.current == Prompt { phrase: 0, kind: :repeat(:first), start: max(now, 161s) }
}
