import ./pace { Kind }

// Plays a whole session. The answers are used in turn, and after the last every call is said.
fn play(length: Duration, phrase_count: Size, answers: [Answer] = []) -> List<Turn> {
  var drill = Drill.new(Bounds { length, phrase_count })
  while drill.current is not none { drill.advance(answers.get(drill.turns.size) else :said) }
  drill.turns
}

fn timetable(turns: [Turn]) -> List<(Int, Kind)> {
  turns.map(turn => (turn.prompt.start.seconds(), turn.prompt.kind))
}

test "a phrase comes back at growing intervals" {
  expect timetable(play(5m, 1)) == [
    (0, :introduction),
    (23, :repeat(:first)),
    (65, :repeat(:second)),
    (136, :repeat(:third)),
    (266, :repeat(:fourth)),
  ]
}

test "a missed phrase starts again from the first level" {
  expect timetable(play(4m, 1, [:said, :said, :said, :missed])[3..])
    == [(136, :repeat(:third)), (161, :repeat(:first)), (203, :repeat(:second))]
}

type Seconds = Int where 120 <= it <= 1800
type PhraseCount = Int where 1 <= it <= 30

test "prompts don't overlap or pass the end" (
  seconds: Seconds,
  count: PhraseCount,
  answers: List<Answer>,
) {
  var free_at = 0s
  for turn in play(1s * seconds, count, answers) {
    expect turn.prompt.start >= free_at
    free_at = turn.prompt.end()
  }

  expect 0s < free_at <= 1s * seconds
}

fn expect_first_repeats(turns: [Turn]) {
  for turn in turns {
    expect turns.count(other => other.prompt.phrase == turn.prompt.phrase) >= 3
  }
}

test "every phrase that's introduced is asked twice" (
  seconds: Seconds,
  count: PhraseCount,
  answers: List<Answer>,
) {
  expect_first_repeats(play(1s * seconds, count, answers))
}

test "a player who misses everything still gets every first repeat" {
  for seconds in 120..600 {
    expect_first_repeats(play(1s * seconds, 30, List.filled(99, Answer.missed)))
  }
}

fn introductions(turns: [Turn]) -> Int { turns.count(turn => turn.prompt.kind is :introduction) }

test "a player who struggles is given fewer new phrases" {
  expect introductions(play(20m, 30)) == 21
  expect introductions(play(20m, 30, List.filled(200, Answer.missed))) == 3
}

test "for a player who misses nothing, the real gaps never shrink, however busy the session is" {
  turns = play(30m, each(1..40))
  for phrase in 0..introductions(turns) {
    prompts = turns.map(turn => turn.prompt).filter(prompt => prompt.phrase == phrase)
    gaps = List.filled_by(prompts.size - 1, at => prompts[at + 1].start - prompts[at].end())
    expect gaps.is_sorted()
  }
}

test "until the last minutes, a missed phrase is back within a minute" (answers: List<Answer>) {
  turns = play(20m, 30, answers + answers + answers)
  for at, turn in turns {
    if turn.answer is :said or turn.prompt.end() > 17m { continue }
    next = turns[at + 1..].first_where(later => later.prompt.phrase == turn.prompt.phrase)
      else panic("it never came back")
    expect next.prompt.kind == :repeat(:first) and next.prompt.start <= turn.prompt.end() + 1m
  }
}
