test "the gap doubles and the answering time drops by a second, up to the last level" {
  var level = Level.first, seen = List<(Duration, Duration)>()
  for _ in 0..7 {
    seen.push((level.gap, level.answer_time))
    level = level.after(:said)
  }

  expect seen == [(15s, 7s), (30s, 6s), (1m, 5s), (2m, 4s), (4m, 3s), (8m, 2s), (8m, 2s)]
}

test "a miss goes back to the first level" { expect each(Level.all).after(:missed) == :first }

test "a repeat counts down, reveals the call, and ends with a blank" {
  prompt = Prompt { phrase: 0, kind: :repeat(:third), start: 20s }
  expect prompt.stage(19s) == :resting(1s)
  expect prompt.stage(20s) == :answering(5s)
  expect prompt.stage(24999ms) == :answering(1ms)
  expect prompt.stage(each(25s, 28999ms)) == :revealing
  expect prompt.stage(29s) == :blank
  expect prompt.end() == 30s
}

test "an introduction shows the call from the start" {
  prompt = Prompt { phrase: 0, kind: :introduction, start: 0s }
  expect prompt.stage(0s) == :studying(7s)
  expect prompt.stage(7s) == :blank
  expect prompt.end() == 8s
}
