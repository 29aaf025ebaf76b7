import ./helpers { started, wait }

fn answers(session: Session) -> List<Answer> {
  session.drill.turns.filter(turn => turn.prompt.kind is :repeat(_)).map(turn => turn.answer)
}

test "the clock stands still before the start and during a pause" {
  var session = Session.new(Bounds { length: 5m, phrase_count: 1 })
  wait(edit session, 1m)
  session.start()
  wait(edit session, 3s)
  session.toggle_pause()
  wait(edit session, 1m)
  session.toggle_pause()
  wait(edit session, 1s)
  expect session.clock == 4s
}

test "with no keys, the session runs to its last prompt" {
  var session = started()
  wait(edit session, 5m)
  expect session.status == :over and session.clock == 275s
  expect answers(session) == [:said, :said, :said, :said]
}

test "a miss counts from the first moment of a repeat to the last, and leaves it on the screen" {
  var session = started()
  wait(edit session, each(23s, 31s, 34900ms))
  session.mark_miss()
  session.mark_miss()
  expect session.showing()?.start == 23s
  wait(edit session, 40s)
  expect answers(session) == [:missed, :said]
}

test "nothing can be missed during an introduction or a rest" {
  var session = started()
  wait(edit session, each(0s, 7s, 22900ms, 35s))
  session.mark_miss()
  wait(edit session, 5m)
  expect answers(session) == [:said, :said, :said, :said]
}

test "nothing can be missed until the clock reaches one second, however long a pause takes" {
  var session = started(carried: Map.of_pairs([(0, :fifth)]))
  time = each(0s, 900ms, 1s)
  wait(edit session, time)
  session.toggle_pause()
  wait(edit session, 5s)
  session.mark_miss()
  expect (session.answer is :missed) == (time == 1s)
}

test "a suspended program doesn't skip the prompt" {
  var session = started()
  wait(edit session, 23s)
  session.tick(1h)
  expect session.clock == 23250ms and answers(session) == []
}

test "finishing waits for the prompt, which can still be missed" {
  var session = started(9)
  wait(edit session, 25s)
  session.finish()
  wait(edit session, 10s)
  session.mark_miss()
  expect session.status == :finishing
  wait(edit session, 1s)
  expect session.status == :over and answers(session) == [:missed]
}

test "finishing during a rest, or for a second time, ends the session at once" {
  var resting = started(), asked = started()
  wait(edit resting, 10s)
  resting.finish()
  wait(edit asked, 25s)
  asked.finish()
  asked.finish()
  expect resting.status == :over and asked.status == :over and answers(asked) == []
}

test "stopping in the middle of a prompt keeps its miss" {
  var session = started()
  wait(edit session, 25s)
  session.mark_miss()
  session.stop()
  session.stop()
  expect answers(session) == [:missed]
}

type Second = Int where 0 <= it < 300

test "the plan after the last miss is what then happens" (misses: List<Second>) {
  var session = started(each(1, 9))
  for second in misses.sorted() {
    wait(edit session, 1s * second - session.clock)
    session.mark_miss()
  }

  plan = session.plan
  wait(edit session, 5m)
  expect session.status == :over and session.drill.turns == plan
}

// Phrase 0 is introduced at 0s. With one phrase a rest comes next, and with two another prompt.
test "time from before a prompt appeared isn't counted against it" {
  (phrase_count, start) = each((1, 23s), (2, 8s))
  var session = started(phrase_count)
  wait(edit session, start - 100ms)
  session.tick(240ms)
  expect session.showing()?.start == start and session.clock == start
}
