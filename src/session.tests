import ./helpers { started, wait }
import ./pace { Level }

fn answers(session: Session) -> List<Answer> {
  session.drill.turns.filter(turn => turn.prompt.kind is :repeat(_)).map(turn => turn.answer)
}

test "the clock stands still before the start and during a pause" {
  var session = Session.new(Bounds { length: 5m, phrase_count: 1 })
  wait(edit session, 1m)
  session.start(Moment.epoch())
  wait(edit session, 3s)
  session.toggle_pause()
  wait(edit session, 1m)
  session.toggle_pause()
  wait(edit session, 1s)
  expect session.clock == 4s
}

test "with no keys, the session runs to its last prompt" {
  var session = started()
  wait(edit session, 5m)
  expect session.status == :over and session.clock == 275s
  expect answers(session) == [:said, :said, :said, :said]
}

test "a miss counts from the first moment of a repeat to the last, and leaves it on the screen" {
  var session = started()
  wait(edit session, each(23s, 31s, 34900ms))
  session.mark_miss()
  session.mark_miss()
  expect session.showing()?.start == 23s
  wait(edit session, 40s)
  expect answers(session) == [:missed, :said]
}

test "nothing can be missed during an introduction or a rest" {
  var session = started()
  wait(edit session, each(0s, 7s, 22900ms, 35s))
  session.mark_miss()
  wait(edit session, 5m)
  expect answers(session) == [:said, :said, :said, :said]
}

test "nothing can be missed until the clock reaches one second, however long a pause takes" {
  var session = started(carried: Map.of_pairs([(0, :fifth)]))
  time = each(0s, 900ms, 1s)
  wait(edit session, time)
  session.toggle_pause()
  wait(edit session, 5s)
  session.mark_miss()
  expect (session.answer is :missed) == (time == 1s)
}

test "a suspended program doesn't skip the prompt" {
  var session = started()
  wait(edit session, 23s)
  session.tick(1h)
  expect session.clock == 23250ms and answers(session) == []
}

test "finishing waits for the prompt, which can still be missed" {
  var session = started(9)
  wait(edit session, 25s)
  session.finish()
  wait(edit session, 10s)
  session.mark_miss()
  expect session.status == :finishing
  wait(edit session, 1s)
  expect session.status == :over and answers(session) == [:missed]
}

test "finishing during a rest, or for a second time, ends the session at once" {
  var resting = started(), asked = started()
  wait(edit resting, 10s)
  resting.finish()
  wait(edit asked, 25s)
  asked.finish()
  asked.finish()
  expect resting.status == :over and asked.status == :over and answers(asked) == []
}

test "stopping in the middle of a prompt keeps its miss" {
  var session = started()
  wait(edit session, 25s)
  session.mark_miss()
  session.stop()
  session.stop()
  expect answers(session) == [:missed]
}

type Second = Int where 0 <= it < 300

test "the plan after the last miss is what then happens" (misses: List<Second>) {
  var session = started(each(1, 9))
  for second in misses.sorted() {
    wait(edit session, 1s * second - session.clock)
    session.mark_miss()
  }

  plan = session.plan
  wait(edit session, 5m)
  expect session.status == :over and session.drill.turns == plan
}

// Phrase 0 is introduced at 0s. With one phrase a rest comes next, and with two another prompt.
test "time from before a prompt appeared isn't counted against it" {
  (phrase_count, start) = each((1, 23s), (2, 8s))
  var session = started(phrase_count)
  wait(edit session, start - 100ms)
  session.tick(240ms)
  expect session.showing()?.start == start and session.clock == start
}

test "before the start, a changed session is one that was that long all along" (
  levels: List<Level>,
  changes: List<Change>,
) {
  carried = Map.of_pairs(List.filled_by(levels.size, at => (Size(at), levels[at])))
  var bounds = Bounds { length: 3m, phrase_count: levels.size + 2, carried }
  var session = Session.new(bounds)
  for change in changes {
    is_possible = change is :lengthen or bounds.length > 2m
    expect session.change_length(change) == is_possible
    if is_possible {
      bounds.length += if change is :lengthen { 1m } else { -1m }
    }

    expect session == Session.new(bounds)
  }
}

test "a session can be lengthened to a day, and no further" {
  var session = Session.new(Bounds { length: 24h - 1m, phrase_count: 1 })
  expect session.change_length(:lengthen) and not session.change_length(:lengthen)
  expect session.drill.bounds.length == 24h
}

// The last repeat runs from 266s to 275s.
test "the end can't be moved before the clock, or into a prompt" {
  var session = started()
  time = each(240s, 240100ms, 270s)
  wait(edit session, time)
  before = session
  expect session.change_length(:shorten) == (time == 240s)
  expect if time == 240s { session.status == :over } else { session == before }
}

test "a pause outlasts a change that leaves nothing to do, and the change can be taken back" {
  var session = started()
  wait(edit session, 150s)
  session.toggle_pause()
  expect session.change_length(:shorten) and session.drill.current is none
  wait(edit session, 5s)
  expect session.status == :paused

  is_taken_back = each(false, true)
  if is_taken_back { expect session.change_length(:lengthen) }
  session.toggle_pause()
  expect session.status == if is_taken_back { :running } else { :over }
  wait(edit session, 5m)
  expect session.clock == if is_taken_back { 275s } else { 150s }
}

type Press = change(Change) | miss | pause
type Presses = List<(u8, Press)> where it.size <= 60

// Each press comes some tenths of a second after the last.
test "however the length changes, the plan comes true and everything taught is asked twice" (
  presses: Presses,
) {
  var session = started(each(1, 3, 9)), length = 5m
  for (tenths, press) in presses {
    wait(edit session, 100ms * Int(tenths))
    match press {
      :change(change) => if session.change_length(change) {
        length += if change is :lengthen { 1m } else { -1m }
      }
      :miss => session.mark_miss()
      :pause => session.toggle_pause()
    }
  }

  plan = session.plan
  if session.status is :paused { session.toggle_pause() }
  wait(edit session, length)
  expect session.status == :over and session.drill.turns == plan
  expect session.clock <= length and session.drill.bounds.length == length
  for turn in plan {
    expect plan.count(other => other.prompt.phrase == turn.prompt.phrase) >= 3
  }
}
