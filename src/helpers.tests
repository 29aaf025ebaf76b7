import ./planner { Bounds, Carried }
import ./session { Session }

// A five-minute session that has just started. With one phrase, that's introduced at 0s, and its
// first repeat runs from 23s to 35s.
pub fn started(phrase_count: Size = 1, carried: Carried = Map()) -> Session {
  var fresh = Session.new(Bounds { length: 5m, phrase_count, carried })
  fresh.start()
  fresh
}

// Lets time pass, a tenth of a second at a time.
pub fn wait(edit running: Session, time: Duration) {
  for _ in 0..time / 100ms { running.tick(100ms) }
}
