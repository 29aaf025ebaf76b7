// A drill as the player meets it: with a clock that can be paused, and keys that act on the prompt
// that's showing. There are no ports here, so the caller says how much time has passed.
import ./drill { Drill, Turn }
import ./pace { Answer, Prompt }
import ./planner { Bounds }

pub type Status =
  | ready
  | running
  | paused
  | finishing  // It's running, and will be over when the current prompt is.
  | over

// The most that the clock moves at once. A longer delay means that the program was suspended or
// kept waiting, so the player saw nothing, and counting it would cut a prompt off.
const max_step = 250ms

// How many minutes a session can last. One is too short for a phrase and its first repeats. The
// most is a day, since the whole session is planned again at each miss and each change of length.
pub type Minutes = Int where min_minutes <= it <= max_minutes
const min_minutes = 2
const max_minutes = 24 * 60

pub table Change | minutes: Int {
  lengthen       | 1
  shorten        | -1
}

// Until the clock gets this far, a Space is taken for a second press of the one that started it.
const earliest_miss = 1s

pub type Session {
  pub readonly drill: Drill,
  pub readonly status: Status = :ready,
  // The date and time at which the player started it.
  pub readonly started_at: Moment? = none,
  // The time that the session has run for, without its pauses.
  pub readonly clock: Duration = 0s,
  // The answer to the current prompt, which counts as said unless the player marks it.
  pub readonly answer: Answer = :said,
  // The whole session, as it will go if there are no more misses.
  pub readonly plan: List<Turn>,
}
  claim if @status is :running | :finishing { @drill.current is not none }
  claim if @answer is :missed { @is_asking() }
  claim 0s <= @clock <= @drill.bounds.length
  claim if @status is not :over and @drill.current is some(prompt) { @clock < prompt.end() }
  claim if @status is not :over { @drill.chosen_at <= @clock }
  claim if @status is :ready { @clock == 0s }

  // **The date.** Nothing is recorded before the start, and only `start` says when that was.
  claim if @started_at is none { @status is :ready | :over and @drill.turns.is_empty() }
  claim every method except [start] { @started_at == old @started_at }

  // **All of its time.** Only passing time moves the clock, and a prompt appears with none used up.
  claim every method except [tick] { @clock == old @clock }
  claim every method {
    if @showing() is some(prompt) and (old self).showing() != prompt { @clock == prompt.start }
  }

  // **Never cut short.** Only `finish` and `stop` can take a prompt away before its time is up.
  claim every method except [finish, stop] {
    if (old self).showing() is some(prompt) and @clock < prompt.end() { @showing() == prompt }
  }

  // Nor does anything else end a session that has more to give, unless the player has asked.
  claim every method except [finish, stop] {
    if @status is :finishing | :over and @drill.current is not none {
      (old @status) is :finishing | :over
    }
  }

  // **Misses.** A marked miss stays with its prompt until the two are recorded together. What's
  // recorded never changes, and only `mark_miss` makes a miss.
  claim every method {
    if @drill.turns == old @drill.turns {
      @answer is :missed or (old @answer) is :said
    } else {
      old @drill.current is some(prompt)
        and @drill.turns == old @drill.turns + [Turn { prompt, answer: old @answer }]
        and @answer is :said
    }
  }
  claim every method except [mark_miss] { @answer is :said or (old @answer) is :missed }

  // **Length.** Nothing else changes the length, or chooses a prompt before the last is recorded.
  claim every method except [change_length] {
    @drill.bounds == old @drill.bounds
      and (@drill == old @drill or @drill.turns != old @drill.turns)
  }

pub fn Session.new(bounds: Bounds) -> Session {
  drill = Drill.new(bounds)
  Session { plan: drill.forecast(:said), drill }
}

// The prompt that has the screen, or none during a rest.
pub fn Session.showing(self) -> Prompt? {
  claim result
    == if @drill.current is some(prompt)
        and @status is :running | :paused | :finishing
        and prompt.start <= @clock < prompt.end() {
          some(prompt)
        } else {
          none
        }

  if @status is :ready | :over { return none }
  prompt = try @drill.current
  if prompt.start <= @clock { prompt } else { none }
}

// Whether there's a prompt that the player could miss. An introduction asks nothing.
pub fn Session.is_asking(self) -> Bool {
  claim result == (@showing() is some(prompt) and prompt.kind is not :introduction)

  @showing()?.kind is some(:repeat(_))
}

pub fn Session.start(edit self, now: Moment) {
  claim @started_at == if (old @status) is :ready { some(now) } else { old @started_at }

  if @status is :ready { (@status, @started_at) = (going_on(@drill), now) }
}

fn going_on(drill: Drill) -> Status {
  if drill.current is none { :over } else { :running }
}

pub fn Session.tick(edit self, elapsed: Duration) {
  require elapsed >= 0s

  // The clock never runs backward or ahead of the time that passed, and stands still in a pause.
  claim old @clock <= @clock <= old @clock + min(elapsed, 250ms)
  claim if (old @status) is :ready | :paused | :over { self == old self }

  // It falls behind only after a long delay, or where a prompt starts or ends.
  claim if old @drill.current is some(prompt) and (old @status) is :running | :finishing {
    @clock == old @clock + min(elapsed, 250ms)
      or old @clock < @clock == prompt.start
      or @clock == prompt.end()
  }

  // A prompt gives way only when its time is up, and is recorded with the answer that was marked.
  claim if old @drill.current is some(prompt)
      and (old @status) is :running | :finishing
      and @clock >= prompt.end() {
    @drill.turns == old @drill.turns + [Turn { prompt, answer: old @answer }] and @answer is :said
  } else {
    @drill == old @drill and @answer == old @answer and @status == old @status
  }

  if @status is not (:running | :finishing) { return }
  prompt = @drill.current else panic("a running session has a prompt")

  // The clock stops at the prompt's edges, since a prompt isn't drawn until after this call.
  edge = if @clock < prompt.start { prompt.start } else { prompt.end() }
  @clock = min(@clock + min(elapsed, max_step), edge)
  if @clock < prompt.end() { return }

  @drill.advance(@answer)
  @answer = :said
  if @status is :finishing or @drill.current is none { @status = :over }
}

// Pressing twice is the same as pressing once, since a key that's held repeats.
pub fn Session.mark_miss(edit self) {
  claim @answer == if (old self).is_asking() and @clock >= 1s { :missed } else { old @answer }
  claim @drill == old @drill and @clock == old @clock

  if @clock < earliest_miss or not @is_asking() or @answer is :missed { return }
  @answer = :missed
  @plan = @drill.forecast(:missed)
}

// Whether the player can still ask for another length.
pub fn Session.is_adjustable(self) -> Bool { @status is :ready | :running | :paused }

// Returns false, and changes nothing, if the change can't be carried out. A pause goes on even if
// nothing more fits, so the session then ends when it's resumed.
pub fn Session.change_length(edit self, change: Change) -> Bool {
  // The length changes by exactly a minute, or else nothing changes.
  spec wanted = old @drill.bounds.length + if change is :lengthen { 1m } else { -1m }
  claim if result { @drill.bounds.length == wanted } else { self == old self }
  claim @drill.turns == old @drill.turns and @answer == old @answer
  claim if (old @status) is :ready | :paused { @status == old @status }

  // Within the limits, a minute can always be added, and can be taken off if there's room.
  claim if (old @status) is :finishing | :over or wanted < 2m or wanted > 24h {
    not result
  } else if change is :lengthen {
    result
  } else if (old self).showing() is some(prompt) {
    result == planner.fits(old @drill.cards, prompt, wanted)
  } else if @clock <= wanted and planner.has_room(old @drill.cards, @clock, wanted) {
    result
  }

  if not @is_adjustable() { return false }
  length = @drill.bounds.length + 1m * change.minutes
  if length < 1m * min_minutes or length > 1m * max_minutes { return false }

  is_changed = if @showing() is none {
    @drill.set_length_in_rest(length, @clock)
  } else {
    @drill.set_length_in_prompt(length)
  }

  if not is_changed { return false }
  @plan = @drill.forecast(@answer)
  if @status is :running { @status = going_on(@drill) }
  true
}

pub fn Session.toggle_pause(edit self) {
  claim (@status is :paused) == ((old @status) is :running | :finishing)
  claim if (old @status) is :paused { (@status is :running) == (@drill.current is not none) }

  match @status {
    :running | :finishing => @status = :paused
    :paused => @status = going_on(@drill)
    :ready | :over => {}
  }
}

// Ends the session once the prompt that's running is over. Asking again ends it at once.
pub fn Session.finish(edit self) {
  claim if (old @status) is :running and (old self).showing() is not none {
    @status is :finishing and @drill == old @drill
  } else {
    @status is :over
  }

  if @status is :running and @showing() is not none { @status = :finishing } else { @stop() }
}

// Ends the session at once. An unfinished prompt isn't counted as said, but its miss is kept.
pub fn Session.stop(edit self) {
  claim @status is :over
  claim if old @answer is :missed and (old self).showing() is some(prompt) {
    @drill.turns == old @drill.turns + [Turn { prompt, answer: :missed }]
  } else {
    @drill.turns == old @drill.turns
  }

  if @answer is :missed { @drill.advance(:missed) }
  @answer = :said
  @status = :over
}
