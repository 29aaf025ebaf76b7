// How long everything takes: the gap before a phrase comes back, and the parts of a prompt.

// How well the player knows a phrase. The gap runs from the end of one prompt to the earliest start
// of the phrase's next.
pub table Level | gap: Duration | answer_time: Duration {
  first         | 15s           | 7s
  second        | 30s           | 6s
  third         | 1m            | 5s
  fourth        | 2m            | 4s
  fifth         | 4m            | 3s
  last          | 8m            | 2s
}

// How long a new phrase is shown with its call.
const study_time = 7s

// How long the call is shown after the countdown.
const reveal_time = 4s

// The blank that ends every prompt. It marks the change of phrase, and a miss that's pressed a
// moment late lands here, and not on the next phrase.
const blank_time = 1s

pub type Answer = said | missed

pub fn Level.after(self, answer: Answer) -> Level {
  // A miss leads to the shortest gap and the longest answering time.
  claim if answer is :missed {
    every other: Level {
      result.gap <= other.gap and result.answer_time >= other.answer_time
    }
  }

  // A phrase that was said waits longer and is given less time, for as long as that's possible.
  claim if answer is :said {
    if self is :last {
      result is :last
    } else {
      result.gap > @gap and result.answer_time < @answer_time
    }
  }

  if answer is :missed { :first } else { harder(self) }
}

table harder(level: Level) -> Level {
  :first          => :second
  :second         => :third
  :third          => :fourth
  :fourth         => :fifth
  :fifth or :last => :last
}

pub type Kind = introduction | repeat(Level)

// One phrase's time on the screen. `phrase` is its position in the deck, and `start` is counted
// from the start of the session.
pub data Prompt { phrase: Size, kind: Kind, start: Duration }

pub fn Kind.length(self) -> Duration {
  // A prompt is long enough for all that it has to show, and the blank after that.
  claim result == if self is :repeat(level) { level.answer_time + 5s } else { 8s }

  match self {
    :introduction => study_time + blank_time
    :repeat(level) => level.answer_time + reveal_time + blank_time
  }
}

pub fn Prompt.end(self) -> Duration { @start + @kind.length() }

// What the screen shows, and for how much longer.
pub type Stage =
  | resting(left: Duration)    // The prompt hasn't started.
  | studying(left: Duration)   // A new phrase is shown with its call.
  | answering(left: Duration)  // The situation is shown alone.
  | revealing                  // The call is shown too.
  | blank

pub fn Prompt.stage(self, now: Duration) -> Stage {
  // A repeat shows its situation alone for all of its answering time, and only then the call.
  claim if @kind is :repeat(level) and 0s <= @start <= now <= 24h {
    (result is :answering(_)) == (now < @start + level.answer_time)
      and (result is :revealing) == (@start + level.answer_time <= now < @end() - blank_time)
      and result is not :studying(_)
  }

  if now < @start { return :resting(@start - now) }

  elapsed = now - @start
  match @kind {
    :introduction if elapsed < study_time => :studying(study_time - elapsed)
    :repeat(level) if elapsed < level.answer_time => :answering(level.answer_time - elapsed)
    :repeat(level) if elapsed < level.answer_time + reveal_time => :revealing
    else => :blank
  }
}
