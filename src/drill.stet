// The run of prompts in one session. There's no clock here: a drill moves a whole prompt at a time.
import ./pace { Answer, Level, Prompt }
import ./planner { Bounds, Cards, Length }

// A prompt that's over. An introduction asks nothing, so its answer is ignored.
pub data Turn { prompt: Prompt, answer: Answer }

pub type Drill {
  pub readonly bounds: Bounds,
  pub readonly turns: List<Turn>,
  pub readonly cards: Cards,
  // The prompt that's on the screen or is being waited for. It's none once nothing more fits.
  pub readonly current: Prompt?,
  // When that was chosen: as the last prompt ended, or at a change of length in the rest since.
  pub readonly chosen_at: Duration = 0s,
}
  // **No overlap.** Each prompt starts after all that came before it have ended.
  claim every later in 0..@turns.size {
    every earlier in 0..later { @turns[earlier].prompt.end() <= @turns[later].prompt.start }
  }
  claim if @current is some(next) {
    every turn in @turns { turn.prompt.end() <= next.start }
  }

  // **Nothing is cut off.** Every prompt is inside the session.
  claim every turn in @turns { is_inside(turn.prompt, @bounds) }
  claim if @current is some(next) { is_inside(next, @bounds) }

  // **First repeats.** When the drill is over, every new phrase that was shown has been asked
  // twice, however many were carried.
  claim if @current is none {
    every turn in @turns {
      @bounds.carried.has(turn.prompt.phrase) or times_asked(@turns, turn.prompt.phrase) >= 2
    }
  }

  // **Spacing.** A prompt's level and earliest start follow from its phrase's last turn. Before
  // that, a carried phrase has its saved level, and only a new one is introduced.
  claim if @current is some(next) {
    match last_turn(@turns, next.phrase) {
      none => if @bounds.carried.get(next.phrase) is some(saved) {
        next.kind == :repeat(saved)
      } else {
        next.kind is :introduction
      }
      some(last) => next.kind == :repeat(level_after(last))
        and next.start >= last.prompt.end() + level_after(last).gap
    }
  }

  // **Real waits.** A phrase that was said waits at least as long as it did last time. One that was
  // missed waits for the shortest gap or until it's chosen, and no longer.
  claim if @current is some(next) and last_turn(@turns, next.phrase) is some(last) {
    match last.answer {
      :said => next.start - last.prompt.end() >= last_wait(@turns, next.phrase)
      :missed => next.start == max(last.prompt.end() + 15s, @chosen_at)
    }
  }

  // The rest are what those depend on.
  claim if @current is some(next) {
    next.start
      == if @cards.get(next.phrase) is some(card) {
        max(@chosen_at, card.due())
      } else {
        @chosen_at
      }
  }
  claim if @current is none {
    every _, card in @cards { card.owed == 0 }
  }
  claim @chosen_at >= 0s and every turn in @turns { turn.prompt.end() <= @chosen_at }
  claim every phrase, card in @cards {
    last_turn(@turns, phrase) is some(last)
      and card.level == level_after(last)
      and card.last_end == last.prompt.end()
      and if last.answer is :said { card.gap >= last_wait(@turns, phrase) } else { card.gap == 15s }
  }
  claim every turn in @turns { @cards.has(turn.prompt.phrase) }
  claim every phrase, card in @cards {
    card.owed
      == if @bounds.carried.has(phrase) { 0 } else { max(2 - times_asked(@turns, phrase), 0) }
  }
  claim if @current is some(next) {
    planner.is_candidate(@cards, next, 0s, @bounds) and planner.fits(@cards, next, @bounds.length)
  }

spec fn is_inside(prompt: Prompt, bounds: Bounds) -> Bool {
  0s <= prompt.start < prompt.end() <= bounds.length
}

spec fn times_asked(turns: [Turn], phrase: Int) -> Int {
  turns.count(turn => turn.prompt.phrase == phrase and turn.prompt.kind is :repeat(_))
}

spec fn last_turn(turns: [Turn], phrase: Int) -> Turn? {
  claim if result is some(turn) { turns.has(turn) and turn.prompt.phrase == phrase }

  last = try turns.last()
  if last.prompt.phrase == phrase { last } else { last_turn(turns[..turns.size - 1], phrase) }
}

// The time between a phrase's last two prompts, or 0s if it hasn't had two.
spec fn last_wait(turns: [Turn], phrase: Int) -> Duration {
  last = turns.last() else return 0s
  earlier = turns[..turns.size - 1]
  if last.prompt.phrase != phrase { return last_wait(earlier, phrase) }
  if last_turn(earlier, phrase) is some(turn) { last.prompt.start - turn.prompt.end() } else { 0s }
}

spec fn level_after(turn: Turn) -> Level {
  match turn.prompt.kind {
    :introduction => :first
    :repeat(level) => level.after(turn.answer)
  }
}

pub fn Drill.new(bounds: Bounds) -> Drill {
  claim result.bounds == bounds and result.turns.is_empty() and result.chosen_at == 0s
  claim if bounds.length >= 2m and bounds.phrase_count > 0 {
    if bounds.carried.is_empty() {
      result.current == some(Prompt { phrase: 0, kind: :introduction, start: 0s })
    } else {
      result.current is some(first) and first.start == 0s and bounds.carried.has(first.phrase)
    }
  }

  Drill { bounds, turns: [], cards: Map(), current: planner.next_prompt(Map(), 0s, bounds) }
}

// Records the answer to the current prompt, and chooses the next.
pub fn Drill.advance(edit self, answer: Answer) {
  require @current is not none

  claim old @current is some(ended) and @turns == old @turns + [Turn { prompt: ended, answer }]
  claim @bounds == old @bounds and @chosen_at == old @current?.end()

  prompt = @current else panic("there's a current prompt")
  @turns.push(Turn { prompt, answer })
  @cards = planner.after(@cards, prompt, answer)
  @current = planner.next_prompt(@cards, prompt.end(), @bounds)
  @chosen_at = prompt.end()
}

// Changes the length while the current prompt is on the screen. Returns false, and changes nothing,
// if that prompt or an owed repeat might not fit.
pub fn Drill.set_length_in_prompt(edit self, length: Length) -> Bool {
  require @current is not none

  claim old @current is some(showing) and result == planner.fits(old @cards, showing, length)
  claim self
    == if result {
      Drill { ..old self, bounds: Bounds { ..old @bounds, length } }
    } else {
      old self
    }

  prompt = @current else panic("there's a current prompt")
  if not planner.fits(@cards, prompt, length) { return false }
  @bounds.length = length
  true
}

// Changes the length while no prompt is on the screen, and chooses the next afresh. Returns false,
// and changes nothing, if the end would be in the past or an owed repeat might not fit.
pub fn Drill.set_length_in_rest(edit self, length: Length, now: Duration) -> Bool {
  require now >= @chosen_at

  claim if result {
    @bounds == Bounds { ..old @bounds, length }
      and @turns == old @turns
      and @chosen_at == now
      and now <= length
  } else {
    self == old self
  }

  // It's never refused while there's room, or if it adds time to a rest.
  claim if now <= length and planner.has_room(old @cards, now, length) { result }
  claim if old @bounds.length <= length
      and now <= length
      and (old @current is none or (old @current is some(awaited) and now <= awaited.start)) {
    result
  }

  if length < now { return false }
  bounds = Bounds { ..@bounds, length }
  next = planner.next_prompt(@cards, now, bounds)

  // The repeat that was awaited still fits in a longer session.
  prove if @current is some(awaited)
      and @cards.has(awaited.phrase)
      and now <= awaited.start
      and @bounds.length <= length {
    planner.fits(@cards, awaited, length) and next is not none
  }

  // A prompt that fits leaves room for all that's owed.
  if next is none and @cards.any((_, card) => card.owed > 0) { return false }
  (@bounds, @current, @chosen_at) = (bounds, next, now)
  true
}

// Returns the whole session as it will go if the current prompt gets this answer, and nothing after
// it is missed.
pub fn Drill.forecast(self, answer: Answer) -> List<Turn> {
  var future = copy self
  if future.current is not none { future.advance(answer) }
  while future.current is not none { future.advance(:said) }
  future.turns
}
