// The run of prompts in one session. There's no clock here: a drill moves a whole prompt at a time.
import ./pace { Answer, Prompt }
import ./planner { Bounds, Card }

// A prompt that's over. An introduction asks nothing, so its answer is ignored.
pub data Turn { prompt: Prompt, answer: Answer }

pub type Drill {
  pub readonly bounds: Bounds,
  pub readonly turns: List<Turn>,
  pub readonly cards: List<Card>,
  // The prompt that's on the screen or is being waited for. It's none once nothing more fits.
  pub readonly current: Prompt?,
}
  // **No overlap.** Each prompt starts after all that came before it have ended.
  claim every later in 0..@turns.size {
    every earlier in 0..later { @turns[earlier].prompt.end() <= @turns[later].prompt.start }
  }
  claim if @current is some(next) {
    every turn in @turns { turn.prompt.end() <= next.start }
  }

  // **Nothing is cut off.** Every prompt is inside the session.
  claim every turn in @turns { is_inside(turn.prompt, @bounds) }
  claim if @current is some(next) { is_inside(next, @bounds) }

  // **First repeats.** When the drill is over, every phrase that was shown has been asked twice.
  claim if @current is none {
    every turn in @turns { times_asked(@turns, turn.prompt.phrase) >= 2 }
  }

  // The rest are what those depend on.
  claim every turn in @turns { turn.prompt.phrase < @cards.size }
  claim every phrase, card in @cards { card.owed == max(2 - times_asked(@turns, phrase), 0) }
  claim if @current is some(next) {
    planner.is_candidate(@cards, next, 0s, @bounds) and planner.fits(@cards, next, @bounds.length)
  }

spec fn is_inside(prompt: Prompt, bounds: Bounds) -> Bool {
  0s <= prompt.start < prompt.end() <= bounds.length
}

spec fn times_asked(turns: [Turn], phrase: Int) -> Int {
  turns.count(turn => turn.prompt.phrase == phrase and turn.prompt.kind is :repeat(_))
}

pub fn Drill.new(bounds: Bounds) -> Drill {
  Drill { bounds, turns: [], cards: [], current: planner.next_prompt([], 0s, bounds) }
}

// Records the answer to the current prompt, and chooses the next.
pub fn Drill.advance(edit self, answer: Answer) {
  require @current is not none

  prompt = @current else panic("there's a current prompt")
  @turns.push(Turn { prompt, answer })
  @cards = planner.after(@cards, prompt, answer)
  @current = planner.next_prompt(@cards, prompt.end(), @bounds)
}

// Returns the whole session as it will go if the current prompt gets this answer, and nothing after
// it is missed.
pub fn Drill.forecast(self, answer: Answer) -> List<Turn> {
  var future = copy self
  if future.current is not none { future.advance(answer) }
  while future.current is not none { future.advance(:said) }
  future.turns
}
