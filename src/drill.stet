// The run of prompts in one session. There's no clock here: a drill moves a whole prompt at a time.
import ./pace { Answer, Prompt }
import ./planner { Bounds, Card }

// A prompt that's over. An introduction asks nothing, so its answer is ignored.
pub data Turn { prompt: Prompt, answer: Answer }

pub type Drill {
  pub readonly bounds: Bounds,
  pub readonly turns: List<Turn>,
  pub readonly cards: List<Card>,
  // The prompt that's on the screen or is being waited for. It's none once nothing more fits.
  pub readonly current: Prompt?,
}

pub fn Drill.new(bounds: Bounds) -> Drill {
  Drill { bounds, turns: [], cards: [], current: planner.next_prompt([], 0s, bounds) }
}

// Records the answer to the current prompt, and chooses the next.
pub fn Drill.advance(edit self, answer: Answer) {
  require @current is not none

  prompt = @current else panic("there's a current prompt")
  @turns.push(Turn { prompt, answer })
  @cards = planner.after(@cards, prompt, answer)
  @current = planner.next_prompt(@cards, prompt.end(), @bounds)
}

// Returns the whole session as it will go if the current prompt gets this answer, and nothing after
// it is missed.
pub fn Drill.forecast(self, answer: Answer) -> List<Turn> {
  var future = copy self
  if future.current is not none { future.advance(answer) }
  while future.current is not none { future.advance(:said) }
  future.turns
}
