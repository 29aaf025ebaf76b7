// Chooses the next prompt from where each phrase stands.
import ./pace { Answer, Level, Prompt }

// Where an introduced phrase stands. A list of cards is in the deck's order, and ends at the first
// phrase that hasn't been introduced.
pub data Card { level: Level, due: Duration }

// What a session has to work with.
pub data Bounds { length: Duration, phrase_count: Size }

// Returns the cards as they are once this prompt has been answered.
pub fn after(cards: [Card], prompt: Prompt, answer: Answer) -> List<Card> {
  var changed = copy cards
  match prompt.kind {
    :introduction => changed.push(Card { level: :first, due: prompt.end() + Level.first.gap })
    :repeat(asked_at) => {
      level = asked_at.after(answer)
      changed[prompt.phrase] = Card { level, due: prompt.end() + level.gap }
    }
  }

  changed
}

// Returns the prompt to give when the screen comes free at `now`, or none if the session is over.
pub fn next_prompt(cards: [Card], now: Duration, bounds: Bounds) -> Prompt? {
  candidates(cards, now, bounds)
    .filter(prompt => prompt.end() <= bounds.length)
    .min_by(prompt => (prompt.start, rank(prompt), due(cards, prompt)))
}

// Each phrase that could be next, at the earliest time that it could start.
fn candidates(cards: [Card], now: Duration, bounds: Bounds) -> List<Prompt> {
  var prompts = List.filled_by(cards.size, phrase => repeat_of(cards, phrase, now))
  if cards.size < bounds.phrase_count {
    prompts.push(Prompt { phrase: cards.size, kind: :introduction, start: now })
  }

  prompts
}

fn repeat_of(cards: [Card], phrase: Size, now: Duration) -> Prompt {
  Prompt { phrase, kind: :repeat(cards[phrase].level), start: max(now, cards[phrase].due) }
}

// Orders the prompts that could start at the same time. A short gap suffers most from a delay, so
// low levels go first, and a new phrase waits until nothing is due.
fn rank(prompt: Prompt) -> Int {
  match prompt.kind {
    :repeat(level) => Int(level)
    :introduction => Level.all.size
  }
}

fn due(cards: [Card], prompt: Prompt) -> Duration {
  if prompt.kind is :introduction { prompt.start } else { cards[prompt.phrase].due }
}
