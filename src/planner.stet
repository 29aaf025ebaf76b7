// Chooses the next prompt from where each phrase stands.
import ./pace { Answer, Kind, Level, Prompt }

// Where an introduced phrase stands. A list of cards is in the deck's order, and ends at the first
// phrase that hasn't been introduced.
pub data Card { level: Level, last_end: Duration, gap: Duration, owed: Owed }
  where gap >= level.gap and (owed < first_repeats or level is :first)

pub fn Card.due(self) -> Duration { @last_end + @gap }

// Introducing a phrase promises the player this many repeats of it.
pub const first_repeats = 2

// How many of a phrase's first repeats are still to come.
pub type Owed = Int where 0 <= it <= first_repeats

// What a session has to work with.
pub data Bounds { length: Length, phrase_count: Size }

pub type Length = Duration where 0s <= it <= 24h

// Returns the cards as they are once this prompt has been answered.
pub fn after(cards: [Card], prompt: Prompt, answer: Answer) -> List<Card> {
  var changed = copy cards
  if prompt.kind is :introduction {
    changed.push(Card {
      level: :first,
      last_end: prompt.end(),
      gap: Level.first.gap,
      owed: first_repeats,
    })
  } else {
    changed[prompt.phrase] = cards[prompt.phrase].repeated(prompt, answer)
  }

  changed
}

fn Card.repeated(self, prompt: Prompt, answer: Answer) -> Card {
  level = @level.after(answer)
  owed = max(@owed - 1, 0)

  // Other phrases can keep one waiting for longer than its next level's gap. If the player still
  // knew it, the gap mustn't shrink. An owed repeat keeps the gap that its room was set aside for.
  waited = prompt.start - @last_end
  gap = if answer is :said and owed == 0 { max(level.gap, waited) } else { level.gap }
  Card { level, last_end: prompt.end(), gap, owed }
}

// Returns the prompt to give when the screen comes free at `now`, or none if the session is over.
pub fn next_prompt(cards: [Card], now: Duration, bounds: Bounds) -> Prompt? {
  claim if result is some(prompt) {
    is_candidate(cards, prompt, now, bounds) and fits(cards, prompt, bounds.length)
  }

  // The session isn't over while a repeat is owed.
  claim if result is none and now >= 0s and has_room(cards, now, bounds.length) {
    every card in cards { card.owed == 0 }
  }

  allowed = candidates(cards, now, bounds).filter(prompt => fits(cards, prompt, bounds.length))
  allowed.min_by(prompt => (prompt.start, rank(prompt), due(cards, prompt)))
}

// Either the next new phrase, or a repeat at its card's level that isn't early.
pub spec fn is_candidate(cards: [Card], prompt: Prompt, now: Duration, bounds: Bounds) -> Bool {
  prompt.start >= now and match prompt.kind {
    :introduction => prompt.phrase == cards.size < bounds.phrase_count
    :repeat(level) => prompt.phrase < cards.size
      and level == cards[prompt.phrase].level
      and prompt.start >= cards[prompt.phrase].due()
  }
}

// A prompt fits if it's over by the end, and leaves room for every repeat that's then owed. Saying
// the call leads to a longer gap than missing it, so that's the answer to allow for.
pub fn fits(cards: [Card], prompt: Prompt, length: Duration) -> Bool {
  prompt.end() <= length and has_room(after(cards, prompt, :said), prompt.end(), length)
}

// Whether the owed repeats are sure to be over by `length`, whichever of them are missed. A phrase
// can be held up only by its own gaps and by owed repeats, so it allows for all of both, and takes
// each repeat to be as long as one can be.
pub fn has_room(cards: [Card], now: Duration, length: Duration) -> Bool {
  longest_repeat = Kind.repeat(:first).length()
  owed_time = longest_repeat * cards.sum(card => card.owed)
  cards.all(card => card.owed == 0 or max(now, card.due()) + later_gaps(card) + owed_time <= length)
}

// The longest that a phrase may wait between the repeats that it's owed.
fn later_gaps(card: Card) -> Duration {
  if card.owed == first_repeats { Level.second.gap } else { 0s }
}

// Each phrase that could be next, at the earliest time that it could start.
fn candidates(cards: [Card], now: Duration, bounds: Bounds) -> List<Prompt> {
  var prompts = List.filled_by(cards.size, phrase => repeat_of(cards, phrase, now))
  if cards.size < bounds.phrase_count {
    prompts.push(Prompt { phrase: cards.size, kind: :introduction, start: now })
  }

  prompts
}

fn repeat_of(cards: [Card], phrase: Size, now: Duration) -> Prompt {
  Prompt { phrase, kind: :repeat(cards[phrase].level), start: max(now, cards[phrase].due()) }
}

// Orders the prompts that could start at the same time. A short gap suffers most from a delay, so
// low levels go first, and a new phrase waits until nothing is due.
fn rank(prompt: Prompt) -> Int {
  match prompt.kind {
    :repeat(level) => Int(level)
    :introduction => Level.all.size
  }
}

fn due(cards: [Card], prompt: Prompt) -> Duration {
  if prompt.kind is :introduction { prompt.start } else { cards[prompt.phrase].due() }
}
