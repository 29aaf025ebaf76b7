// Chooses the next prompt from where each phrase stands.
import ./pace { Answer, Kind, Level, Prompt }

// Where a phrase stands, once it has been shown.
pub data Card { level: Level, last_end: Duration, gap: Duration, owed: Owed }
  where gap >= level.gap and (owed < first_repeats or level is :first)

pub fn Card.due(self) -> Duration { @last_end + @gap }

// The phrases that have been shown, by their position in the deck and in the order that they came.
pub type Cards = Map<Size, Card>

// Introducing a phrase promises the player this many repeats of it.
const first_repeats = 2

// How many of a phrase's first repeats are still to come.
pub type Owed = Int where 0 <= it <= first_repeats

// A new phrase gets its turn once this many carried ones have been brought in.
const carried_per_new = 3

// The saved levels of the phrases that are known from earlier rides, by their position in the deck
// and in the order of the progress file.
pub type Carried = Map<Size, Level>

// What a session has to work with.
pub data Bounds { length: Length, phrase_count: Size, carried: Carried = Map() }

pub fn Bounds.new_count(self) -> Int { @phrase_count - @carried.size }

pub type Length = Duration where 0s <= it <= 24h

// Returns the cards as they are once this prompt has been answered.
pub fn after(cards: Cards, prompt: Prompt, answer: Answer) -> Cards {
  var changed = copy cards
  if edit changed.get(prompt.phrase) is some(card) {
    card = card.repeated(prompt, answer)
  } else {
    changed[prompt.phrase] = first_card(prompt, answer)
  }

  changed
}

// A phrase whose first prompt is a repeat was carried. It's owed nothing, and has waited no time.
fn first_card(prompt: Prompt, answer: Answer) -> Card {
  (level, owed): (Level, Owed) = match prompt.kind {
    :introduction => (:first, first_repeats)
    :repeat(saved) => (saved.after(answer), 0)
  }

  Card { level, last_end: prompt.end(), gap: level.gap, owed }
}

fn Card.repeated(self, prompt: Prompt, answer: Answer) -> Card {
  level = @level.after(answer)
  owed = max(@owed - 1, 0)

  // Other phrases can keep one waiting for longer than its next level's gap. If the player still
  // knew it, the gap mustn't shrink.
  waited = prompt.start - @last_end
  gap = if answer is :said { max(level.gap, waited) } else { level.gap }
  Card { level, last_end: prompt.end(), gap, owed }
}

// Returns the prompt to give when the screen comes free at `now`, or none if the session is over.
pub fn next_prompt(cards: Cards, now: Duration, bounds: Bounds) -> Prompt? {
  claim if result is some(prompt) {
    is_candidate(cards, prompt, now, bounds) and fits(cards, prompt, bounds.length)
  }

  // A prompt starts as soon as it's due and the screen is free.
  claim if result is some(prompt) {
    prompt.start == if cards.get(prompt.phrase) is some(card) { max(now, card.due()) } else { now }
  }

  // The session isn't over while a repeat is owed.
  claim if result is none and now >= 0s and has_room(cards, now, bounds.length) {
    every _, card in cards { card.owed == 0 }
  }

  proof first_owed_fits(cards, now, bounds.length)
  repeat = next_repeat(cards, now, bounds.length)
  if repeat?.start == now { repeat } else { next_unseen(cards, now, bounds) else repeat }
}

// A repeat at its card's level that isn't early, or at a carried phrase's saved level, or else the
// introduction of a new phrase.
pub spec fn is_candidate(cards: Cards, prompt: Prompt, now: Duration, bounds: Bounds) -> Bool {
  prompt.start >= now and match (cards.get(prompt.phrase), bounds.carried.get(prompt.phrase)) {
    (some(card), _) => prompt.kind == :repeat(card.level) and prompt.start >= card.due()
    (none, some(saved)) => prompt.kind == :repeat(saved)
    (none, none) => prompt.kind is :introduction and prompt.phrase < bounds.phrase_count
  }
}

// A prompt fits if it's over by the end, and leaves room for every repeat that's then owed. Saying
// the call leads to a longer gap than missing it, so that's the answer to allow for.
pub fn fits(cards: Cards, prompt: Prompt, length: Duration) -> Bool {
  prompt.end() <= length and has_room(after(cards, prompt, :said), prompt.end(), length)
}

// Whether the owed repeats are sure to be over by `length`, whichever of them are missed. A phrase
// can be held up only by its own gaps and by owed repeats, so it allows for all of both, and takes
// each repeat to be as long as one can be.
pub fn has_room(cards: Cards, now: Duration, length: Duration) -> Bool {
  owed = cards.values().sum(card => card.owed)
  if owed == 0 { return true }  // This is most of a long session, and saves a pass over the cards.

  owed_time = longest_repeat * owed
  cards.all((_, card) => card.owed == 0 or latest_finish(card, now, owed_time) <= length)
}

const longest_repeat = Kind.repeat(:first).length()

// When a phrase's owed repeats are over at the latest, if all that's owed takes `owed_time`.
fn latest_finish(card: Card, now: Duration, owed_time: Duration) -> Duration {
  without_gaps = max(now, card.due()) + owed_time
  if card.owed < first_repeats { return without_gaps }

  // However long the first repeat is held up, the gap after it is at least as long.
  latest_start = without_gaps - longest_repeat * first_repeats
  without_gaps + max(Level.second.gap, latest_start - card.last_end)
}

// Of the phrases that are owed a repeat, the one that's due first.
spec fn first_owed(cards: Cards) -> Size? {
  claim match result {
    none => every _, card in cards { card.owed == 0 }
    some(phrase) => is_first_owed(cards, phrase)
  }

  cards.keys().filter(phrase => cards[phrase].owed > 0).min_by(phrase => cards[phrase].due())
}

spec fn is_first_owed(cards: Cards, phrase: Size) -> Bool {
  cards.has(phrase)
    and cards[phrase].owed > 0
    and every _, card in cards { card.owed == 0 or cards[phrase].due() <= card.due() }
}

// While there's room, the owed repeat that's due first can be given without using up anyone's.
proof fn first_owed_fits(cards: Cards, now: Duration, length: Length) {
  claim if now >= 0s and has_room(cards, now, length) and first_owed(cards) is some(phrase) {
    fits(cards, repeat_of(cards, phrase, now), length)
  }

  if now < 0s or not has_room(cards, now, length) { return }
  phrase = first_owed(cards) else return
  prompt = repeat_of(cards, phrase, now)
  later = after(cards, prompt, :said)
  owed = cards.values().sum(card => card.owed)
  prove later.values().sum(card => card.owed) == owed - 1
  prove owed >= cards[phrase].owed
  prove latest_finish(cards[phrase], now, longest_repeat * owed) <= length
  prove prompt.end() <= length
  prove every _, card in later {
    card.owed == 0 or latest_finish(card, prompt.end(), longest_repeat * (owed - 1)) <= length
  }
}

// Of the repeats that fit, the one that can start first. A short gap suffers most from a delay, so
// low levels go first among those that are due.
fn next_repeat(cards: Cards, now: Duration, length: Duration) -> Prompt? {
  claim match result {
    some(prompt) => cards.has(prompt.phrase)
      and prompt == repeat_of(cards, prompt.phrase, now)
      and fits(cards, prompt, length)
    none => every phrase, _ in cards { not fits(cards, repeat_of(cards, phrase, now), length) }
  }

  cards
    .map((phrase, card) => (max(now, card.due()), Int(card.level), card.due(), phrase))
    .sorted()
    .map(((_, _, _, phrase)) => repeat_of(cards, phrase, now))
    .first_where(prompt => fits(cards, prompt, length))
}

fn repeat_of(cards: Cards, phrase: Size, now: Duration) -> Prompt {
  Prompt { phrase, kind: :repeat(cards[phrase].level), start: max(now, cards[phrase].due()) }
}

// The first prompt of a phrase that hasn't been shown, if one fits now.
fn next_unseen(cards: Cards, now: Duration, bounds: Bounds) -> Prompt? {
  claim if result is some(prompt) { is_first_prompt(cards, prompt, now, bounds) }

  latest = cards.keys().last_items(carried_per_new)
  if latest.count(phrase => bounds.carried.has(phrase)) == carried_per_new {
    next_introduction(cards, now, bounds) else next_carried(cards, now, bounds)
  } else {
    next_carried(cards, now, bounds) else next_introduction(cards, now, bounds)
  }
}

spec fn is_first_prompt(cards: Cards, prompt: Prompt, now: Duration, bounds: Bounds) -> Bool {
  not cards.has(prompt.phrase)
    and prompt.start == now
    and is_candidate(cards, prompt, now, bounds)
    and fits(cards, prompt, bounds.length)
}

spec fn is_start(cards: Cards, now: Duration, bounds: Bounds) -> Bool {
  cards.is_empty() and now == 0s and bounds.length >= 2m and bounds.phrase_count > 0
}

// Of the carried phrases that fit, the lowest level, and then the earliest in the progress file.
fn next_carried(cards: Cards, now: Duration, bounds: Bounds) -> Prompt? {
  claim if result is some(prompt) {
    is_first_prompt(cards, prompt, now, bounds) and bounds.carried.has(prompt.phrase)
  }

  claim if is_start(cards, now, bounds) and not bounds.carried.is_empty() { result is not none }

  for level in Level.all {
    for phrase, saved in bounds.carried {
      if saved != level or cards.has(phrase) { continue }
      prompt = Prompt { phrase, kind: :repeat(level), start: now }
      if fits(cards, prompt, bounds.length) { return prompt }
      break  // The others of this level take just as long.
    }
  }

  none
}

// The introduction of the deck's first new phrase, if it fits.
fn next_introduction(cards: Cards, now: Duration, bounds: Bounds) -> Prompt? {
  claim if result is some(prompt) { is_first_prompt(cards, prompt, now, bounds) }
  claim if is_start(cards, now, bounds) and bounds.carried.is_empty() { result?.phrase == 0 }

  for phrase in 0..bounds.phrase_count {
    if cards.has(phrase) or bounds.carried.has(phrase) { continue }
    prompt = Prompt { phrase, kind: :introduction, start: now }
    return if fits(cards, prompt, bounds.length) { prompt } else { none }
  }

  none
}
