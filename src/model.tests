// A slow, plain version of the schedule, written from README.md in whole seconds. It works
// everything out afresh from the history, and shares no code with the planner.
import ./drill { Drill }
import ./pace { Level }
import ./planner { Bounds, Carried }

const gaps = [15, 30, 60, 120, 240, 480]

// `level` is none for an introduction.
data Entry { phrase: Int, level: Int?, start: Int, is_missed: Bool = false }

fn Entry.end(self) -> Int {
  @start + if @level is some(level) { 7 - level + 4 + 1 } else { 7 + 1 }
}

data Standing { phrase: Int, level: Int, last_end: Int, due: Int, owed: Int }

fn standing(history: [Entry], phrase: Int) -> Standing {
  own = history.filter(entry => entry.phrase == phrase)
  later = own.size - 1
  last = own[later]
  level = if last.level is some(asked_at) and not last.is_missed { min(asked_at + 1, 5) } else { 0 }
  var gap = gaps[level]
  if later >= 1 and not last.is_missed { gap = max(gap, last.start - own[later - 1].end()) }
  owed = if own[0].level is none { max(2 - later, 0) } else { 0 }
  Standing { phrase, level, last_end: last.end(), due: last.end() + gap, owed }
}

fn standings(history: [Entry]) -> List<Standing> {
  Set.of(history.map(entry => entry.phrase)).map(phrase => standing(history, phrase))
}

fn fits(history: [Entry], entry: Entry, length: Int) -> Bool {
  owing = standings(history + [entry]).filter(phrase => phrase.owed > 0)
  repeat_time = 12 * owing.sum(phrase => phrase.owed)
  entry.end() <= length and owing.all(phrase => {
    earliest = max(entry.end(), phrase.due)
    longest_wait = earliest - phrase.last_end + repeat_time - 12 * phrase.owed
    earliest + max(30, longest_wait) * (phrase.owed - 1) + repeat_time <= length
  })
}

// A line of the progress file.
data Saved { phrase: Int, level: Int }

// The first prompts of the phrases that haven't been shown, in the order to try them.
fn newcomers(history: [Entry], phrase_count: Int, saved: [Saved]) -> List<Entry> {
  var shown = Set<Int>(), brought_in = 0
  for entry in history {
    if shown.add(entry.phrase) {
      brought_in = if entry.level is none { 0 } else { brought_in + 1 }
    }
  }

  carried = saved
    .filter(line => not shown.has(line.phrase))
    .sorted_by(line => line.level)
    .map(line => Entry { phrase: line.phrase, level: line.level, start: 0 })
  new = List
    .filled_by(phrase_count, phrase => Entry { phrase, level: none, start: 0 })
    .filter(entry => not shown.has(entry.phrase) and saved.all(line => line.phrase != entry.phrase))
    .first_items(1)
  if brought_in >= 3 { new + carried } else { carried + new }
}

// Goes forward a second at a time from `now`, until something is due and fits.
fn next_entry(
  history: [Entry],
  now: Int,
  length: Int,
  phrase_count: Int,
  saved: [Saved],
) -> Entry? {
  known = standings(history).sorted_by(shown => (shown.level, shown.due, shown.phrase))
  others = newcomers(history, phrase_count, saved)
  for start in now..length {
    for shown in known {
      entry = Entry { phrase: shown.phrase, level: shown.level, start }
      if shown.due <= start and fits(history, entry, length) { return entry }
    }

    for other in others {
      entry = Entry { ..other, start }
      if fits(history, entry, length) { return entry }
    }
  }

  none
}

// The player asks for this many seconds more, or fewer, when the clock reads `second`.
data Change { second: Int, amount: Int }

// The pattern of misses repeats, so that it reaches the end of the session.
fn compare(
  first_length: Int,
  phrase_count: Size,
  carried: Carried,
  pattern: [Bool],
  changes: [Change] = [],
) {
  saved = carried.map((phrase, level) => Saved { phrase, level: Int(level) })
  var drill = Drill.new(Bounds { length: 1s * first_length, phrase_count, carried })
  var history = List<Entry>(), length = first_length
  var to_come = changes.sorted_by(change => -change.second)
  var next = next_entry(history, 0, length, phrase_count, saved)
  while next is some(entry) {
    expect drill.bounds.length == 1s * length
    prompt = drill.current else panic("the drill ended before the model")
    level: Int? = if prompt.kind is :repeat(asked_at) { Int(asked_at) } else { none }
    expect (prompt.phrase, level, prompt.start, prompt.end())
      == (entry.phrase, entry.level, 1s * entry.start, 1s * entry.end())

    if to_come.last() is some(change) and change.second < entry.end() {
      (now, wanted) = (change.second, max(length + change.amount, 0))
      if entry.start <= now {
        is_possible = fits(history, entry, wanted)
        expect drill.set_length_in_prompt(1s * wanted) == is_possible
        if is_possible { length = wanted }
      } else {
        afresh = next_entry(history, now, wanted, phrase_count, saved)
        is_owing = standings(history).any(phrase => phrase.owed > 0)
        is_possible = now <= wanted and (afresh is not none or not is_owing)
        expect drill.set_length_in_rest(1s * wanted, 1s * now) == is_possible
        if is_possible { (length, next) = (wanted, afresh) }
      }

      _ = to_come.pop()
      continue
    }

    is_missed = not pattern.is_empty() and pattern[history.size % pattern.size]
    history.push(Entry { ..entry, is_missed })
    drill.advance(if is_missed { :missed } else { :said })
    next = next_entry(history, entry.end(), length, phrase_count, saved)
  }

  expect drill.current is none and drill.bounds.length == 1s * length
}

type Seconds = Int where 120 <= it <= 1200
type PhraseCount = Int where 1 <= it <= 12

test "the drill agrees with a plain model" (
  length: Seconds,
  phrase_count: PhraseCount,
  pattern: List<Bool>,
) {
  compare(length, phrase_count, Map(), pattern)
}

type DeckSize = Int where 1 <= it <= 24

test "the drill agrees with the model when phrases are carried" (
  length: Seconds,
  phrase_count: DeckSize,
  lines: List<(u8, Level)>,
  pattern: List<Bool>,
) {
  carried: Carried = Map.of(lines, ((at, level)) => (Int(at) % phrase_count, level))
  compare(length, phrase_count, carried, pattern)
}

// Here the time runs out with both kinds still waiting, which generated sessions seldom reach.
test "the drill agrees with the model at every second that a crowded session can end" {
  lowest = each(0, 2, 4)
  carried: Carried =
    Map.of_pairs(List.filled_by(20, at => (23 - at, Level.all[lowest + at % (6 - lowest)])))
  pattern: List<Bool> = each([], [false, false, true])
  for length in 120..240 { compare(length, 24, carried, pattern) }
}

type ShortLength = Int where 120 <= it <= 300
type Presses = List<(u8, Bool)> where it.size <= 40

test "the drill agrees with the model when the length changes" (
  length: ShortLength,
  phrase_count: PhraseCount,
  lines: List<(u8, Level)>,
  pattern: List<Bool>,
  presses: Presses,
) {
  carried: Carried = Map.of(lines, ((at, level)) => (Int(at) % phrase_count, level))
  changes =
    presses.map(((second, is_more)) => Change { second, amount: if is_more { 60 } else { -60 } })
  compare(length, phrase_count, carried, pattern, changes)
}

test "the drill agrees with the model at every second that a short session can change" {
  (phrase_count, amount) = (each(1, 3, 9), each(-60, 60))
  pattern: List<Bool> = each([], [false, false, true])
  for second in 0..180 {
    compare(180, phrase_count, Map(), pattern, [Change { second, amount }])
  }
}
