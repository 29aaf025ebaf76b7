// A slow, plain version of the schedule, written from README.md in whole seconds. It works
// everything out afresh from the history, and shares no code with the planner.
import ./drill { Drill }
import ./planner { Bounds }

const gaps = [15, 30, 60, 120, 240, 480]

// `level` is none for an introduction.
data Entry { phrase: Int, level: Int?, start: Int, is_missed: Bool = false }

fn Entry.end(self) -> Int {
  @start + if @level is some(level) { 7 - level + 4 + 1 } else { 7 + 1 }
}

data Standing { level: Int, last_end: Int, due: Int, owed: Int }

fn standing(history: [Entry], phrase: Int) -> Standing {
  own = history.filter(entry => entry.phrase == phrase)
  repeats = own.size - 1
  last = own[repeats]
  level = if last.level is some(asked_at) and not last.is_missed { min(asked_at + 1, 5) } else { 0 }
  var gap = gaps[level]
  if repeats >= 1 and not last.is_missed { gap = max(gap, last.start - own[repeats - 1].end()) }
  Standing { level, last_end: last.end(), due: last.end() + gap, owed: max(2 - repeats, 0) }
}

fn standings(history: [Entry]) -> List<Standing> {
  List.filled_by(history.count(entry => entry.level is none), phrase => standing(history, phrase))
}

fn fits(history: [Entry], entry: Entry, length: Int) -> Bool {
  owing = standings(history + [entry]).filter(phrase => phrase.owed > 0)
  repeat_time = 12 * owing.sum(phrase => phrase.owed)
  entry.end() <= length and owing.all(phrase => {
    earliest = max(entry.end(), phrase.due)
    longest_wait = earliest - phrase.last_end + repeat_time - 12 * phrase.owed
    earliest + max(30, longest_wait) * (phrase.owed - 1) + repeat_time <= length
  })
}

// Goes forward a second at a time, until something is due and fits.
fn next_entry(history: [Entry], length: Int, phrase_count: Int) -> Entry? {
  known = standings(history)
  order = List
    .filled_by(known.size, phrase => phrase)
    .sorted_by(phrase => (known[phrase].level, known[phrase].due))
  for start in (history.last()?.end() else 0)..length {
    for phrase in order {
      entry = Entry { phrase, level: known[phrase].level, start }
      if known[phrase].due <= start and fits(history, entry, length) { return entry }
    }

    entry = Entry { phrase: known.size, level: none, start }
    if known.size < phrase_count and fits(history, entry, length) { return entry }
  }

  none
}

type Seconds = Int where 120 <= it <= 1200
type PhraseCount = Int where 1 <= it <= 12

// The pattern of misses repeats, so that it reaches the end of the session.
test "the drill agrees with a plain model" (
  length: Seconds,
  phrase_count: PhraseCount,
  pattern: List<Bool>,
) {
  var drill = Drill.new(Bounds { length: 1s * length, phrase_count }), history = List<Entry>()
  while next_entry(history, length, phrase_count) is some(entry) {
    prompt = drill.current else panic("the drill ended before the model")
    level: Int? = if prompt.kind is :repeat(asked_at) { Int(asked_at) } else { none }
    expect (prompt.phrase, level, prompt.start, prompt.end())
      == (entry.phrase, entry.level, 1s * entry.start, 1s * entry.end())

    is_missed = not pattern.is_empty() and pattern[history.size % pattern.size]
    history.push(Entry { ..entry, is_missed })
    drill.advance(if is_missed { :missed } else { :said })
  }

  expect drill.current is none
}
