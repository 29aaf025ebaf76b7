// The file that remembers each phrase's level between rides. Each line is
// `level | situation | call`.
import ./deck { Deck }
import ./drill { Turn }
import ./lines { Fault }
import ./pace { Level }
import ./phrase { Phrase }
import ./planner { Carried }

// The level of each phrase's next repeat, in order of their last repeats, oldest first.
pub type Progress = Map<Phrase, Level>

pub fn parse(text: Str) -> Progress {
  var saved = Progress()
  lines.read_each(text, line => {
    (phrase, level) = parse_line(line)
    if saved.has(phrase) { fail Fault.listed_twice }
    saved[phrase] = level
  })

  saved
}

fn parse_line(line: Str) -> (Phrase, Level) {
  (digits, some(rest)) = line.cut('|') else fail Fault.bad_parts
  number = digits.trim().parse_digits(10) else fail Fault.bad_level
  level = Level.all.get(number - 1) else fail Fault.bad_level

  // In the file of phrases the situation begins its line, so anything invisible before it is
  // dropped. It has to be dropped here too, or the two wouldn't match.
  phrase = Phrase.parse(lines.from_first_visible(rest)) catch _ { fail Fault.bad_parts }
  (phrase, level)
}

pub fn write(saved: Progress) -> Text {
  saved.map((phrase, level) => "{Int(level) + 1} | {phrase.situation} | {phrase.call}\n").join("")
}

// The phrases of this deck that have a saved level.
pub fn carried(saved: Progress, phrases: Deck) -> Carried {
  var positions = Map<Phrase, Size>()
  for at, phrase in phrases {
    if saved.has(phrase) { positions[phrase] = at }
  }

  Map.of_pairs(saved.filter_map((phrase, level) => (try positions.get(phrase), level)))
}

// The levels that a ride's answers give to the phrases that it asked.
pub fn earned(turns: [Turn], phrases: Deck) -> Progress {
  claim every phrase: Phrase { result.get(phrase) == last_level(turns, phrases, phrase) }

  var levels = Progress()
  for turn in turns {
    :repeat(level) = turn.prompt.kind else continue
    phrase = phrases[turn.prompt.phrase]
    levels.retain((other, _) => other != phrase)  // This moves it to the end.
    levels[phrase] = level.after(turn.answer)
  }

  levels
}

// The level that follows a phrase's last repeat, or none if it had no repeat.
spec fn last_level(turns: [Turn], phrases: [Phrase], phrase: Phrase) -> Level? {
  last = try turns.last()
  if last.prompt.kind is :repeat(level) and phrases.get(last.prompt.phrase) == phrase {
    level.after(last.answer)
  } else {
    last_level(turns[..turns.size - 1], phrases, phrase)
  }
}

// Puts a ride's levels after the lines that it leaves alone.
pub fn merge(saved: Progress, levels: Progress) -> Progress {
  // The ride's phrases get its levels, and no other phrase is lost, added or changed.
  claim every phrase: Phrase {
    result.get(phrase) == if levels.has(phrase) { levels.get(phrase) } else { saved.get(phrase) }
  }

  var merged = saved.filter((phrase, _) => not levels.has(phrase))
  for phrase, level in levels { merged[phrase] = level }
  merged
}
