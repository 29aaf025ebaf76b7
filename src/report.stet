// The report for the tutor, which puts the phrases that need the most work first.
import ./clock_text
import ./deck { Deck }
import ./drill { Drill, Turn }
import ./pace { Answer, Level }
import ./phrase { Phrase }
import ./session { Session }

// How a phrase that was shown went. `at` is its position in the deck, `saved` is the level that it
// was carried at, and `level` is the one that its next repeat would have.
data Outcome { at: Size, phrase: Phrase, answers: List<Answer>, saved: Level?, level: Level }

table Group    | title: Str {
  still_missed | "Still being missed"
  recovered    | "Missed, then said"
  never_missed | "Never missed"
  not_asked    | "Introduced, but not asked"
}

fn Outcome.misses(self) -> Int { @answers.count(answer => answer is :missed) }

fn Outcome.group(self) -> Group {
  match @answers.last() {
    none => :not_asked
    some(:missed) => :still_missed
    some(:said) => if @misses() > 0 { :recovered } else { :never_missed }
  }
}

fn outcomes(drill: Drill, phrases: Deck) -> List<Outcome> {
  // Every phrase that was shown is listed, with as many misses as were recorded against it.
  claim every turn in drill.turns {
    any outcome in result { outcome.at == turn.prompt.phrase }
  }

  claim every outcome in result {
    outcome.phrase == phrases.get(outcome.at)
      and outcome.misses() == drill.turns.count(turn => is_miss_of(turn, outcome.at))
  }

  drill.cards.keys().sorted().map(at => {
    repeats =
      drill.turns.filter(turn => turn.prompt.phrase == at and turn.prompt.kind is :repeat(_))
    Outcome {
      at,
      phrase: phrases[at],
      answers: repeats.map(turn => turn.answer),
      saved: drill.bounds.carried.get(at),
      level: drill.cards[at].level,
    }
  })
}

spec fn is_miss_of(turn: Turn, phrase: Int) -> Bool {
  turn.prompt.phrase == phrase and turn.prompt.kind is :repeat(_) and turn.answer is :missed
}

pub fn write(session: Session, phrases: Deck, date: Str) -> Text {
  // Until then, the last prompt may have a miss that isn't among the turns.
  proved require session.status is :over

  shown = outcomes(session.drill, phrases).sorted_by(outcome => -outcome.misses())
  var text = "Phrase drill, {date}\n" + summary(session, shown)
  for group in Group.all {
    members = shown.filter(outcome => outcome.group() == group)
    text += section(group.title, members.map(outcome => describe(outcome)))
  }

  unseen = List.filled_by(phrases.size, at => at).filter(at => not session.drill.cards.has(at))
  carried = unseen.filter(at => session.drill.bounds.carried.has(at))
  new = unseen.filter(at => not session.drill.bounds.carried.has(at))
  text
    + section("Carried, but not asked", carried.map(at => name(phrases[at])))
    + section("Not reached", new.map(at => name(phrases[at])))
}

fn summary(session: Session, shown: [Outcome]) -> Text {
  bounds = session.drill.bounds
  repeats = shown.sum(outcome => outcome.answers.size)
  asked = shown.count(outcome => outcome.saved is not none)
  carried_line = if bounds.carried.is_empty() {
    ""
  } else {
    "Carried:  {asked} of {bounds.carried.size} asked\n"
  }

  """
    Time:     {clock_text.minutes_and_seconds(session.clock)} of {clock_text.minutes_and_seconds(bounds.length)}
    Phrases:  {shown.size - asked} of {bounds.new_count()} introduced
    {carried_line}Repeats:  {repeats} asked, {shown.sum(outcome => outcome.misses())} marked as missed

    """
}

fn section(title: Str, entries: [Text]) -> Text {
  if entries.is_empty() { "" } else { "\n{title}\n{entries.join("")}" }
}

fn name(phrase: Phrase) -> Text { "  {phrase.call}  ({phrase.situation})\n" }

fn describe(outcome: Outcome) -> Text {
  if outcome.answers.is_empty() { return name(outcome.phrase) }
  marks = outcome.answers.map(answer => if answer is :missed { "✗" } else { "✓" }).join(" ")
  tally = "missed {outcome.misses()} of {outcome.answers.size}"
  was = if outcome.saved is some(level) { "was {level.answer_time}, " } else { "" }
  name(outcome.phrase) + "      {marks}   {tally}, {was}now {outcome.level.answer_time} to answer\n"
}
