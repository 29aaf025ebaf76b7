// The simulated player rides with generated keys and mishaps. What's saved has to match what they
// expect from their own notes, which is worked out here without the program's code.
import tasks
import server/scenarios { read_file, start_command, write_file }
import ./support/freezer { Freezer, Intake }
import ./support/machine { with_phrases }
import ./support/player { Note, Player }
import ./support/way_out { WayOut, act_from_outside }

with Freezer = Intake {}

type Action =
  | miss
  | pause
  | miss_in_pause
  | take_back_q
  | shrink_window
  | miss_in_small_window
  | freeze
  | miss_in_freeze
  | lengthen
  | shorten
  | shorten_in_pause

type HalfSeconds = Int where 1 <= it <= 48
type Steps = List<(HalfSeconds, Action)> where it.size <= 16

fn act(edit rider: Player, action: Action) {
  match action {
    :miss => rider.press(" ")
    :pause | :miss_in_pause | :take_back_q => {
      rider.press(if action is :take_back_q { "qp" } else { "p" })
      rider.watch(3s)
      rider.press(if action is :miss_in_pause { " p" } else { "p" })
    }
    :lengthen => rider.change_length("+")
    :shorten => rider.change_length("-")
    :shorten_in_pause => {
      rider.press("p")
      rider.watch(500ms)
      rider.change_length("-")
      rider.press("p")
    }
    :shrink_window | :miss_in_small_window => {
      rider.resize(4)
      rider.watch(13s)
      if action is :miss_in_small_window {
        rider.press(" ")
        rider.watch(500ms)
      }

      rider.resize(player.usual_rows)
    }
    :freeze | :miss_in_freeze => {
      Freezer.freeze()
      rider.watch(13s)
      if action is :miss_in_freeze {
        rider.end_any_blank()  // A blank's one second is long over, whatever the screen says.
        rider.press(" ")
        _ = tasks.sleep(500ms)
      }

      Freezer.thaw()
    }
  }

  rider.watch(500ms)
}

// `last_keys` arrive together with any keys that end the session.
fn end_ride(edit rider: Player, last_keys: Str, ending: WayOut) {
  if not rider.is_riding() { return }
  rider.press(last_keys + ending.keys)
  if ending is :runs_out | :q {
    return rider.watch(if ending is :q { 13s } else { 1m * rider.minutes })
  }

  _ = tasks.sleep(10ms)
  act_from_outside(ending, rider.program)
  rider.leave()
}

// The lines of a progress file, as a level from 1 to 6 for each phrase's number.
type Levels = Map<Int, Int>

fn progress_file(levels: Levels) -> Text {
  levels.map((phrase, level) => "{level} | Situation-{phrase} | Call-{phrase}\n").join("")
}

// What the progress file should have after a ride.
fn expected_levels(notes: [Note], before: Levels) -> Levels {
  var levels = copy before
  for note in notes.filter(note => note.is_repeat) {
    level = if note.is_missed { 1 } else { min((levels.get(note.phrase) else 1) + 1, 6) }
    levels.retain((phrase, _) => phrase != note.phrase)
    levels[note.phrase] = level
  }

  levels
}

// The title that a phrase should be listed under, and its entry there.
fn expected_entry(notes: [Note], phrase: Int, carried_at: Int?) -> (Str, Text) {
  name = "  Call-{phrase}  (Situation-{phrase})\n"
  if not notes.any(note => note.phrase == phrase) {
    return (if carried_at is none { "Not reached" } else { "Carried, but not asked" }, name)
  }

  asked = notes.filter(note => note.phrase == phrase and note.is_repeat)
  if asked.is_empty() { return ("Introduced, but not asked", name) }

  marks = asked.map(note => if note.is_missed { "✗" } else { "✓" }).join(" ")
  misses = asked.count(note => note.is_missed)
  said_since = asked.size - 1 - (asked.find_last_where(note => note.is_missed) else -1)
  from = if misses == 0 and carried_at is some(level) { 8 - level } else { 7 }
  was = if carried_at is some(level) { "was {8 - level}s, " } else { "" }
  tally = "missed {misses} of {asked.size}, {was}now {max(from - said_since, 2)}s to answer"
  title = match (misses, said_since) {
    (0, _) => "Never missed"
    (_, 0) => "Still being missed"
    else => "Missed, then said"
  }

  (title, "{name}      {marks}   {tally}\n")
}

fn expect_report_of(notes: [Note], levels: Levels, minutes: Int) {
  saved = read_file("drill-reports.txt") else ""
  expect saved.is_empty() == notes.is_empty()
  if notes.is_empty() { return }

  asked = notes.count(note => note.is_repeat)
  misses = notes.count(note => note.is_missed)
  expect saved.contains("Repeats:  {asked} asked, {misses} marked as missed\n")
  expect saved.contains(" of {minutes}:00\n")
  for phrase in 0..player.phrase_count {
    (title, entry) = expected_entry(notes, phrase, levels.get(phrase))
    section = saved.split_text("\n\n").first_where(part => part.starts_with(title)) else ""
    expect "{section}\n".contains(entry) and saved.count("Call-{phrase}") == 1
  }
}

fn expect_first_repeats(notes: [Note]) {
  for taught in notes.filter(note => not note.is_repeat) {
    expect notes.count(note => note.phrase == taught.phrase and note.is_repeat) >= 2
  }
}

// Rides a short session, and compares the report and the progress file with the player's own notes.
// Progress is kept only if there are `levels` to start from.
fn ride(steps: [(HalfSeconds, Action)], last_keys: Str, ending: WayOut, levels: Levels? = none) {
  with_phrases(player.phrase_file(), () => {
    before = levels else Levels()
    if levels is not none { write_file("me.txt", progress_file(before)) }
    option = if levels is none { "" } else { "--progress me.txt" }
    program = start_command("p.txt --minutes {player.first_minutes} {option}", has_terminal: true)
    var rider = Player.new(program, known: before.keys())
    for (half_seconds, action) in steps {
      rider.watch(500ms * half_seconds)
      act(edit rider, action)
    }

    end_ride(edit rider, last_keys, ending)
    expect rider.program.wait_for_exit(1s) is not none
    expect_report_of(rider.notes, before, rider.minutes)
    if ending is :runs_out and not rider.has_quit_in_rest { expect_first_repeats(rider.notes) }
    expect read_file("me.txt")
      == levels.map(_ => progress_file(expected_levels(rider.notes, before)))
  })
}

test "the report has what the player saw and marked, however the ride goes" (
  steps: Steps,
  ends_with_miss: Bool,
  ending: WayOut,
) with scenarios {
  ride(steps, if ends_with_miss { " " } else { "" }, ending)
}

// Some of these aren't in the player's file of phrases.
type PhraseNumber = Int where 0 <= it < player.phrase_count + 2
type LevelNumber = Int where 1 <= it <= 6

test "the saved levels are those that the player earned, however the ride goes" (
  lines: List<(PhraseNumber, LevelNumber)>,
  steps: Steps,
  ends_with_miss: Bool,
  ending: WayOut,
) with scenarios {
  var levels = Levels()
  for (phrase, level) in lines { levels[phrase] = level }
  ride(steps, if ends_with_miss { " " } else { "" }, ending, levels)
}

// Phrase 3 is said, and the ride ends during the first repeat of 1.
test "each ending saves the last prompt's level by the same rule" with scenarios {
  levels: Levels = Map.of_pairs([(1, 5), (6, 2), (3, 4), (0, 6)])
  ride([(20, :pause)], each("", " "), each(WayOut.all), levels)
}

// Phrase 0 is missed, 1 is said, and the ride ends during the first repeat of 2.
test "each ending reports the last prompt by the same rule" with scenarios {
  ride([(48, :miss), (48, :take_back_q)], each("", " "), each(WayOut.all))
}

// The window shrinks in a countdown, at a call, and in the blank before the next repeat.
test "in a small window, Space marks only the repeat that the player last saw" with scenarios {
  ride([(48, :pause), (each(2, 16, 21), :miss_in_small_window)], "", :q)
}

// The terminal freezes in a countdown, at a call, and just before the next repeat.
test "no prompt goes by or is marked unseen while the terminal is frozen" with scenarios {
  ride([(48, :pause), (each(2, 16, 21), each(Action.freeze, Action.miss_in_freeze))], "", :q)
}
