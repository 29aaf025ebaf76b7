// A player for the tests of the whole program. They know only what the terminal shows and which
// keys they pressed, and keep their own notes of what the tutor should be told.
import tasks
import extra/tui
import server/scenarios { HostProcess }
import ./monitor { Monitor }

pub const phrase_count = 5
pub const first_minutes = 3

pub fn phrase_file() -> Text {
  List.filled_by(phrase_count, at => "Situation-{at} | Call-{at}\n").join("")
}

// What the player noticed of one prompt. `countdown` is the last number that it showed.
pub data Note {
  phrase: Int,
  is_repeat: Bool,
  is_missed: Bool = false,
  countdown: Int? = none,
  is_blank: Bool = false,
}

pub type Player {
  pub readonly program: HostProcess,
  pub readonly notes: List<Note> = [],
  // The session's length, going by the presses that weren't refused.
  pub readonly minutes: Int = first_minutes,
  // A q in a rest ends the session at once, so a p that follows can't take it back.
  pub readonly has_quit_in_rest: Bool = false,
  // The phrases that the player knows from earlier rides.
  known: List<Int>,
  showing: Note? = none,
  is_first_second: Bool = true,
  monitor: Monitor,
}

// The window is too low for large digits, so the countdown can be read as text.
const columns = 40
pub const usual_rows = 8

// Starts the session of a program that has just been launched. From then on the player looks and
// types halfway between two of its beats, so that no key is in a race with the clock.
pub fn Player.new(program: HostProcess, known: List<Int>) -> Player {
  var player = Player { program, known, monitor: Monitor(program) }
  _ = tasks.sleep(50ms)
  player.resize(usual_rows)
  program.type_text(" ")
  player.watch(500ms)
  player
}

pub fn Player.is_riding(self) -> Bool { @program.exit_code() is none }

pub fn Player.resize(edit self, rows: tui.Dimension) { @monitor.resize(columns, rows) }

// Types the keys together. A Space is meant for the phrase that the player last saw.
pub fn Player.press(edit self, keys: Str) {
  if not @is_riding() { return }
  if keys.contains(" ") and not @is_first_second and edit @showing is some(note) {
    note.is_missed = note.is_repeat
  }

  if keys.contains("q") and @monitor.look().contains("KEEP PEDALING") { @has_quit_in_rest = true }
  @program.type_text(keys)
}

// Looks at the screen twice a second, until the time is up or the program has ended by itself.
pub fn Player.watch(edit self, time: Duration) {
  for _ in 0..time / 500ms {
    _ = tasks.sleep(500ms)
    if not @is_riding() { return @note_end() }
    @read(@monitor.look())
  }
}

// Presses a key that changes the length, and checks the time left before the next beat.
pub fn Player.change_length(edit self, key: Str) {
  if not @is_riding() { return }
  before = seconds_left(@monitor.look())
  @program.type_text(key)
  _ = tasks.sleep(25ms)

  (minutes, refusal) = if key == "-" { (-1, "Can't shorten") } else { (1, "Can't lengthen") }
  is_refused = @is_riding() and @monitor.look().contains(refusal)
  if not is_refused { @minutes += minutes }
  expect key == "-" or (@is_riding() and not is_refused)
  if @is_riding() {
    expect seconds_left(@monitor.look()) == before + if is_refused { 0 } else { 60 * minutes }
  }

  _ = tasks.sleep(75ms)
}

fn seconds_left(screen: Str) -> Int {
  time = screen.cut_text(" left").0.words().last() else panic("there's no clock")
  [minutes, seconds] = time.split(':').filter_map(part => part.to_int()) else panic("it's no time")
  60 * minutes + seconds
}

// The player has just stopped the program. An unfinished prompt counts only if it was missed.
pub fn Player.leave(edit self) {
  if @showing.take() is some(note) and note.is_missed { @notes.push(note) }
}

// A prompt that goes by itself has to have got as far as its blank.
fn Player.note_end(edit self) {
  note = @showing.take() else return
  expect note.is_blank
  @notes.push(note)
}

pub fn Player.end_any_blank(edit self) {
  if @showing?.is_blank == true { @note_end() }
}

fn number_after(screen: Str, prefix: Str) -> Int? {
  numbers = screen.lines().filter_map(line => try (try line.trim().strip_prefix(prefix)).to_int())
  expect numbers.size <= 1 and (prefix.is_empty() or screen.count(prefix) == numbers.size)
  numbers.first()
}

fn Player.read(edit self, screen: Str) {
  if not screen.contains(" {@minutes}:00 left") { @is_first_second = false }

  // A blank fits any window, so what's hidden after one is the next prompt.
  if screen.contains("Enlarge") { return @end_any_blank() }

  call = number_after(screen, "Call-")
  countdown = number_after(screen, "")
  phrase = number_after(screen, "Situation-") else {
    expect call is none
    if screen.contains("KEEP PEDALING") { @note_end() }
    if edit @showing is some(note) { note.is_blank = true }
    return
  }

  @end_any_blank()
  is_repeat = @known.has(phrase) or @notes.any(other => other.phrase == phrase)
  var note = @showing else Note { phrase, is_repeat }
  expect phrase == note.phrase and screen.contains("MISSED") == note.is_missed

  // A repeat's call is shown only in place of a countdown that has run out.
  if countdown is not none {
    expect note.is_repeat and call is none
    note.countdown = countdown
  } else {
    expect call == phrase and (note.countdown == 1) == note.is_repeat
  }

  @showing = note
}
