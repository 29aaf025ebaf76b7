// What the screen shows, and what each key does.
import extra/term_ui as ui
import extra/tui { Run, Style }
import ./clock_text
import ./deck { Deck }
import ./layout { LengthHelp }
import ./poster { Poster }
import ./session { Change, Session }
import ./sighting { Sighting }
import ./timeline

const tick = 100ms

// The help changes with the status. If it could wrap, a key could take a row from the prompt.
const key_help_rows = 1

// How long the status line says that a change of length was refused.
const refusal_time = 2s

// `at` is what `ui.elapsed` read, since the session's clock may be standing still.
pub data Refusal { change: Change, at: Duration }

pub data App {
  session: Session,
  // Whether there's a progress file, even one that carries nothing.
  keeps_progress: Bool = false,
  // What `ui.elapsed` read when the session was last told the time.
  last_tick: Duration = 0s,
  sighting: Sighting = Sighting(),
  // The last change of length that was asked for, if it was refused.
  refusal: Refusal? = none,
}

// This runs again after every key or timer, so change the session only inside a handler, such as
// `if ui.is_pressed(…)` or `if ui.every(…)`. While `is_frozen`, what's drawn isn't reaching the
// player. `frames_sent` counts the frames that the terminal has taken.
pub fn show(edit app: App, phrases: Deck, is_frozen: Bool, frames_sent: Int) {
  // A miss is marked only against a prompt that has been drawn. On a frozen terminal, some of its
  // time must also have passed, or it may never have got through.
  claim before Session.mark_miss(marked) {
    marked.showing() == old app.sighting.last_drawn
      and old app.sighting.frames_before_prompt != frames_sent
      and (not is_frozen or marked.showing()?.start != marked.clock)
  }

  // Only Space marks a miss, and it reaches any prompt that has been drawn on a working terminal.
  claim before Session.mark_miss(_) { ui.is_pressed(key: :char(' ')) returned true }
  claim if not is_frozen
      and (old app.session).showing() is some(prompt)
      and old app.sighting.last_drawn == prompt
      and old app.sighting.frames_before_prompt != frames_sent {
    after ui.is_pressed(key, _, _) returned true { key != :char(' ') or Session.mark_miss called }
  }

  // No time passes on a frozen terminal.
  claim if is_frozen { app.session.clock == old app.session.clock }

  // The length is changed only by its keys, and at most once for each press.
  claim if Session.change_length never called {
    app.session.drill.bounds == old app.session.drill.bounds
  }

  claim before Session.change_length(_, change) {
    match change {
      :lengthen =>
        ui.is_pressed(key: :char('+')) returned true or ui.is_pressed(key: :char('=')) returned true
      :shorten => ui.is_pressed(key: :char('-')) returned true
    }
  }

  claim Session.change_length.calls.size <= 1

  // No press of one of those keys is read and then dropped.
  claim after ui.is_pressed(key, _, _) returned true {
    key is not :char('+' | '=' | '-') or Session.change_length called
  }

  // The screen isn't closed on a session that's still going.
  claim if ui.quit called { app.session.status is :over }

  is_prompt_seen = app.sighting.is_prompt_seen(app.session, is_frozen, frames_sent)
  handle_keys(edit app.session, is_prompt_seen)
  handle_length_keys(edit app, frames_sent)
  if app.session.status is :over { return ui.quit() }

  ui.column(height: :fill, padding: (layout.margin, 0), () => {
    status_line(app.session, app.recent_refusal())
    if app.keeps_progress and app.session.status is :ready { carried_line(app.session) }

    // This fills the window because the poster does, but asks for the key help's row in any case.
    ui.with_size(height: :auto, (columns, rows) => {
      rows_above_help = max(rows - key_help_rows, 0)
      show_body(edit app, phrases, columns, rows_above_help, is_frozen)
    })
  })
}

// All that's below the status line. `rows` leaves out the key help's. The session's clock runs only
// while the whole poster is on the screen.
fn show_body(edit app: App, phrases: Deck, columns: Size, rows: Size, is_frozen: Bool) {
  claim if is_frozen { app.session == old app.session }

  // A prompt counts as drawn just when it fits. Time never passes for one that doesn't, whatever
  // its kind or stage.
  claim if poster.of(old app.session, phrases).fits(columns, rows) {
    app.sighting.last_drawn == (old app.session).showing()
  } else {
    app.sighting.last_drawn == old app.sighting.last_drawn and app.session == old app.session
  }

  // What's drawn is the session's own poster, and only if it fits.
  claim before Poster.draw(drawn, _) {
    drawn == poster.of(old app.session, phrases) and drawn.fits(columns, rows)
  }

  // The session is told of no more time than has passed since the last beat, and of none twice.
  claim before Session.tick(_, elapsed) {
    last ui.elapsed returned now and elapsed == now - old app.last_tick
  }

  claim Session.tick.calls.size <= 1
  claim after ui.every(_, _) returned true { last ui.elapsed returned now and app.last_tick == now }

  current = poster.of(app.session, phrases)
  is_whole = current.fits(columns, rows)
  places = layout.of(current, is_whole, columns, rows)
  show_poster(current, is_whole)
  if places.has_timeline { timeline.show(app.session, columns) }
  show_help(app.session, places.length_help)

  if is_whole { app.sighting.note_drawn(app.session.showing()) }
  keep_time(edit app, is_visible: is_whole and not is_frozen)
}

// Takes all the rows that nothing else does.
fn show_poster(current: Poster, is_whole: Bool) {
  if is_whole { return ui.canvas((edit frame) => current.draw(edit frame)) }

  // Left to ask for a row of its own, the message could take the key help's.
  ui.with_size((_, _) => {
    ui.text("Enlarge the window to go on.", style: Style { color: :yellow, bold: true })
  })
}

fn show_help(session: Session, place: LengthHelp) {
  if place is :own_row { length_help(session) }
  ui.row(height: :fixed(key_help_rows), gap: 2, () => {
    ui.key_help()
    if place is :beside_other_keys { length_help(session) }
  })
}

// These keys aren't left to `ui.key_help`, so that in a narrow window they can have a spare row.
fn length_help(session: Session) {
  if not session.is_adjustable() { return }
  muted = ui.theme().muted
  runs: List<Run> = [
    Run { text: "+ =" },
    Run { text: " longer  ", style: muted },
    Run { text: "-" },
    Run { text: " shorter", style: muted },
  ]
  ui.styled_text(runs, wraps: false)
}

// At each beat, tells the session of the time since the last, if the player could see the poster.
fn keep_time(edit app: App, is_visible: Bool) {
  if not ui.every("tick", tick) { return }
  now = ui.elapsed()
  if is_visible { app.session.tick(now - app.last_tick) }
  app.last_tick = now
}

fn handle_keys(edit session: Session, is_prompt_seen: Bool) {
  // The only key that can cut a prompt short is a q that comes after another, or during a pause.
  claim if (old session).showing() is some(prompt) and session.showing() != prompt {
    is_letter_pressed('q', _) returned true
      and ((old session.status) is :finishing | :paused or is_letter_pressed('p', _) returned true)
  }

  // Once a prompt has been seen, Space always reaches it, whatever else has been pressed.
  claim if is_prompt_seen and (old session.status) is not :ready {
    after ui.is_pressed(key, _, _) returned true { key != :char(' ') or Session.mark_miss called }
  }

  if session.status is :ready {
    if ui.is_pressed(:char(' '), help: "start") { session.start(Clock.now()) }
    if is_letter_pressed('q', "quit") { session.stop() }
    return
  }

  if ui.is_pressed(:char(' '), help: "missed it") and is_prompt_seen { session.mark_miss() }
  if is_letter_pressed('p', if session.status is :paused { "resume" } else { "pause" }) {
    session.toggle_pause()
  }

  if is_letter_pressed('q', if session.status is :finishing { "stop now" } else { "finish" }) {
    session.finish()
  }
}

fn handle_length_keys(edit app: App, frames_sent: Int) {
  if not app.session.is_adjustable() { return }
  change = pressed_change() else return
  before = app.session.showing()
  is_changed = app.session.change_length(change)
  if app.session.showing() != before { app.sighting.note_started_by_key(frames_sent) }
  app.refusal = if is_changed { none } else { Refusal { change, at: ui.elapsed() } }
}

fn pressed_change() -> Change? {
  if ui.is_pressed(:char('+')) or ui.is_pressed(:char('=')) { return :lengthen }
  if ui.is_pressed(:char('-')) { :shorten } else { none }
}

fn App.recent_refusal(self) -> Change? {
  refusal = try @refusal
  if ui.elapsed() - refusal.at < refusal_time { refusal.change } else { none }
}

// Caps Lock is easy to hit from a bike, so a capital does the same.
fn is_letter_pressed(letter: Char, help: Str) -> Bool {
  ui.is_pressed(:char(letter), help: help) or ui.is_pressed(:char(letter.upper_ascii()))
}

fn status_line(session: Session, refused: Change?) {
  bounds = session.drill.bounds
  notice = Style { color: :yellow, bold: true, reverse: true }
  ui.row(gap: 1, () => {
    match session.status {
      :paused => ui.label(" PAUSED ", style: notice)
      :finishing => ui.label(" LAST ONE ", style: notice)
      :ready | :running | :over => if refused is none {
        ui.label(
          "{session.drill.cards.size} of {bounds.phrase_count.with_noun("phrase", "phrases")}"
        )
      }
    }

    if refused is some(change) { ui.label("Can't {change.name}", style: notice) }

    ui.spacer()
    ui.label("{clock_text.minutes_and_seconds(bounds.length - session.clock)} left")
  })
}

fn carried_line(session: Session) {
  bounds = session.drill.bounds
  ui.label("{bounds.carried.size} carried, {bounds.new_count()} new")
}
