// drill PHRASES [--minutes N] [--report FILE]
//
// Prompts a player with the tutor's phrases, and then prints a report and adds it to a file.
import cli
import io
import screen_io { ScreenIo }
import system
import terminal
import zone
import extra/term_ui as ui
import ./deck { Deck }
import ./display { Display, Output, WatchedScreen }
import ./planner { Bounds }
import ./report
import ./session { Session }
import ./view { App }

// Drills the phrases in PHRASES, a text file whose lines are `situation | call`.
data Options {
  phrases: cli.File,
  minutes: Minutes = 20,  // how long the session lasts
  report: cli.File?,      // the file to add the report to (drill-reports.txt by default)
}

Options is cli.Cli {
  phrases as "PHRASES", minutes as "-m --minutes", report as "-r --report"
}

// One minute is too short for a phrase and its first repeats.
type Minutes = Int where 2 <= it <= 24 * 60

// How long the program has to finish after a signal such as SIGTERM.
const time_to_stop = 5s

// Takes over the terminal, runs the view until it ends, and then puts the terminal back. Returns
// the exit code.
fn run_on_screen(edit app: App, phrases: Deck) -> u8 {
  options = ui.Options { uses_mouse: false }
  (ending, received) = terminal.full_screen(time_to_stop, screen => with ScreenIo = screen.io() {
    with Display = Output {}, ScreenIo = WatchedScreen {} {
      ui.run(edit app, options, (edit draft, edit provider) => with ui.View = edit provider {
        view.show(edit draft, phrases, is_frozen: Display.is_frozen(Clock.monotonic()))
      })
    }
  }) catch e {
    return io.report(1, "drill: can't use the terminal: {e}")
  }

  // If a signal stopped the program, it exits by that signal once main has returned.
  if received is some(signal) { Signals.exit_with_signal(signal) }
  match ending {
    :quit => 0
    :interrupted => 130  // as a shell reports Ctrl-C
  }
}

// The local date and time. It names its zone, so UTC will do if the machine's is unknown.
fn date_now() -> Text {
  local = zone.local(system.time_zone()) catch zone.UnknownZone(_) { zone.Zone.new_utc() }
  local.format("%Y-%m-%d %H:%M %Z", Clock.now())
}

// Saves the report and prints it, and returns false if either failed. It's saved first, since the
// terminal may be gone, and it's printed even if it couldn't be saved.
fn deliver(text: Str, path: Path) -> Bool {
  var is_delivered = true
  io.append_lines(path, "{text}\n") catch e {
    Log.line("drill: can't save the report, so copy it from here: {e}")
    is_delivered = false
  }

  note = if is_delivered { "\nThis report was added to {path.display()}\n" } else { "" }
  io.write_stdout(text + note) catch e {
    Log.line("drill: can't print the report: {e}")
    is_delivered = false
  }

  is_delivered
}

fn main() -> u8 {
  options = cli.read<Options>("drill") catch e { return cli.report(e) }
  phrases = deck.parse(io.read_text(options.phrases.path())) catch e {
    return io.report(2, "drill: can't read the phrases: {e}")
  }

  report_path: Path = options.report?.path() else "drill-reports.txt"
  is_phrase_file = io.is_same_file(report_path, options.phrases.path()) catch e {
    return io.report(2, "drill: can't use the report's file: {e}")
  }

  if is_phrase_file {
    return io.report(2, "drill: the report can't go in the file of phrases")
  }

  date = date_now()
  bounds = Bounds { length: 1m * options.minutes, phrase_count: phrases.size }
  var app = App { session: Session.new(bounds) }
  code = run_on_screen(edit app, phrases)

  // However the screen closed, the tutor hears of what was done.
  app.session.stop()
  if app.session.drill.turns.is_empty() { return code }
  if deliver(report.write(app.session, phrases, date), report_path) { code } else { 1 }
}
