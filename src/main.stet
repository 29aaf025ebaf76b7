// drill PHRASES [--minutes N] [--report FILE]
//
// Prompts a player with the tutor's phrases, and then prints a report and adds it to a file.
import cli
import io
import screen_io { ScreenIo }
import system
import terminal
import zone
import extra/term_ui as ui
import ./deck { Deck }
import ./display { Display, Output, WatchedScreen }
import ./planner { Bounds }
import ./report
import ./session { Session }
import ./view { App }

// Drills the phrases in PHRASES, a text file whose lines are `situation | call`.
data Options {
  phrases: cli.File,
  minutes: Minutes = 20,  // how long the session lasts
  report: cli.File?,      // the file to add the report to (drill-reports.txt by default)
}

Options is cli.Cli {
  phrases as "PHRASES", minutes as "-m --minutes", report as "-r --report"
}

// One minute is too short for a phrase and its first repeats.
type Minutes = Int where 2 <= it <= 24 * 60

// How long the program has to finish after a signal such as SIGTERM.
const time_to_stop = 5s

// How long to wait for another program that has the report's file locked. It has to leave time to
// print the report after a signal.
const time_for_lock = 2s

// Takes over the terminal, runs the view until it ends, and then puts the terminal back. Returns
// the exit code. `before_closing` runs before that last step, which may never end, and while
// signals are still caught.
fn run_on_screen(edit app: App, phrases: Deck, before_closing: fn(edit Session)) -> u8 {
  options = ui.Options { uses_mouse: false }
  (ending, received) = terminal.full_screen(
    time_to_stop,
    screen => with ScreenIo = screen.io(), Display = Output {} {
      view_ending = with ScreenIo = WatchedScreen {} {
        ui.run(edit app, options, (edit draft, edit provider) => with ui.View = edit provider {
          view.show(edit draft, phrases, is_frozen: Display.is_frozen(Clock.monotonic()))
        })
      }

      as_cleanup(() => before_closing(edit app.session))
      display.flush()
      view_ending
    },
  ) catch e {
    return io.report(1, "drill: can't use the terminal: {e}")
  }

  // If a signal stopped the program, it exits by that signal once main has returned.
  if received is some(signal) { Signals.exit_with_signal(signal) }
  match ending {
    :quit => 0
    :interrupted => 130  // as a shell reports Ctrl-C
  }
}

// The local date and time. It names its zone, so UTC will do if the machine's is unknown.
fn date_now() -> Text {
  local = zone.local(system.time_zone()) catch zone.UnknownZone(_) { zone.Zone.new_utc() }
  local.format("%Y-%m-%d %H:%M %Z", Clock.now())
}

// Gives up a save that was begun only to see whether it's possible.
type Abandoned {}

// Fails if a report couldn't be added to this file. One that's only locked may be free by then.
fn check_writable(path: Path) {
  // Earlier reports are left alone: this passes no bytes to be added, and finishes no save.
  claim never uses files except [files.read, io.save_with, io.open_to_write, io.append_lines]
  claim before io.open_to_write(_, create, _) { not create }
  claim before io.append_lines(_, lines, header, _) { lines.is_empty() and header.is_empty() }
  claim io.save_with never returned _

  match io.stat(path)?.kind {
    // To create the file and then remove it could take another session's report with it.
    none => io.save_with(path, _ => fail Abandoned {}) catch Abandoned(_) {}
    some(:file) => {
      file = io.open_to_write(path, create: false) catch io.Error { reason: :busy, .. } { return }
      _ = file.read_exact(0, 1)  // Adding a report takes permission to read, too.
    }
    // This fails for a folder or a pipe, but a stream such as /dev/stderr will do.
    some(_) => io.append_lines(path, "", wait: 0s)
  }
}

data Report { text: Text, is_saved: Bool }

// Ends the session however far it got, and saves its report, if anything was recorded.
fn save_report(edit session: Session, phrases: Deck, date: Str, path: Path) -> Report? {
  session.stop()
  if session.drill.turns.is_empty() { return none }

  text = report.write(session, phrases, date)
  io.append_lines(path, "{text}\n", wait: time_for_lock) catch e {
    Log.line("drill: can't save the report, so copy it from here: {e}")
    return Report { text, is_saved: false }
  }

  Report { text, is_saved: true }
}

fn main() -> u8 {
  options = cli.read<Options>("drill") catch e { return cli.report(e) }
  phrases = deck.parse(io.read_text(options.phrases.path())) catch e {
    return io.report(2, "drill: can't read the phrases: {e}")
  }

  report_path: Path = options.report?.path() else "drill-reports.txt"
  is_phrase_file = io.is_same_file(report_path, options.phrases.path()) catch e {
    return io.report(2, "drill: can't use the report's file: {e}")
  }

  if is_phrase_file {
    return io.report(2, "drill: the report can't go in the file of phrases")
  }

  check_writable(report_path) catch e {
    return io.report(2, "drill: can't use the report's file: {e}")
  }

  date = date_now()
  bounds = Bounds { length: 1m * options.minutes, phrase_count: phrases.size }
  var app = App { session: Session.new(bounds) }
  var written: Report? = none
  code = run_on_screen(edit app, phrases, (edit session) => {
    written = save_report(edit session, phrases, date, report_path)
  })

  // It's printed even if it couldn't be saved.
  Report { text, is_saved } = written else return code
  note = if is_saved { "\nThis report was added to {report_path.display()}\n" } else { "" }
  io.write_stdout(text + note) catch e { return io.report(1, "drill: can't print the report: {e}") }
  if is_saved { code } else { 1 }
}
