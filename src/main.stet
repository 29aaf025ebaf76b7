// drill PHRASES [--minutes N] [--report FILE] [--progress FILE]
//
// Prompts a player with the tutor's phrases, and then prints a report and adds it to a file.
import cli
import io
import screen_io { ScreenIo }
import system { Stdout }
import tasks
import terminal
import zone { Zone }
import extra/term_ui as ui
import ./deck { Deck }
import ./display { Display, InterruptibleOutput, Output, WatchedScreen }
import ./planner { Bounds }
import ./saving { Receipt }
import ./session { Minutes, Session }
import ./setup { Paths }
import ./view { App }

// Drills the phrases in PHRASES, a text file whose lines are `situation | call`.
data Options {
  phrases: cli.File,
  minutes: Minutes = 20,  // how long the session lasts
  report: cli.File?,      // the file to add the report to (drill-reports.txt by default)
  progress: cli.File?,    // the file that remembers each phrase's level between rides
}

Options is cli.Cli {
  phrases as "PHRASES", minutes as "-m --minutes", report as "-r --report", progress as "--progress"
}

fn Options.paths(self) -> Paths {
  Paths {
    phrases: @phrases.path(),
    report: @report?.path() else "drill-reports.txt",
    progress: @progress?.path(),
  }
}

// How long the program has to finish after a signal such as SIGTERM.
pub const time_to_stop = 5s

// The list leaves out `Stdout.write` and `Console`, which on a frozen terminal would keep a signal
// from ending the view.
fn run_view(edit app: App, phrases: Deck, screen: terminal.Screen) -> ui.Ending
    uses tasks, settings, Clock, Display, ScreenIo.implement, Signals.received, Stdin,
      Stdout.implement, Stdout.write_unbuffered, Terminal, Terminal.set_input_mode {
  options = ui.Options { uses_mouse: false }
  with Stdout = InterruptibleOutput {} {
    with ScreenIo = screen.io() {
      with ScreenIo = WatchedScreen {} {
        ui.run(edit app, options, (edit draft, edit provider) => with ui.View = edit provider {
          is_frozen = Display.is_frozen(Clock.monotonic())
          view.show(edit draft, phrases, is_frozen, Display.frames_sent())
        })
      }
    }
  }
}

// Takes over the terminal, runs the view until it ends, and then puts the terminal back. Returns
// the exit code. `before_closing` runs before that last step, which may never end, and while
// signals are still caught.
fn run_on_screen(edit app: App, phrases: Deck, before_closing: fn(edit Session)) -> u8 {
  (ending, received) = terminal.full_screen(time_to_stop, screen => with Display = Output {} {
    view_ending = run_view(edit app, phrases, screen)
    as_cleanup(() => before_closing(edit app.session))
    display.flush()
    view_ending
  }) catch e {
    return io.report(1, "drill: can't use the terminal: {e}")
  }

  // If a signal stopped the program, it exits by that signal once main has returned.
  if received is some(signal) { Signals.exit_with_signal(signal) }
  match ending {
    :quit => 0
    :interrupted => 130  // as a shell reports Ctrl-C
  }
}

// The report's date names its zone, so UTC will do if the machine's is unknown.
fn local_zone() -> Zone {
  zone.local(system.time_zone()) catch zone.UnknownZone(_) { Zone.new_utc() }
}

fn main() -> u8 {
  options = cli.read<Options>("drill") catch e { return cli.report(e) }
  paths = options.paths()
  (phrases, carried) = setup.load(paths) catch refusal {
    return io.report(2, "drill: {refusal.reason}")
  }

  local = local_zone()
  bounds = Bounds { length: 1m * options.minutes, phrase_count: phrases.size, carried }
  var app = App { session: Session.new(bounds), keeps_progress: paths.progress is not none }
  var written: Receipt? = none
  code = run_on_screen(edit app, phrases, (edit session) => {
    session.stop()
    written = saving.save_ride(session, phrases, local, paths)
  })

  receipt = written else return code
  print_report(receipt, paths.report) catch e {
    return io.report(1, "drill: can't print the report: {e}")
  }

  if receipt.has_failure() { 1 } else { code }
}

fn print_report(receipt: Receipt, path: Path) {
  note = if receipt.report is :saved { "\nThis report was added to {path.display()}\n" } else { "" }
  io.write_stdout(receipt.text + note)
}
