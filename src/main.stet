// drill PHRASES [--minutes N] [--report FILE] [--progress FILE]
//
// Prompts a player with the tutor's phrases, and then prints a report and adds it to a file.
import cli
import io
import system
import zone { Zone }
import ./deck { Deck }
import ./full_screen
import ./planner { Bounds, Carried }
import ./saving { Receipt }
import ./session { Minutes, Session }
import ./setup { Paths }
import ./view { App }

// Drills the phrases in PHRASES, a text file whose lines are `situation | call`.
data Options {
  phrases: cli.File,
  minutes: Minutes = 20,  // how long the session lasts
  report: cli.File?,      // the file to add the report to (drill-reports.txt by default)
  progress: cli.File?,    // the file that remembers each phrase's level between rides
}

Options is cli.Cli {
  phrases as "PHRASES", minutes as "-m --minutes", report as "-r --report", progress as "--progress"
}

fn Options.paths(self) -> Paths {
  Paths {
    phrases: @phrases.path(),
    report: @report?.path() else "drill-reports.txt",
    progress: @progress?.path(),
  }
}

fn main() -> u8 {
  options = cli.read<Options>("drill") catch e { return cli.report(e) }
  paths = options.paths()
  (phrases, carried) = setup.load(paths) catch refusal {
    return io.report(2, "drill: {refusal.reason}")
  }

  (code, written) = ride(phrases, carried, options.minutes, paths)
  receipt = written else return code
  print_report(receipt, paths.report) catch e {
    return io.report(1, "drill: can't print the report: {e}")
  }

  if receipt.has_failure() { 1 } else { code }
}

// Runs a session and saves it. Returns the exit code for the way that it ended, and a receipt
// unless there was nothing to save.
fn ride(phrases: Deck, take carried: Carried, minutes: Minutes, paths: Paths) -> (u8, Receipt?) {
  local = local_zone()
  bounds = Bounds { length: 1m * minutes, phrase_count: phrases.size, carried }
  var app = App { session: Session.new(bounds), keeps_progress: paths.progress is not none }
  full_screen.run(edit app, phrases, (edit session) => {
    session.stop()
    saving.save_ride(session, phrases, local, paths)
  })
}

// The report's date names its zone, so UTC will do if the machine's is unknown.
fn local_zone() -> Zone {
  zone.local(system.time_zone()) catch zone.UnknownZone(_) { Zone.new_utc() }
}

fn print_report(receipt: Receipt, path: Path) {
  note = if receipt.report is :saved { "\nThis report was added to {path.display()}\n" } else { "" }
  io.write_stdout(receipt.text + note)
}
