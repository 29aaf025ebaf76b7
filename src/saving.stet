// Saves the report and the levels of a ride that's over.
import cores
import tasks
import zone { Zone }
import ./deck { Deck }
import ./progress
import ./progress_file
import ./report
import ./report_file
import ./session { Session }
import ./setup { Paths }

// How long to wait for another program that has the report's file or the progress file locked. It
// has to leave time to print the report after a signal.
const time_for_lock = 2s

pub type Outcome = saved | not_needed | failed

// How each save went. It keeps the report's text, which is printed even if it couldn't be saved.
pub data Receipt { text: Text, report: Outcome, progress: Outcome }

pub fn Receipt.has_failure(self) -> Bool { @report is :failed or @progress is :failed }

// Returns none, and saves nothing, if nothing was recorded.
pub fn save_ride(session: Session, phrases: Deck, local: Zone, paths: Paths) -> Receipt? {
  // Until then, the last prompt may have a miss that isn't among the turns.
  proved require session.status is :over

  if session.drill.turns.is_empty() { return none }

  started_at = session.started_at else panic("a session that has turns was started")
  text = report.write(session, phrases, local.format("%Y-%m-%d %H:%M %Z", started_at))

  // Neither save waits for the other. Progress that was held up could be saved over that of a
  // session which ended later.
  (report_outcome, progress_outcome) = tasks.all(
    () => save_report(text, paths.report),
    () => as_cleanup(() => save_progress(session, phrases, paths.progress)),
  )

  Receipt { text, report: report_outcome, progress: progress_outcome }
}

fn save_report(text: Str, path: Path) -> Outcome {
  report_file.add(path, text, wait: time_for_lock) catch e {
    Log.line("drill: can't save the report, so copy it from here: {e}")
    return :failed
  }

  :saved
}

fn save_progress(session: Session, phrases: Deck, progress_path: Path?) -> Outcome {
  proved require session.status is :over

  path = progress_path else return :not_needed
  levels = progress.earned(session.drill.turns, phrases)
  if levels.is_empty() { return :not_needed }

  // If this file's disk has hung, the report still has to be saved.
  cores.without_blocking(() => progress_file.save(path, levels, wait: time_for_lock)) catch e {
    Log.line("drill: can't save the progress: {e}")
    return :failed
  }

  :saved
}
