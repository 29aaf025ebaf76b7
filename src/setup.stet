// Reads and checks the files before the first screen, and refuses those that can't be used.
import io
import system
import ./deck { Deck }
import ./lines { BadLine }
import ./planner { Carried }
import ./progress
import ./progress_file
import ./report_file

// `progress` is none if progress isn't kept.
pub data Paths { phrases: Path, report: Path, progress: Path? }

pub data Refusal { reason: LogLine }

// Returns the phrases, and the levels of those that are carried. It's refused at the first file
// that's bad.
pub fn load(paths: Paths) -> (Deck, Carried) fails Refusal {
  phrases = read_phrases(paths)
  check_report_file(paths)
  carried = read_carried(paths, phrases)
  (phrases, carried)
}

fn read_phrases(paths: Paths) -> Deck {
  deck.parse(io.read_text(paths.phrases), allows_duplicates: paths.progress is none) catch e {
    if e is BadLine { fault: :listed_twice, .. } {
      name = system.unquoted_line(paths.phrases.display())
      fail Refusal { reason: "can't keep progress for these phrases: \"{name}\": {e}" }
    }

    fail Refusal { reason: "can't read the phrases: {e}" }
  }
}

fn check_report_file(paths: Paths) {
  {
    if io.is_same_file(paths.report, paths.phrases) {
      fail Refusal { reason: "the report can't go in the file of phrases" }
    }

    report_file.check(paths.report)
  } catch io.Error(e) {
    fail Refusal { reason: "can't use the report's file: {e}" }
  }
}

fn read_carried(paths: Paths, phrases: Deck) -> Carried {
  path = paths.progress else return Carried()
  saved = progress_file.load(path, paths.phrases, paths.report) catch e {
    fail Refusal { reason: "can't use the progress file: {e}" }
  }

  progress.carried(saved, phrases)
}
