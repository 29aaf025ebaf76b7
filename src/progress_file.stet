// The progress file on the disk. progress.stet has the rules for what's in it.
import file_details
import io
import system
import ./progress { Progress }
import ./trial

// Why progress can't be kept with a file, when the disk isn't at fault.
pub data Unusable { path: Text, reason: LogLine }

Unusable is Shown {
  fn text(self) -> LogLine { "\"{system.unquoted_line(@path)}\": {@reason}" }
}

// Fails unless progress can be read from this file, and saved to it. One that another session is
// saving will be free by then.
pub fn load(path: Path, phrases_path: Path, report_path: Path) -> Progress {
  // Nothing is changed: this finishes no save.
  claim never uses files except [files.read, io.update, io.save_with]
  claim io.update never returned _
  claim io.save_with never returned _

  if is_same_place(path, phrases_path) {
    fail Unusable { path: path.display(), reason: "it's also the file of phrases" }
  }

  if is_same_place(path, report_path) {
    fail Unusable { path: path.display(), reason: "it's also the report's file" }
  }

  // A save has to take its turn at the file, and then replace it.
  trial.take_turn(path) catch io.Error { reason: :busy, .. } {}
  trial.save(path) catch io.Error { reason: :busy, .. } {}

  contents = io.read(path) catch io.Error { reason: :missing, .. } { return Progress() }
  parse(path, contents)
}

// Merges a ride's levels into the file, which is read again since another session or the tutor may
// have changed it. `wait` is how long another session may keep it busy.
pub fn save(path: Path, levels: Progress, wait: Duration) {
  io.update(path, wait: wait, contents => {
    progress.write(progress.merge(parse(path, contents), levels)).into_bytes()
  })
}

// `contents` is none if the file is missing.
fn parse(path: Path, contents: [u8]?) -> Progress {
  bytes = contents else return Progress()
  text = bytes.utf8() else fail io.error(path, :not_utf8)
  progress.parse(text) catch e { fail Unusable { path: path.display(), reason: "{e}" } }
}

// Whether two paths lead to one file, or would once it was created.
fn is_same_place(first: Path, second: Path) -> Bool {
  if io.stat(first) is not none or io.stat(second) is not none {
    return io.is_same_file(first, second)
  }

  // The links are resolved only to compare where they lead.
  (one, other) = (file_details.resolve_link(first), file_details.resolve_link(second))
  io.is_within(one, other) and io.is_within(other, one)
}
