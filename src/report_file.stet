// The file that reports are added to.
import io
import ./trial

// Fails if a report couldn't be added to this file. One that's only locked may be free by then.
pub fn check(path: Path) {
  // Earlier reports are left alone: this passes no bytes to be added, and finishes no save.
  claim never uses files except [files.read, io.save_with, io.open_to_write, io.append_lines]
  claim before io.open_to_write(_, create, _) { not create }
  claim before io.append_lines(_, lines, header, _) { lines.is_empty() and header.is_empty() }
  claim io.save_with never returned _

  match io.stat(path)?.kind {
    // To create the file and then remove it could take another session's report with it.
    none => trial.save(path)
    some(:file) => {
      file = io.open_to_write(path, create: false) catch io.Error { reason: :busy, .. } { return }
      _ = file.read_exact(0, 1)  // Adding a report takes permission to read, too.
    }
    // This fails for a folder or a pipe, but a stream such as /dev/stderr will do.
    some(_) => io.append_lines(path, "", wait: 0s)
  }
}

// `wait` is how long another program may keep the file locked.
pub fn add(path: Path, report: Str, wait: Duration) {
  io.append_lines(path, "{report}\n", wait: wait)
}
