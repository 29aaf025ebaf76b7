// Finds out whether a file could be saved, by beginning a save and then abandoning it. Each of
// these fails as the real save would, and leaves the file as it was.
import io

type Abandoned {}

// Tries making the new file that would take this name.
pub fn save(path: Path) {
  io.save_with(path, _ => fail Abandoned {}) catch Abandoned(_) {}
}

// Tries taking a turn among the programs that update this file, without waiting for one.
pub fn take_turn(path: Path) {
  io.update(path, wait: 0s, _ => fail Abandoned {}) catch Abandoned(_) {}
}
