// Runs the real main on a simulated machine, where waiting takes no time.
import io
import system { Stdout }
import tasks
import server/scenarios { HostProcess, becomes_true, read_file, start_command, write_file }
import /src/main
import ./freezer { FreezableOutput }
import ./monitor { screen }

// Runs a scene with these phrases in p.txt. Each setting is an environment variable, as "TZ=UTC".
pub fn with_phrases(phrases: [u8], settings: [Str] = [], scene: fn()) {
  files: List<(Str, [u8])> = [("p.txt", phrases)]
  scenarios.run(
    () => with Stdout = FreezableOutput {} { main.main() },
    autostart: false,
    settings: settings,
    files: files,
    scene,
  )
}

// The same, with `saved` in me.txt.
pub fn with_progress(phrases: [u8], saved: Str?, scene: fn()) {
  with_phrases(phrases, () => {
    if saved is some(text) { write_file("me.txt", text) }
    scene()
  })
}

// The arguments for a ride that keeps its progress in me.txt.
pub const carry_on = "p.txt --progress me.txt"

// Starts the program on a terminal, and waits for its first screen.
pub fn launch(arguments: Str) -> HostProcess {
  program = start_command(arguments, has_terminal: true)
  expect becomes_true(1s, () => screen(program).contains("READY"))
  program
}

// Launches a session, starts it, and lets this much of it go by.
pub fn ride_for(time: Duration, arguments: Str) -> HostProcess {
  program = launch(arguments)
  program.type_text(" ")
  _ = tasks.sleep(time)
  program
}

// Rides for this long, and misses the repeat that's then on the screen. The first repeat is there
// at 25s if the phrases are new, and at 1.5s if one is carried.
pub fn miss_at(time: Duration, arguments: Str) -> HostProcess {
  program = ride_for(time, arguments)
  program.type_text(" ")
  expect becomes_true(1s, () => screen(program).contains("MISSED"))
  program
}

// Returns what the program said, having checked that it opened no screen and changed nothing.
pub fn refusal_of(arguments: Str) -> Text {
  before = (disk_listing(), io.read("p.txt"))
  program = start_command(arguments, has_terminal: true)
  expect program.wait_for_exit(1s) == 2 and program.stdout().is_empty()
  expect (disk_listing(), io.read("p.txt")) == before
  program.stderr()
}

// Every name on the disk, with its kind and size.
pub fn disk_listing() -> List<Text> {
  io.walk(".", _ => true).map(entry => "{entry.name} {entry.stat.kind} {entry.stat.size}")
}

pub fn saved_reports(path: Str = "drill-reports.txt") -> Text {
  read_file(path) else panic("there's no report")
}

// The lines after a report's first, which has its date.
pub fn undated_report(path: Str = "drill-reports.txt") -> Text {
  saved_reports(path).cut('\n').1 else panic("it has one line")
}
