// The date in the report's heading.
import tasks
import time
import server/scenarios { HostProcess, write_file }
import ./support/freezer { Freezer, Intake }
import ./support/machine { carry_on, launch, ride_for, saved_reports, with_phrases, with_progress }
import ./support/samples { numbers, one_at_five }
import ./support/way_out { EarlyWayOut, leave_by }

with Freezer = Intake {}

fn set_clock(utc: Str) {
  wanted = time.parse(utc) else panic("it's a date and a time")
  scenarios.move_clock(wanted - Clock.now())
}

test "the report is dated when the ride started, and not at launch" with scenarios {
  with_progress(numbers(1), one_at_five, () => {
    set_clock("2027-01-07T23:58:00Z")
    program = launch(carry_on)
    _ = tasks.sleep(5m + 50s)
    program.type_text(" ")
    _ = tasks.sleep(2s)
    program.type_text("p")
    _ = tasks.sleep(6m + 8s)
    program.type_text("pq")
    expect program.wait_for_exit(10s) == 0
    expect saved_reports().starts_with("Phrase drill, 2027-01-08 00:03 UTC\n")
  })
}

// A TZif file for Madrid in winter. It has no changes, and one offset of an hour, named CET.
fn madrid() -> List<u8> {
  var file = concat(["TZif", [0; 16]])
  for count in [0, 0, 0, 0, 1, 4] { file.put_be32(u32(count)) }
  file.put_be32(3600)
  concat([file, [0, 0], "CET", [0]])
}

test "the report has the local time, or UTC if the zone is unknown" with scenarios {
  (zone, shown) = each(("Europe/Madrid", "10:30 CET"), ("Nowhere/Land", "09:30 UTC"))
  with_phrases(numbers(1), settings: ["TZ={zone}"], () => {
    write_file("/usr/share/zoneinfo/Europe/Madrid", madrid())
    set_clock("2027-01-07T09:30:00Z")
    program = ride_for(2s, "p.txt")
    program.type_text("q")
    expect program.wait_for_exit(7s) == 0
    expect saved_reports().starts_with("Phrase drill, 2027-01-07 {shown}\n")
  })
}

type MinutesPassed = Int where 0 <= it <= 3 * 24 * 60
type Presses = List<(MinutesPassed, HarmlessKey)> where it.size <= 3

// Space is harmless only once the ride has started.
table HarmlessKey | text: Str {
  space           | " "
  pause           | "p"
  lengthen        | "+"
  suspend         | "\x1a"
}

fn press_over_time(program: HostProcess, presses: [(MinutesPassed, HarmlessKey)]) {
  for (minutes, key) in presses {
    scenarios.move_clock(1m * minutes)
    program.type_text(key.text)
    _ = tasks.sleep(1500ms)  // A simulated suspension lasts a second, and takes no keys.
  }
}

test "the report has the date of the Space that started the ride, whatever came before or after" (
  before: Presses,
  wait: MinutesPassed,
  after: Presses,
  way: EarlyWayOut,
) with scenarios {
  with_progress(numbers(1), one_at_five, () => {
    program = launch(carry_on)
    press_over_time(program, before.filter(((_, key)) => key is not :space))
    scenarios.move_clock(1m * wait)
    started = time.format(Clock.now())
    program.type_text(" ")
    _ = tasks.sleep(9s)
    press_over_time(program, after)
    leave_by(way, program)
    expect program.wait_for_exit(1s) == way.exit_code
    expect saved_reports().starts_with("Phrase drill, {started[..16].replace("T", " ")} UTC\n")
  })
}
