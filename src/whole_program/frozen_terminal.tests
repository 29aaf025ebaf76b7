// Keys and signals that come while the terminal takes no output.
import tasks
import unix
import server/scenarios { read_file }
import /src/full_screen { time_to_stop }
import ./support/freezer { Freezer, Intake }
import ./support/machine {
  carry_on, miss_at, ride_for, saved_reports, undated_report, with_phrases, with_progress,
}
import ./support/monitor { screen, screen_after }
import ./support/samples { numbers, one_at_five }
import ./support/way_out { WayOut, leave_by }

with Freezer = Intake {}

// One's first repeat ends with a blank second, and Two's comes straight after. The terminal freezes
// 0.4s into that blank, so the frame that first has Two is held up from 0.6s into the freeze.
// Returns the report.
fn ride_with_space_in_freeze(before_space: Duration, after_space: Duration) -> Text {
  program = ride_for(34500ms, "p.txt --minutes 5")
  expect screen(program).contains("Uno")
  while screen(program).contains("Uno") { _ = tasks.sleep(10ms) }
  _ = tasks.sleep(400ms)

  Freezer.freeze()
  _ = tasks.sleep(before_space)
  program.type_text(" ")
  _ = tasks.sleep(after_space)
  expect not screen(program).contains("Two")
  Freezer.thaw()

  _ = tasks.sleep(2s)
  expect screen(program).contains("Two") and not screen(program).contains("Dos")
  program.type_text("q")
  expect program.wait_for_exit(12s) == 0
  saved_reports()
}

const two_was_said = "  Dos  (Two)\n      ✓   missed 0 of 1"

test "Space in a short freeze doesn't mark the repeat that the freeze hides" with scenarios {
  with_phrases(numbers(3), () => {
    // The shortest of these holds the frame up for 0.3s.
    saved = ride_with_space_in_freeze(each(1200ms, 700ms), each(1s, 200ms, 500ms, 4s))
    expect saved.cut_text("Never missed\n").1 is some(listed) and listed.contains(two_was_said)
  })
}

test "Space in a freeze still marks the repeat whose blank isn't over" with scenarios {
  with_phrases(numbers(3), () => {
    saved = ride_with_space_in_freeze(300ms, each(100ms, 2s))
    expect saved.contains("Still being missed\n  Uno  (One)\n      ✗ ")
    expect saved.contains("Never missed\n{two_was_said}")
  })
}

fn expect_miss_saved() {
  expect undated_report().contains("Still being missed\n  Uno  (One)\n      ✗   missed 1 of 1")
  expect read_file("me.txt") == "1 | One | Uno\n"
}

test "Ctrl-Z on a frozen terminal doesn't keep a shutdown from saving the ride" with scenarios {
  with_progress(numbers(1), one_at_five, () => {
    program = miss_at(1500ms, carry_on)
    expect screen_after(program, "p").contains("PAUSED")
    Freezer.freeze()
    program.type_text("\x1a")
    _ = tasks.sleep(2s)
    leave_by(each(WayOut.terminated, WayOut.hung_up), program)
    expect program.wait_for_exit(10s) is not none
    expect_miss_saved()
  })
}

// What can reach the program between a freeze and a shutdown.
type Event = ctrl_z | ctrl_l | ctrl_c | p | q | plus | resized | continued | thawed | frozen(Room)
type Events = List<Event> where it.size <= 5
type Room = Int where 0 <= it <= 300

table Shutdown | signals: List<unix.SignalKind> {
  terminated   | [:term]
  hung_up      | [:hup]
  interrupted  | [:int]
  quit         | [:quit]
  by_systemd   | [:term, :cont]
}

fn expect_ride_survives(room: Size, events: [Event], shutdown: Shutdown) {
  with_progress(numbers(1), one_at_five, () => {
    program = miss_at(1500ms, carry_on)
    expect screen_after(program, "p").contains("PAUSED")
    Freezer.freeze_after(room)
    for event in events {
      match event {
        :ctrl_z => program.type_text("\x1a")
        :ctrl_l => program.type_text("\x0c")
        :ctrl_c => program.type_text("\x03")
        :p => program.type_text("p")
        :q => program.type_text("q")
        :plus => program.type_text("+")
        :resized => program.resize(70, 20)
        :continued => program.signal(:cont)
        :thawed => Freezer.thaw()
        :frozen(more_room) => Freezer.freeze_after(more_room)
      }

      _ = tasks.sleep(600ms)
    }

    // A real program is ended once its time to stop is up, but a simulated one isn't.
    for signal in shutdown.signals { program.signal(signal) }
    if program.wait_for_exit(time_to_stop) is none { program.signal(:kill) }
    expect_miss_saved()
  })
}

test "a shutdown saves the ride, whatever has happened since the terminal froze" (
  room: Room,
  events: Events,
  shutdown: Shutdown,
) with scenarios {
  expect_ride_survives(room, events, shutdown)
}

// The terminal stops before a write, or partway through the first or the second.
test "a shutdown saves the ride, wherever in its output the terminal stopped" with scenarios {
  events: List<Event> = each([], [:ctrl_z], [:ctrl_l], [:continued])
  expect_ride_survives(each(0, 4, 12, 60), events, each(Shutdown.terminated, Shutdown.by_systemd))
}
